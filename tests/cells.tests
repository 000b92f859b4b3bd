// Slow and obvious geometry for tiny screens, which uses none of the package's.
import windowplace { Dock, Edges, Rect, Screen }
import ./fixtures { rect }

pub fn work_area(screen: Screen) -> Rect {
  Rect { x, y, width, height } = screen.bounds
  Edges { left, top, right, bottom } = screen.reserved
  rect(x + left, y + top, width - left - right, height - top - bottom)
}

pub fn has_cell(area: Rect, x: Int, y: Int) -> Bool {
  area.x <= x < area.x + area.width and area.y <= y < area.y + area.height
}

pub fn shared_cells(a: Rect, b: Rect) -> Int {
  var cells = 0
  for y in a.y..a.y + a.height {
    for x in a.x..a.x + a.width {
      if has_cell(b, x, y) { cells += 1 }
    }
  }

  cells
}

// Whether the window touches the edges that the dock names, and reaches the middle or the far edge.
pub fn is_docked(window: Rect, dock: Dock, area: Rect) -> Bool {
  fills(
    window.x - area.x,
    window.width,
    area.width,
    dock.name.contains("left"),
    dock.name.contains("right"),
  )
    and fills(
      window.y - area.y,
      window.height,
      area.height,
      dock.name.contains("top"),
      dock.name.contains("bottom"),
    )
}

fn fills(start: Int, length: Int, total: Int, is_first_half: Bool, is_second_half: Bool) -> Bool {
  middle = [total / 2, total.ceil_div(2)]
  (if is_second_half { middle.has(start) } else { start == 0 })
    and (if is_first_half { middle.has(start + length) } else { start + length == total })
}
