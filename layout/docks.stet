// The halves and corners of a work area that a window can be docked to.
import ./geometry { Area, Length, Rect }

type Part = first_half | second_half | whole

pub table Dock | across: Part | down: Part {
  full         | :whole       | :whole
  left         | :first_half  | :whole
  right        | :second_half | :whole
  top          | :whole       | :first_half
  bottom       | :whole       | :second_half
  top_left     | :first_half  | :first_half
  top_right    | :second_half | :first_half
  bottom_left  | :first_half  | :second_half
  bottom_right | :second_half | :second_half
}

// Where a length is odd, the second half gets the extra unit.
pub fn rect_of(dock: Dock, area: Area) -> Rect {
  claim area.contains(result) and fills(result, dock, area)

  Rect {
    x: area.x + dock.across.offset(area.width),
    y: area.y + dock.down.offset(area.height),
    width: dock.across.length(area.width),
    height: dock.down.length(area.height),
  }
}

// Returns the dock that a rectangle fills. Window managers differ in which half gets the extra unit
// of an odd length, so either will do.
pub fn dock_of(rect: Rect, area: Area) -> Dock? {
  claim if result is some(dock) {
    fills(rect, dock, area)
  } else {
    every dock: Dock { not fills(rect, dock, area) }
  }

  for dock in Dock.all {
    if dock.across.matches(rect.x - area.x, rect.width, area.width)
        and dock.down.matches(rect.y - area.y, rect.height, area.height) {
      return dock
    }
  }

  none
}

fn Part.offset(self, total: Length) -> Int {
  if self is :second_half { total / 2 } else { 0 }
}

fn Part.length(self, total: Length) -> Length {
  match self {
    :first_half => max(total / 2, 1)  // A window can't be empty.
    :second_half => total - total / 2
    :whole => total
  }
}

fn Part.matches(self, offset: Int, length: Length, total: Length) -> Bool {
  is_half = total - 1 <= 2 * length <= total + 1
  match self {
    :first_half => is_half and offset == 0
    :second_half => is_half and offset == total - length
    :whole => offset == 0 and length == total
  }
}

// What it means to be docked: the window touches the dock's edges, and ends at the middle or the
// far edge. It doesn't use the table above, so that a slip in that can't pass.
pub spec fn fills(rect: Rect, dock: Dock, area: Rect) -> Bool {
  spans(
    rect.x - area.x,
    rect.right() - area.x,
    area.width,
    dock is :left | :top_left | :bottom_left,
    dock is :right | :top_right | :bottom_right,
  )
    and spans(
      rect.y - area.y,
      rect.bottom() - area.y,
      area.height,
      dock is :top | :top_left | :top_right,
      dock is :bottom | :bottom_left | :bottom_right,
    )
}

spec fn spans(start: Int, end: Int, total: Int, is_first_half: Bool, is_second_half: Bool) -> Bool {
  (if is_second_half { (2 * start - total).abs() <= 1 } else { start == 0 })
    and (if is_first_half { (2 * end - total).abs() <= 1 } else { end == total })
}
