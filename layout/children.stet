// Keeps a dialog, or any other window that has a parent, over that parent.
import ./geometry { Area, Length, Rect }
import ./screens { Screens }

// Centers a new window over its parent, as nearly as the parent's screen allows.
pub fn centered_over(parent: Rect, width: Length, height: Length, screens: Screens) -> Rect {
  claim screens.can_reach(result)
  claim is_on_screen_of(parent, result, width, height, screens)
  claim is_centered(result, parent, screens.showing(parent).work_area)
  claim if screens.can_reach(parent) { result.overlap(parent) > 0 }

  x = parent.x + (parent.width - width).floor_div(2)
  y = parent.y + (parent.height - height).floor_div(2)
  pushed_into(screens.showing(parent).work_area, x, y, width, height)
}

// Gives a child the size that it wants, and puts its center over the same part of its parent as
// before, as nearly as the parent's screen allows.
pub fn carried_along(
  child: Rect,
  width: Length,
  height: Length,
  parent_before: Rect,
  parent: Rect,
  screens: Screens,
) -> Rect {
  claim screens.can_reach(result)
  claim is_on_screen_of(parent, result, width, height, screens)

  // Centers are doubled, so that odd lengths lose nothing.
  across = 2 * (child.x - parent_before.x) + child.width
  down = 2 * (child.y - parent_before.y) + child.height
  x = parent.x + (i128(across) * parent.width / parent_before.width - width).floor_div(2)
  y = parent.y + (i128(down) * parent.height / parent_before.height - height).floor_div(2)
  pushed_into(screens.showing(parent).work_area, x, y, width, height)
}

// Returns the nearest rectangle that's inside the area, shrunk if it has to be.
fn pushed_into(area: Area, x: i128, y: i128, width: Length, height: Length) -> Rect {
  claim area.contains(result)
  claim result.width == min(width, area.width) and result.height == min(height, area.height)

  fitting_width = min(width, area.width)
  fitting_height = min(height, area.height)
  Rect {
    x: Int(x.clamp(area.x, area.right() - fitting_width)),
    y: Int(y.clamp(area.y, area.bottom() - fitting_height)),
    width: fitting_width,
    height: fitting_height,
  }
}

// The child is inside its parent's screen, and is only shrunk as far as that takes.
pub spec fn is_on_screen_of(
  parent: Rect,
  child: Rect,
  width: Int,
  height: Int,
  screens: Screens,
) -> Bool {
  area = screens.showing(parent).work_area
  area.contains(child)
    and child.width == min(width, area.width)
    and child.height == min(height, area.height)
}

// No other position in the area puts the child's center nearer to the parent's, along either axis.
pub spec fn is_centered(child: Rect, parent: Rect, area: Rect) -> Bool {
  (every x in area.x..=area.right() - child.width {
    off_center(child.x, child.width, parent.x, parent.width)
      <= off_center(x, child.width, parent.x, parent.width)
  })
    and every y in area.y..=area.bottom() - child.height {
      off_center(child.y, child.height, parent.y, parent.height)
        <= off_center(y, child.height, parent.y, parent.height)
    }
}

// Twice the distance between the middles of two stretches.
spec fn off_center(start: Int, length: Int, other: Int, other_length: Int) -> Int {
  ((2 * start + length) - (2 * other + other_length)).abs()
}
