// Keeps a dialog, or any other window that has a parent, over that parent.
import ./geometry { Area, Length, Rect }
import ./screens { Screens }

// Centers a new window over its parent, as nearly as the parent's screen allows.
pub fn centered_over(parent: Rect, width: Length, height: Length, screens: Screens) -> Rect {
  claim screens.can_reach(result)
  claim is_on_screen_of(parent, result, width, height, screens)
  claim is_centered(result, parent, screens.showing(parent).work_area)
  claim if screens.can_reach(parent) { result.overlap(parent) > 0 }

  x = parent.x + (parent.width - width).floor_div(2)
  y = parent.y + (parent.height - height).floor_div(2)
  pushed_into(screens.showing(parent).work_area, x, y, width, height)
}

// How a child lay over its parent when the user last put either of them. The child follows its
// parent from here, since a rescue may push the two together or apart.
pub type Perch { child: Rect, parent: Rect, hidden_area: i128 }

// Returns none if the child doesn't overlap its parent.
pub fn perch_of(child: Rect, parent: Rect, screens: Screens) -> Perch? {
  claim (result is not none) == (child.overlap(parent) > 0)
  claim if result is some(perch) {
    perch.child == child
      and perch.parent == parent
      and perch.hidden_area == screens.hidden_area(child)
  }

  if child.overlap(parent) == 0 { return none }
  Perch { child, parent, hidden_area: screens.hidden_area(child) }
}

// Returns where a child that wants this size goes, now that its parent is at `parent`.
pub fn Perch.rect_over(
  self,
  parent: Rect,
  width: Length,
  height: Length,
  screens: Screens,
) -> Rect {
  claim screens.can_reach(result)
  claim @is_followed(result, parent, width, height, screens)

  is_full_size = @child.width == width and @child.height == height
  if parent == @parent
      and is_full_size
      and screens.can_reach(@child)
      and screens.hidden_area(@child) <= @hidden_area {
    return @child
  }

  @carried_along(parent, width, height, screens)
}

// Gives a child the size that it wants, and puts its center over the same part of its parent as
// before, as nearly as the parent's screen allows.
fn Perch.carried_along(
  self,
  parent: Rect,
  width: Length,
  height: Length,
  screens: Screens,
) -> Rect {
  claim screens.can_reach(result)
  claim is_on_screen_of(parent, result, width, height, screens)

  // Centers are doubled, so that odd lengths lose nothing.
  across = 2 * (@child.x - @parent.x) + @child.width
  down = 2 * (@child.y - @parent.y) + @child.height
  x = parent.x + (i128(across) * parent.width / @parent.width - width).floor_div(2)
  y = parent.y + (i128(down) * parent.height / @parent.height - height).floor_div(2)
  pushed_into(screens.showing(parent).work_area, x, y, width, height)
}

// Returns the nearest rectangle that's inside the area, shrunk if it has to be.
fn pushed_into(area: Area, x: i128, y: i128, width: Length, height: Length) -> Rect {
  claim area.contains(result)
  claim result.width == min(width, area.width) and result.height == min(height, area.height)

  fitting_width = min(width, area.width)
  fitting_height = min(height, area.height)
  Rect {
    x: Int(x.clamp(area.x, area.right() - fitting_width)),
    y: Int(y.clamp(area.y, area.bottom() - fitting_height)),
    width: fitting_width,
    height: fitting_height,
  }
}

// The child is where it was if both can be, and otherwise on its parent's screen.
pub spec fn Perch.is_followed(
  self,
  child: Rect,
  parent: Rect,
  width: Int,
  height: Int,
  screens: Screens,
) -> Bool {
  if parent == @parent
      and (@child.width, @child.height) == (width, height)
      and screens.can_reach(@child)
      and screens.hidden_area(@child) <= @hidden_area {
    child == @child
  } else {
    is_on_screen_of(parent, child, width, height, screens)
  }
}

// The child is inside its parent's screen, and is only shrunk as far as that takes.
pub spec fn is_on_screen_of(
  parent: Rect,
  child: Rect,
  width: Int,
  height: Int,
  screens: Screens,
) -> Bool {
  area = screens.showing(parent).work_area
  area.contains(child)
    and child.width == min(width, area.width)
    and child.height == min(height, area.height)
}

// No other position in the area puts the child's center nearer to the parent's, along either axis.
pub spec fn is_centered(child: Rect, parent: Rect, area: Rect) -> Bool {
  (every x in area.x..=area.right() - child.width {
    off_center(child.x, child.width, parent.x, parent.width)
      <= off_center(x, child.width, parent.x, parent.width)
  })
    and every y in area.y..=area.bottom() - child.height {
      off_center(child.y, child.height, parent.y, parent.height)
        <= off_center(y, child.height, parent.y, parent.height)
    }
}

// Twice the distance between the middles of two stretches.
spec fn off_center(start: Int, length: Int, other: Int, other_length: Int) -> Int {
  ((2 * start + length) - (2 * other + other_length)).abs()
}
