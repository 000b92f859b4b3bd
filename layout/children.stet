// Keeps a dialog, or any other window that has a parent, over that parent.
import json { Json }
import ./geometry { Area, Coordinate, Length, Rect, max_coordinate }
import ./screens { Display, Screens }

// Centers a new window over its parent, as nearly as the parent's screen allows.
pub fn centered_over(parent: Rect, width: Length, height: Length, screens: Screens) -> Rect {
  claim screens.can_reach(result)
  claim is_on_screen_of(parent, result, width, height, screens)
  claim is_centered(result, parent, screens.showing(parent).work_area)
  claim if screens.can_reach(parent) { result.overlap(parent) > 0 }

  x = parent.x + (parent.width - width).floor_div(2)
  y = parent.y + (parent.height - height).floor_div(2)
  pushed_into(screens.showing(parent).work_area, x, y, width, height)
}

// How a child lay over its parent when the user last put either of them. The child follows its
// parent from here, since a rescue may push the two together or apart. `display` is the
// parent's, and `hidden_area` is the child's.
pub type Perch { child: Rect, parent: Rect, display: Display, hidden_area: i128 }
  claim @child.overlap(@parent) > 0 and @display.may_hide(@hidden_area, @child)

pub Perch is Json

// The parent that a window goes with, and how it lies over it. A window has this whether it's open
// or away, but never while it's docked.
pub data Followed { parent: Text, perch: Perch }

// Returns none if the child doesn't overlap its parent.
pub fn perch_of(child: Rect, parent: Rect, screens: Screens) -> Perch? {
  claim (result is not none) == (child.overlap(parent) > 0)
  claim if result is some(perch) {
    perch.child == child
      and perch.parent == parent
      and perch.display == screens.showing(parent)
      and perch.hidden_area == screens.hidden_area(child)
  }

  if child.overlap(parent) == 0 { return none }
  Perch { child, parent, display: screens.showing(parent), hidden_area: screens.hidden_area(child) }
}

// Returns where a child that wants this size goes, now that its parent is at `parent`.
pub fn Perch.rect_over(
  self,
  parent: Rect,
  width: Length,
  height: Length,
  screens: Screens,
) -> Rect {
  claim screens.can_reach(result)
  claim @is_followed(result, parent, width, height, screens)

  // Whatever its size, a child that could stay with a parent that stays only ever moves to grow.
  claim if parent == @parent
      and screens.can_reach(@child)
      and screens.hidden_area(@child) <= @hidden_area
      and result != @child {
    result.width >= @child.width
      and result.height >= @child.height
      and result.width + result.height > @child.width + @child.height
  }

  carried = @carried_along(parent, width, height, screens)
  if not outgrows(carried, @child)
      and @is_in_place(parent, screens)
      and @shifted_with(parent) is some(child)
      and screens.can_reach(child)
      and screens.hidden_area(child) <= @hidden_area {
    return child
  }

  carried
}

// It's larger, and neither side is shorter.
fn outgrows(rect: Rect, other: Rect) -> Bool {
  rect.width >= other.width
    and rect.height >= other.height
    and (rect.width > other.width or rect.height > other.height)
}

// The parent is as the user left it, either on the desktop or on a screen that has been shifted.
fn Perch.is_in_place(self, parent: Rect, screens: Screens) -> Bool {
  if parent == @parent { return true }
  display = screens.find(@display.id) else return false
  parent.width == @parent.width
    and parent.height == @parent.height
    and parent.x - display.bounds.x == @parent.x - @display.bounds.x
    and parent.y - display.bounds.y == @parent.y - @display.bounds.y
}

fn Perch.shifted_with(self, parent: Rect) -> Rect? {
  Rect {
    ..@child,
    x: try Coordinate.of(@child.x - @parent.x + parent.x),
    y: try Coordinate.of(@child.y - @parent.y + parent.y),
  }
}

// Gives a child the size that it wants, and puts its center over the same part of its parent as
// before, as nearly as the parent's screen allows.
fn Perch.carried_along(
  self,
  parent: Rect,
  width: Length,
  height: Length,
  screens: Screens,
) -> Rect {
  claim screens.can_reach(result)
  claim is_on_screen_of(parent, result, width, height, screens)

  // Centers are doubled, so that odd lengths lose nothing.
  across = 2 * (@child.x - @parent.x) + @child.width
  down = 2 * (@child.y - @parent.y) + @child.height
  x = parent.x + (i128(across) * parent.width / @parent.width - width).floor_div(2)
  y = parent.y + (i128(down) * parent.height / @parent.height - height).floor_div(2)
  pushed_into(screens.showing(parent).work_area, x, y, width, height)
}

// Returns the nearest rectangle that's inside the area, shrunk if it has to be.
fn pushed_into(area: Area, x: i128, y: i128, width: Length, height: Length) -> Rect {
  claim area.contains(result)
  claim result.width == min(width, area.width) and result.height == min(height, area.height)

  fitting_width = min(width, area.width)
  fitting_height = min(height, area.height)
  Rect {
    x: Int(x.clamp(area.x, area.right() - fitting_width)),
    y: Int(y.clamp(area.y, area.bottom() - fitting_height)),
    width: fitting_width,
    height: fitting_height,
  }
}

// If the parent has at most been shifted along with its screen, the child lies over it as before
// where it can, unless it would be larger on its parent's screen with neither side shorter.
// Otherwise it's on that screen.
pub spec fn Perch.is_followed(
  self,
  child: Rect,
  parent: Rect,
  width: Int,
  height: Int,
  screens: Screens,
) -> Bool {
  shift = (parent.x - @parent.x, parent.y - @parent.y)
  is_screens_shift = screens.find(@display.id) is some(display)
    and shift == (display.bounds.x - @display.bounds.x, display.bounds.y - @display.bounds.y)
  x = @child.x + shift.0
  y = @child.y + shift.1
  area = screens.showing(parent).work_area
  gain = (min(width, area.width) - @child.width, min(height, area.height) - @child.height)
  if (shift == (0, 0) or is_screens_shift)
      and (parent.width, parent.height) == (@parent.width, @parent.height)
      and (gain == (0, 0) or gain.0 < 0 or gain.1 < 0)
      and -max_coordinate - 1 <= x <= max_coordinate
      and -max_coordinate - 1 <= y <= max_coordinate {
    shifted = Rect { ..@child, x, y }
    if screens.can_reach(shifted) and screens.hidden_area(shifted) <= @hidden_area {
      return child == shifted
    }
  }

  is_on_screen_of(parent, child, width, height, screens)
}

// The child is inside its parent's screen, and is only shrunk as far as that takes.
pub spec fn is_on_screen_of(
  parent: Rect,
  child: Rect,
  width: Int,
  height: Int,
  screens: Screens,
) -> Bool {
  area = screens.showing(parent).work_area
  area.contains(child)
    and child.width == min(width, area.width)
    and child.height == min(height, area.height)
}

// No other position in the area puts the child's center nearer to the parent's, along either axis.
pub spec fn is_centered(child: Rect, parent: Rect, area: Rect) -> Bool {
  (every x in area.x..=area.right() - child.width {
    off_center(child.x, child.width, parent.x, parent.width)
      <= off_center(x, child.width, parent.x, parent.width)
  })
    and every y in area.y..=area.bottom() - child.height {
      off_center(child.y, child.height, parent.y, parent.height)
        <= off_center(y, child.height, parent.y, parent.height)
    }
}

// Twice the distance between the middles of two stretches.
spec fn off_center(start: Int, length: Int, other: Int, other_length: Int) -> Int {
  ((2 * start + length) - (2 * other + other_length)).abs()
}
