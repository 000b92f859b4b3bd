// Fans out rescued windows that would land on the same corner and hide one another.
import ./geometry { Coordinate, Rect }
import ./screens { Screens }

// Where a window's top left corner is.
pub type Corner = (Int, Int)

pub fn corner_of(window: Rect) -> Corner { (window.x, window.y) }

// Steps a window right and down, by the title bar's height, until its corner isn't taken. If its
// title bar would be out of reach there, it stops at the last step that leaves it in reach.
pub fn stepped_off(taken: Set<Corner>, start: Rect, screens: Screens) -> Rect {
  step = screens.title_bar.height
  var window = start, in_reach = start
  while taken.has(corner_of(window)) {
    // No screen goes beyond the range of coordinates.
    x = Coordinate.of(window.x + step) else break
    y = Coordinate.of(window.y + step) else break
    window = Rect { ..window, x, y }

    // A step that's out of reach doesn't end the search, since a later one may be on another
    // screen.
    if screens.can_reach(window) { in_reach = window }
  }

  in_reach
}
