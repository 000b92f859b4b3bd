// Decides where a window goes on a set of screens, whether they've just changed or it's reopening.
import ./children { Followed }
import ./geometry { Rect }
import ./homes { Home }
import ./screens { Screens }

// A window goes to its `place` on these screens, or else follows the parent that it goes with, or
// else is rescued and may step. The closures take time to answer, and most windows need none of
// them. Each caller claims that the result meets `is_destination`.
pub inline fn choose(
  place: Rect?,
  home: Home,
  followed: read Followed?,
  screens: Screens,
  parent_rect: fn() -> Rect?,
  last_screen: fn() -> Str,
  step_off: fn(Rect) -> Rect,
) -> Rect {
  if place is some(rect) { return rect }
  if followed is some(Followed { perch, .. }) and parent_rect() is some(parent) {
    return perch.rect_over(parent, home.rect.width, home.rect.height, screens)
  }

  rescued = home.rect_on(screens, last_screen())
  if home.may_step(screens) { step_off(rescued) } else { rescued }
}

// `rect` is the right place for a window, steps included. `parent_rect` is where its parent ends
// up, and `older` is where the older windows do.
pub spec fn is_destination(
  rect: Rect,
  place: Rect?,
  home: Home,
  followed: read Followed?,
  parent_rect: Rect?,
  last_screen: Str,
  older: [Rect],
  screens: Screens,
) -> Bool {
  opaque
  if place is not none { return rect == place }
  if followed?.perch is some(perch) {
    return parent_rect is some(parent)
      and perch.is_followed(rect, parent, home.rect.width, home.rect.height, screens)
  }

  home.is_rescued_to(rect, screens, last_screen, older)
}
