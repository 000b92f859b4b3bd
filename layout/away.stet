// What's kept of a window while it's put away, and where it reopens.
import ./children { Followed, Perch }
import ./geometry { Rect }
import ./homes { Home }
import ./screens { ScreenSet, Screens, TitleBar }

// `last_screen` is the one that it was put away on, and `places` includes the set that had it.
pub data Away { home: Home, last_screen: Text, followed: Followed?, places: Map<ScreenSet, Rect> }

// Returns how the window lay over this parent, if it was going with it.
pub fn Away.perch_over(self, parent: Str?) -> read Perch? {
  followed = try @followed
  if followed.parent == parent { followed.perch } else { none }
}

// Returns where the window reopens, before any steps.
pub fn Away.rect_on(self, screens: Screens, parent: Str?, parent_rect: Rect?) -> Rect {
  proved require @is_sound(screens.title_bar) and (parent is none) == (parent_rect is none)

  claim screens.can_reach(result) and @home.allows(result, screens.displays)
  claim if @may_step(screens, parent) {
    @home.keeps_its_place(result, screens, @last_screen)
  } else {
    every older: List<Rect> { @reopens_at(result, screens, parent, parent_rect, older) }
  }

  proof homes.suits_in_any_order(@home, @places.get(screens.set()) else @home.rect, screens)
  if @places.get(screens.set()) is some(place) { return place }
  if @followed is some(followed) and followed.parent == parent and parent_rect is some(rect) {
    return followed.perch.rect_over(rect, @home.rect.width, @home.rect.height, screens)
  }

  @home.rect_on(screens, @last_screen)
}

// A window doesn't step from its place on these screens, or while it follows its parent.
pub fn Away.may_step(self, screens: Screens, parent: Str?) -> Bool {
  @home.may_step(screens)
    and not @places.has(screens.set())
    and not (@followed is some(followed) and followed.parent == parent)
}

// Wherever the window reopens, its title bar will be reachable and it will fill any dock that it
// has.
pub spec fn Away.is_sound(self, title_bar: TitleBar) -> Bool {
  (@followed is none or @home.dock is none)
    and every set, rect in @places { homes.suits(@home, rect, set, title_bar) }
}

// It has its place, or else follows the parent that it had, or else is rescued.
pub spec fn Away.reopens_at(
  self,
  rect: Rect,
  screens: Screens,
  parent: Str?,
  parent_rect: Rect?,
  older: [Rect],
) -> Bool {
  opaque
  if @places.get(screens.set()) is some(place) { return rect == place }
  if @followed is some(followed) and followed.parent == parent and parent_rect is some(now) {
    return followed.perch.is_followed(rect, now, @home.rect.width, @home.rect.height, screens)
  }

  @home.is_rescued_to(rect, screens, @last_screen, older)
}
