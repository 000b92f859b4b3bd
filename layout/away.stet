// What's kept of a window while it's put away.
import ./children { Followed }
import ./destinations
import ./geometry { Rect }
import ./homes { Home }
import ./screens { ScreenSet, Screens, TitleBar }

// `last_screen` is the one that it was put away on, and `places` includes the set that had it.
pub data Away { home: Home, last_screen: Text, followed: Followed?, places: Map<ScreenSet, Rect> }

// Returns `followed` only if this is the parent that the window was going with.
pub fn Away.following(self, parent: Str?) -> read Followed? {
  if @followed?.parent == parent { @followed } else { none }
}

// Wherever the window reopens, its title bar will be reachable and it will fill any dock that it
// has.
pub spec fn Away.is_sound(self, title_bar: TitleBar) -> Bool {
  (@followed is none or @home.dock is none)
    and every set, rect in @places { homes.suits(@home, rect, set, title_bar) }
}

// It has its place, or else follows the parent that it had, or else is rescued.
pub spec fn Away.reopens_at(
  self,
  rect: Rect,
  screens: Screens,
  parent: Str?,
  parent_rect: Rect?,
  older: [Rect],
) -> Bool {
  opaque
  place = @places.get(screens.set())
  followed = if @followed?.parent == parent { @followed } else { none }
  destinations.is_destination(
    rect, place, @home, followed, parent_rect, @last_screen, older, screens,
  )
}
