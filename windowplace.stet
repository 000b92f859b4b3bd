// Finds the least covered spot for a new window, rescues windows when a screen disappears, and puts
// them back when it returns.
//
// This file has the calls, each with its claims. Their workings are in desktop/, where each subject
// has a part with its code, its definitions and its lemmas. layout/ works out the rectangles, and
// proved.stet has the laws about several calls.

pub module

must not panic

part desktop/windows
part desktop/moving
part desktop/parents
part desktop/putting_away
part desktop/changing_screens

import ./layout/away { Away }
import ./layout/children { Followed, Perch }
import ./layout/destinations
import ./layout/docks
import ./layout/echoes { Awaited }
import ./layout/geometry
import ./layout/homes { Home, suits, suits_in_any_order }
import ./layout/saves
import ./layout/screens { ScreenSet, Screens }
import ./layout/search
import ./layout/steps { Corners }

pub type Coordinate = geometry.Coordinate
pub type Length = geometry.Length
pub type Rect = geometry.Rect
pub type Thickness = screens.Thickness
pub type Edges = screens.Edges
pub type Screen = screens.Screen
pub type ScreenError = screens.ScreenError
pub type TitleBar = screens.TitleBar
pub type Dock = docks.Dock
pub type SaveError = saves.SaveError

pub type WindowError = duplicate_window(Text) | unknown_window(Text) | unknown_screen(Text)

pub WindowError is Shown {
  fn text(self) -> Text {
    match self {
      :duplicate_window(id) => "there is already a window with the id {id}"
      :unknown_window(id) => "no window has the id {id}"
      :unknown_screen(id) => "no usable screen has the id {id}"
    }
  }
}

// A move or a resize that the caller has to apply.
pub data Change { id: Text, from: Rect, to: Rect }

// The attached screens, the windows on them, and those that are put away. It only works out
// rectangles, and the caller applies them to the real windows.
pub type Desktop { screens: Screens, windows: Map<Text, Window>, away: Map<Text, Away> }
  // Every window's title bar is reachable on some screen.
  claim every _, window in @windows { @screens.can_reach(window.rect) }
  // Every docked window fills its dock on some screen.
  claim every _, window in @windows { window.home.allows(window.rect, @screens.displays) }
  // Both hold in each remembered arrangement too, so it can be restored as it is.
  claim every _, window in @windows { remembers_well(window, @screens.title_bar) }
  // So they do for a window that's away, which isn't open as well.
  claim every id, kept in @away { kept.is_sound(@screens.title_bar) and not @windows.has(id) }
  // A window's parent is open and is older than it, so parents can be rescued before their
  // children.
  claim parents_are_open(@windows) and no_parent_is_younger(@windows)

// Each of the window's places keeps its title bar in reach, and fills any dock that it has.
spec fn remembers_well(window: Window, title_bar: TitleBar) -> Bool {
  every set, rect in window.places { suits(window.home, rect, set, title_bar) }
}

spec fn parents_are_open(windows: Map<Text, Window>) -> Bool {
  opaque
  every _, window in windows {
    if window.parent is some(name) { windows.has(name) }
  }
}

spec fn no_parent_is_younger(windows: Map<Text, Window>) -> Bool {
  opaque
  entries = windows.entry_list()
  every younger in 0..entries.size {
    every older in 0..=younger { entries[older].value.parent != entries[younger].key }
  }
}

// List the primary screen first.
pub fn Desktop.new(attached: [Screen], title_bar: TitleBar = TitleBar {}) -> Desktop
    fails ScreenError {
  claim succeeds == screens.are_acceptable(attached, title_bar)
  claim if succeeds {
    result.has_attached(attached) and result.title_bar() == title_bar and result.windows.is_empty()
  }

  claim if succeeds { result.away.is_empty() }

  Desktop { screens: Screens(attached, title_bar), windows: Map(), away: Map() }
}

// Starts from what `save` returned, with its title bar and all its windows away.
pub fn Desktop.load(text: Str, attached: [Screen]) -> Desktop fails SaveError | ScreenError {
  claim if saves.decode(text) returns saved {
    succeeds == screens.are_acceptable(attached, saved.title_bar)
      and if succeeds {
        result.title_bar() == saved.title_bar and identical(result.away, saved.windows)
      }
  } else {
    fails
  }

  claim if succeeds { result.has_attached(attached) and result.windows.is_empty() }

  saved = saves.decode(text)
  Desktop { screens: Screens(attached, saved.title_bar), windows: Map(), away: saved.windows }
}

// Returns text for `load`. The open windows are in it as if they had all been put away at the same
// instant, so no child has lost its parent.
pub fn Desktop.save(self) -> Text {
  claim saves.decode(result).title_bar == @screens.title_bar
  claim @is_put_away_as(saves.decode(result).windows)

  all = @all_put_away()
  prove every loaded: Map<Text, Away> {
    if loaded == all and loaded.keys() == all.keys() { @is_put_away_as(loaded) }
  } by {
    equal_maps_hold_the_same(self, all, loaded)
  }

  saves.encode(@screens.title_bar, all)
}

// Returns where a window is, or none if there is no such window.
pub fn Desktop.rect(self, id: Str) -> Rect? { @windows.get(id)?.rect }

// Returns what a window is docked to, or none if it isn't docked or there is no such window.
pub fn Desktop.docked_to(self, id: Str) -> Dock? { (try @windows.get(id)).home.dock }

// Returns the windows' ids, oldest first.
pub fn Desktop.ids(self) -> List<Text> { @windows.keys() }

// Returns the ids of the windows that are put away, earliest first.
pub fn Desktop.away_ids(self) -> List<Text> { @away.keys() }

// Takes charge of a window that's already on screen. Returns where it has to be, which is `rect`
// unless its title bar was out of reach there.
pub fn Desktop.add(edit self, id: Str, rect: Rect, parent: Str? = none) -> Rect fails WindowError {
  claim fails == not (old self).can_create(id, parent)
  claim if fails { identical(self, old self) } else { @rect(id) == result }
  claim if succeeds and @screens.can_reach(rect) { result == rect }
  claim if succeeds { @screens.is_nearest_in_reach(result, rect) }
  claim if succeeds { @was_just_put(id) and @notices_dock(id, result) }
  claim if succeeds { @awaited_by(id) == echoes.after_sending([], rect, result) }
  claim if succeeds {
    adds_window(id, parent, old self, self) and forgets(id, old @away, @away)
  }

  claim changes_only(id, old self, self)

  if @windows.has(id) { fail :duplicate_window(id) }
  if parent is some(name) and not @windows.has(name) { fail :unknown_window(name) }
  reachable = @screens.within_reach(rect)
  forget(edit @away, id)
  @windows[id] = @new_window(Home(@screens, reachable), parent, Awaited.only(rect, reachable))
  reachable
}

// Chooses a place for a new window, inside one screen's work area. A window with a parent is
// centered over it, and is shrunk if the parent's screen is too small. Any other goes where it
// covers least, and is only shrunk if every screen is too small.
pub fn Desktop.open(edit self, id: Str, width: Length, height: Length, parent: Str? = none) -> Rect
    fails WindowError {
  claim fails == not (old self).can_create(id, parent)
  claim if fails { identical(self, old self) } else { @rect(id) == result }
  claim if succeeds {
    @was_just_put(id) and @docked_to(id) is none and @awaited_by(id) == [result]
  }

  claim if succeeds {
    adds_window(id, parent, old self, self) and forgets(id, old @away, @away)
  }

  claim changes_only(id, old self, self)
  claim if succeeds {
    @screens.displays.any(display => display.work_area.contains(result))
  }

  claim if succeeds and parent is none {
    search.covers_least(result, width, height, @screens, (old self).rects())
      and search.is_shrunk_least(result, width, height, @screens)
  }

  claim if succeeds and parent is some(name) {
    (old self).rect(name) is some(parent_rect)
      and result.overlap(parent_rect) > 0
      and children.is_on_screen_of(parent_rect, result, width, height, @screens)
      and children.is_centered(result, parent_rect, @screens.showing(parent_rect).work_area)
  }

  // If an empty spot is large enough, a window without a parent covers nothing.
  claim every spot: Rect {
    if succeeds
        and parent is none
        and spot.width == width
        and spot.height == height
        and search.is_empty_spot(spot, @screens, (old self).rects()) {
      search.is_empty_spot(result, @screens, (old self).rects())
    }
  }

  if @windows.has(id) { fail :duplicate_window(id) }
  rect = if parent is some(name) {
    children.centered_over(@rect(name) else fail :unknown_window(name), width, height, @screens)
  } else {
    search.best_spot(@screens, width, height, @rects())
  }

  forget(edit @away, id)

  // A window that happens to open in the shape of a dock hasn't been docked.
  @windows[id] = @new_window(Home.undocked(@screens, rect), parent, Awaited.only(none, rect))
  rect
}

// Records that the user has moved or resized a window. Returns where it has to be, as `add` does.
// Giving the rectangle that it already has does nothing. If this may be an echo, call `report`.
pub fn Desktop.move(edit self, id: Str, rect: Rect) -> Rect fails WindowError {
  claim fails == not (old @windows).has(id)
  claim if fails { identical(self, old self) } else { @rect(id) == result }
  claim if succeeds and @screens.can_reach(rect) { result == rect }
  claim if succeeds { @screens.is_nearest_in_reach(result, rect) }
  claim if succeeds and (old self).rect(id) != result {
    @was_just_put(id) and @notices_dock(id, result) and notices_children(id, old self, self)
  }

  claim changes_only(id, old self, self) and keeps_family(old self, self)
  claim identical(@away, old @away)
  claim if (old self).rect(id) == rect { identical(self, old self) }
  claim if succeeds and (old self).rect(id) == result {
    only_awaits_differently(id, old self, self)
  }

  // Only a real move ends the wait for earlier echoes.
  claim if succeeds {
    earlier = if (old self).rect(id) == result { (old self).awaited_by(id) } else { [] }
    @awaited_by(id) == echoes.after_sending(earlier, rect, result)
  }

  reachable = @screens.within_reach(rect)
  edit window = @windows.get(id) else fail :unknown_window(id)
  if reachable == window.rect {
    window.awaited.add(rect, reachable)
  } else {
    @rehome(id, Home(@screens, reachable), Awaited.only(rect, reachable))
  }

  reachable
}

// Takes what the window system says of a window, when the program can't tell who moved it, and
// returns where the window has to be. If `rect` is exactly one that the window was sent to, and
// that still awaits its echo, the window stays as it is. Anything else goes to `move`. Apply the
// result only if it differs from `rect`.
pub fn Desktop.report(edit self, id: Str, rect: Rect) -> Rect fails WindowError {
  spec is_echo = (old self).awaited_by(id).has(rect)

  claim fails == not (old @windows).has(id)
  claim if fails { identical(self, old self) } else { @rect(id) == result }
  claim changes_only(id, old self, self) and keeps_family(old self, self)
  claim identical(@away, old @away)
  claim if is_echo { only_awaits_differently(id, old self, self) }
  claim if is_echo {
    echoes.is_left_by_echo(@awaited_by(id), (old self).awaited_by(id), rect)
  }

  claim if succeeds and not is_echo { identical(self, (old self).after_move(id, rect)) }

  edit window = @windows.get(id) else fail :unknown_window(id)
  if window.awaited.accept(rect) { return window.rect }
  @move(id, rect)
}

// Docks a window to a half or a corner of a screen, or to all of it, and returns its new rectangle.
// Unless `screen` names another, that's the screen that shows the most of the window. This
// counts as a move, unless the window is docked there already, but earlier echoes stay awaited.
pub fn Desktop.dock(edit self, id: Str, to: Dock, screen: Str? = none) -> Rect fails WindowError {
  claim fails
    == (not (old @windows).has(id) or (screen is some(name) and @screens.find(name) is none))
  claim if succeeds { @docked_to(id) == to }

  // It fills the dock on the screen that was named, or else on the one that showed it.
  claim if succeeds and screen is some(name) {
    @screens.find(name) is some(display) and docks.fills(result, to, display.work_area)
  }

  // It then belongs to the screen that was named, unless it's still waiting for its own to return.
  claim if succeeds and screen is some(name) {
    @home_of(id) is some(home) and (home.display.id == name or not home.is_attached(@screens))
  }

  claim if succeeds and screen is none {
    (old self).rect(id) is some(before)
      and docks.fills(result, to, @screens.showing(before).work_area)
  }

  claim if succeeds {
    if (old self).rect(id) == result
        and (old self).docked_to(id) == to
        and not (old self).belongs_elsewhere(id, screen) {
      identical(self, old self)
    } else {
      @was_just_put(id) and notices_children(id, old self, self)
    }
  }

  claim if succeeds {
    @awaited_by(id) == echoes.after_sending((old self).awaited_by(id), (old self).rect(id), result)
  }

  claim if fails { identical(self, old self) } else { @rect(id) == result }
  claim changes_only(id, old self, self) and keeps_family(old self, self)
  claim identical(@away, old @away)

  window = @windows.get(id) else fail :unknown_window(id)
  display = if screen is some(name) {
    @screens.find(name) else fail :unknown_screen(name)
  } else {
    @screens.showing(window.rect)
  }

  home = Home.docked(display, to)
  rect = home.rect
  if rect != window.rect or window.home.dock != to or @belongs_elsewhere(id, screen) {
    var awaited = window.awaited
    awaited.add(window.rect, rect)
    @rehome(id, home, awaited)
  }

  rect
}

// Forgets a window, whether it's open or away. Its children stay open, and no longer have a parent.
pub fn Desktop.close(edit self, id: Str) fails WindowError {
  claim fails == not ((old @windows).has(id) or (old @away).has(id))
  claim if fails { identical(self, old self) } else { @rect(id) is none }
  claim changes_only(id, old self, self)
  claim @ids() == (old self).ids().filter(other => other != id)
  claim forgets(id, old @away, @away)
  claim if (old @away).has(id) { identical(@windows, old @windows) }

  // Only its own children lose their parent.
  claim every other: Text {
    before = (old self).parent_of(other)
    other == id or @parent_of(other) == if succeeds and before == id { none } else { before }
  }

  if @away.has(id) { return forget(edit @away, id) }
  if not @windows.has(id) { fail :unknown_window(id) }
  @windows.retain((other, _) => other != id)
  prove @windows.keys() == (old @windows).keys().filter(other => other != id)
  prove every other: Text {
    other == id or identical(@windows.get(other), (old @windows).get(other))
  }

  spec kept = @windows
  release_children(edit @windows, id, @screens)
  prove every other, window in @windows { remembers_well(window, @screens.title_bar) } by {
    same_dock_keeps_memory_fit(kept[other], window, @screens.title_bar)
  }

  prove every other: Text { @windows.has(other) == kept.has(other) }
}

// Closes a window, but keeps its dock, where it belongs and its place on each set of screens.
pub fn Desktop.put_away(edit self, id: Str) fails WindowError {
  claim fails == not (old @windows).has(id)
  claim if fails { identical(self, old self) }
  claim changes_only(id, old self, self) and keeps_places(id, old self, self)
  claim if succeeds { identical(@windows, (old self).after_close(id).windows) }
  claim if succeeds {
    @rect(id) is none and @away_ids() == (old self).away_ids() + [id]
  }

  claim if succeeds { is_kept_as((old @windows)[id], @away[id], @screens) }
  claim every other: Text {
    other == id or identical(@away.get(other), (old @away).get(other))
  }

  window = @windows.get(id) else fail :unknown_window(id)
  kept = window.as_away(@screens)
  @close(id)
  @away[id] = kept
}

// Brings back a window that's away, and ignores the size. It goes to its place on these screens, or
// else where a change of screens would send it as the youngest window, and may cover others. Any
// other id is just opened.
pub fn Desktop.reopen(
  edit self,
  id: Str,
  width: Length,
  height: Length,
  parent: Str? = none,
) -> Rect fails WindowError {
  claim fails == not (old self).can_create(id, parent)
  claim if fails { identical(self, old self) } else { @rect(id) == result }
  claim if succeeds {
    adds_window(id, parent, old self, self) and forgets(id, old @away, @away)
  }

  claim changes_only(id, old self, self)
  claim if (old @away).has(id) {
    keeps_places(id, old self, self)
  } else {
    identical(self, (old self).after_open(id, width, height, parent))
  }

  claim if succeeds and (old @away).get(id) is some(kept) {
    parent_window = (old self).parent_window(parent)
    kept.reopens_at(result, @screens, parent, parent_window?.rect, (old self).rects())
      and is_back_as(kept, @windows[id], parent_window, @screens)
  }

  // Two windows that only meet in a rescue are never tied together.
  claim if succeeds and parent is some(name) and (old @away).get(id) is some(kept) {
    if kept.followed?.parent != name and @perch_of(id) is not none {
      belongs_there(@windows[id], @screens) and belongs_there(@windows[name], @screens)
    }
  }

  kept = @away.get(id) else return @open(id, width, height, parent)
  if parent is some(name) and not @windows.has(name) { fail :unknown_window(name) }
  rect = @rect_to_reopen(kept, parent)
  window = @brought_back(kept, rect, parent)
  forget(edit @away, id)
  @windows[id] = window
  rect
}

// Replaces the attached screens, and returns a Change for each window that has to move or be
// resized, oldest first. List the primary screen first.
//
// If these screens have been attached before, each window that hasn't been moved since goes back to
// exactly where it was. The others keep their relative places, except that one whose own screen has
// gone steps off the top left corners of older windows.
pub fn Desktop.set_screens(edit self, attached: [Screen]) -> List<Change> fails ScreenError {
  claim succeeds == screens.are_acceptable(attached, @screens.title_bar)
  claim if fails { identical(self, old self) }
  claim @screens.title_bar == old @screens.title_bar
  claim if succeeds { @has_attached(attached) }
  claim keeps_family(old self, self) and identical(@away, old @away)
  claim every id: Text { @docked_to(id) == (old self).docked_to(id) }
  claim if succeeds { describes(result, old self, self) }

  // Each Change awaits an echo.
  claim every id, window in old @windows {
    @rect(id) is some(rect)
      and @awaited_by(id) == echoes.after_sending(window.awaited.rects, window.rect, rect)
  }

  // No window gets two changes, and the oldest comes first.
  claim if succeeds { is_in_order_of(result, @ids()) }

  // A window with no remembered place goes with its parent, or else keeps the relative place of
  // its home and steps as it should. Older windows count where they end up.
  claim every id: Text { @home_of(id) == (old self).home_of(id) }
  claim every id: Text { @perch_of(id) == (old self).perch_of(id) }
  claim if succeeds { rescues_all(old self, self) }

  // No arrangement is forgotten or altered, and that includes the one that's on screen.
  claim every id: Text {
    every set: ScreenSet {
      if (old self).place_on(set, id) is some(rect) { @place_on(set, id) == rect }
    }
  }

  next = Screens(attached, @screens.title_bar)
  leaving = @screens.set()
  targets = @rects_on(next)
  changes = changes_to(targets, @windows)

  // What's on screen now is fit to be remembered.
  prove every _, window in @windows {
    suits(window.home, window.rect, leaving, @screens.title_bar)
  } by {
    // It suits the screens in the caller's order, and so it suits them sorted.
    suits_in_any_order(window.home, window.rect, @screens)
  }

  spec before = @windows
  rearrange(edit @windows, leaving, targets)

  // So every arrangement still is. Without this step, the proof takes a long search.
  prove every id, window in @windows { remembers_well(window, next.title_bar) } by {
    leaving_keeps_memory_fit(leaving, before[id], window, next.title_bar)
  }

  @screens = next
  proof targets_are_rescues(old self, self, targets)
  changes
}
