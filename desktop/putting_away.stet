// What's kept of a window that's put away or saved, and how it's brought back.
part of windowplace

fn Window.as_away(self, attached: Screens) -> Away {
  proved require remembers_well(self, attached.title_bar)
  proved require attached.can_reach(@rect) and @home.allows(@rect, attached.displays)

  claim is_kept_as(self, result, attached) and result.is_sound(attached.title_bar)

  var places = @places
  places[attached.set()] = @rect
  Away { home: @home, last_screen: attached.showing(@rect).id, followed: @followed, places }
}

fn Desktop.all_put_away(self) -> Map<Text, Away> {
  claim @is_put_away_as(result)
  claim every _, kept in result { kept.is_sound(@screens.title_bar) }

  var all = copy @away
  for id, window in @windows { all[id] = window.as_away(@screens) }
  all
}

// Keeping the order takes a pass over all of them, which a new id shouldn't have to wait for.
fn forget(edit away: Map<Text, Away>, id: Str) {
  claim forgets(id, old away, away)

  if away.has(id) { away.retain((other, _) => other != id) }
}

fn Desktop.rect_to_reopen(self, kept: Away, parent: Str?) -> Rect {
  proved require kept.is_sound(@screens.title_bar)
  proved require if parent is some(name) { @windows.has(name) }

  claim @screens.can_reach(result) and kept.home.allows(result, @screens.displays)
  claim if kept.places.get(@screens.set()) is some(place) { result == place }
  claim kept.reopens_at(result, @screens, parent, @parent_window(parent)?.rect, @rects())

  place = kept.places.get(@screens.set())
  proof suits_in_any_order(kept.home, place else kept.home.rect, @screens)
  destinations.choose(
    place,
    kept.home,
    kept.following(parent),
    @screens,
    parent_rect: () => @parent_window(parent)?.rect,
    last_screen: () => kept.last_screen,
    step_off: start => Corners(@rects()).step_off(start, @screens),
  )
}

// Returns a window that was away, and has reopened at `rect`. It keeps going with the parent that
// it was going with if they still overlap, and otherwise that parent has left it behind.
fn Desktop.brought_back(self, kept: Away, rect: Rect, parent: Str?) -> Window {
  proved require kept.is_sound(@screens.title_bar)
  proved require if parent is some(name) { @windows.has(name) }

  claim result.rect == rect
    and result.parent == parent
    and is_back_as(kept, result, @parent_window(parent), @screens)
  claim result.home.dock == kept.home.dock and identical(result.places, kept.places)
  claim remembers_well(result, @screens.title_bar)

  overlapped = @followed_at(rect, kept.home.dock, parent)
  keeps_going = kept.following(parent) is not none and overlapped is not none
  is_left_behind = kept.followed is not none and not keeps_going
  home = if is_left_behind { kept.home.left_behind_at(rect, @screens) } else { kept.home }

  // The user has moved neither window, so an overlap that a rescue brought about mustn't tie them.
  may_start = @parent_window(parent) is some(parent_window)
    and is_where_it_belongs(rect, home, @screens)
    and is_where_it_belongs(parent_window.rect, parent_window.home, @screens)

  followed = if keeps_going or may_start { overlapped } else { none }
  Window { rect, home, parent, followed, places: kept.places, awaited: Awaited.only(none, rect) }
}

fn is_where_it_belongs(rect: Rect, home: Home, attached: Screens) -> Bool {
  rect == home.rect and home.is_attached(attached)
}

// The rest is for claims, and is never compiled.

// What's kept of a window that's put away on these screens.
spec fn is_kept_as(window: Window, kept: Away, attached: Screens) -> Bool {
  kept.home == window.home
    and kept.last_screen == attached.showing(window.rect).id
    and kept.followed == window.followed
    and every set: ScreenSet {
      kept.places.get(set)
        == if set == attached.set() { some(window.rect) } else { window.places.get(set) }
    }
}

// `all` has the windows that were away, and then the open ones, none of which has lost its parent.
spec fn Desktop.is_put_away_as(self, all: Map<Text, Away>) -> Bool {
  all.keys() == @away_ids() + @ids()
    and (every id, kept in @away { all.get(id) is some(other) and are_alike(other, kept) })
    and every id, window in @windows {
      all.get(id) is some(kept) and is_kept_as(window, kept, @screens)
    }
}

spec fn are_alike(a: Away, b: Away) -> Bool {
  a.home == b.home
    and a.last_screen == b.last_screen
    and a.followed == b.followed
    and every set: ScreenSet { a.places.get(set) == b.places.get(set) }
}

// A Map that was read back is equal to the one that was written, but not identical.
proof fn equal_maps_hold_the_same(
  desktop: Desktop,
  written: Map<Text, Away>,
  loaded: Map<Text, Away>,
) {
  require desktop.is_put_away_as(written), loaded == written, loaded.keys() == written.keys()

  claim desktop.is_put_away_as(loaded)

  prove every id, kept in written { loaded.get(id) is some(other) and are_alike(other, kept) }
}

// The id isn't away any more, and the others are as they were, in the same order.
spec fn forgets(id: Str, before: Map<Text, Away>, after: Map<Text, Away>) -> Bool {
  after.keys() == before.keys().filter(other => other != id)
    and not after.has(id)
    and every other: Text {
      other == id or identical(after.get(other), before.get(other))
    }
}

// A reopened window awaits just one echo. It belongs where it did, unless it has stopped going with
// the parent that it had. It goes with its present parent if they overlap, and either it was going
// with that parent or both are where they belong.
spec fn is_back_as(
  kept: Away,
  window: Window,
  parent_window: read Window?,
  attached: Screens,
) -> Bool {
  opaque
  was_going = kept.followed is some(followed) and followed.parent == window.parent
  both_belong = belongs_there(window, attached)
    and parent_window is some(parent)
    and belongs_there(parent, attached)
  window.awaited.rects == [window.rect]
    and lies_over(
      window,
      if was_going or both_belong { parent_window?.rect } else { none },
      attached,
    )
    and if was_going and window.followed is not none {
      window.home == kept.home
    } else {
      belongs_when_left(window.home, kept.home, kept.followed, window.rect, attached)
    }
}

// The window is exactly where it belongs, and its own screen is attached.
spec fn belongs_there(window: Window, attached: Screens) -> Bool {
  window.rect == window.home.rect
    and attached.displays.any(display => display.id == window.home.display.id)
}

spec fn Desktop.after_close(self, id: Str) -> Desktop {
  var closed = copy self
  closed.close(id) catch _ {}
  closed
}

spec fn Desktop.after_open(self, id: Str, width: Length, height: Length, parent: Str?) -> Desktop {
  var opened = copy self
  _ = opened.open(id, width, height, parent) catch _ {}
  opened
}
