// The steps of `set_screens`: finding each window's new rectangle, listing the Changes, and making
// them.
part of windowplace

// Returns where each window goes on other screens.
fn Desktop.rects_on(self, next: Screens) -> Map<Text, Rect> {
  require next.title_bar == @screens.title_bar

  claim every id, _ in @windows { result.get(id) is some(rect) and next.can_reach(rect) }
  claim every id, window in @windows { window.home.allows(result[id], next.displays) }
  claim every id, _ in @windows {
    if @place_on(next.set(), id) is some(rect) { result.get(id) == rect }
  }

  claim result.keys() == @ids() and @rescues_to(result, next)

  arriving = next.set()
  is_same_set = arriving == @screens.set()
  var rects = Map<Text, Rect>(), corners = Corners([])
  for id, window in @windows {
    invariant every other, _ in @windows { rects.has(other) == not _rest.has(other) }
    invariant every done, rect in rects {
      @windows.get(done) is some(other)
        and next.can_reach(rect)
        and other.home.allows(rect, next.displays)
    }

    invariant rects.keys() + _rest.keys() == @ids()
    invariant corners.windows == rects.values() and @rescues_to(rects, next)

    place = if is_same_set { window.rect } else { window.places.get(arriving) }
    proof suits_in_any_order(window.home, window.rect, @screens)
    proof suits_in_any_order(window.home, place else window.rect, next)
    prove not rects.has(id)
    spec earlier = rects
    target = @target_of(window, place, rects, corners, next)
    rects[id] = target
    corners.add(target)
    proof younger_windows_change_no_rescue(self, earlier, id, target, rects, next)
  }

  rects
}

// Returns where one window goes. `place` is its place on the next screens, `placed` has the new
// rectangles of the windows that are older than it, and `corners` has their corners.
inline fn Desktop.target_of(
  self,
  window: Window,
  place: Rect?,
  placed: Map<Text, Rect>,
  corners: Corners,
  next: Screens,
) -> Rect {
  proved require if window.parent is some(name) { placed.has(name) }
  proved require if place is some(rect) {
    next.can_reach(rect) and window.home.allows(rect, next.displays)
  }

  claim next.can_reach(result) and window.home.allows(result, next.displays)
  claim if place is some(rect) {
    result == rect
  } else {
    @is_rescued_to(window, result, parent_in(placed, window), corners.windows, next)
  }

  destinations.choose(
    place,
    window.home,
    window.followed,
    next,
    parent_rect: () => placed.get(try window.parent),
    last_screen: () => @screens.showing(window.rect).id,
    step_off: start => corners.step_off(start, next),
  )
}

fn changes_to(targets: Map<Text, Rect>, windows: Map<Text, Window>) -> List<Change> {
  proved require every id, _ in windows { targets.has(id) }

  claim every change in result {
    windows.get(change.id)?.rect == change.from
      and targets.get(change.id) == change.to
      and change.from != change.to
  }

  claim every id, window in windows {
    targets[id] == window.rect or result.any(change => change.id == id)
  }

  claim is_in_order_of(result, windows.keys())

  var changes = List<Change>()
  for id, window in windows {
    to = targets[id]
    if to != window.rect { changes.push(Change { id, from: window.rect, to }) }
  }

  changes
}

// Moves each window to its target, and remembers where it was on the screens that it's leaving.
// One that moves awaits an echo.
fn rearrange(edit windows: Map<Text, Window>, leaving: ScreenSet, targets: Map<Text, Rect>) {
  proved require every id, _ in windows { targets.has(id) }
  proved require parents_are_open(windows) and no_parent_is_younger(windows)

  claim parents_are_open(windows) and no_parent_is_younger(windows)
  claim windows.keys() == (old windows).keys()
  claim every id, after in windows {
    (old windows).get(id) is some(before)
      and after.rect == targets[id]
      and after.home == before.home
      and after.parent == before.parent
      and after.followed == before.followed
      and has_left(leaving, before, after)
      and after.awaited.rects == echoes.after_sending(before.awaited.rects, before.rect, after.rect)
  }

  for id, edit window in windows {
    window.places[leaving] = window.rect
    target = targets[id]
    window.awaited.add(window.rect, target)
    window.rect = target
  }
}

// The rest is for claims, and is never compiled.

// The changes are true, and no window has moved without one.
spec fn describes(changes: [Change], before: Desktop, after: Desktop) -> Bool {
  (every change in changes {
    before.rect(change.id) == change.from
      and after.rect(change.id) == change.to
      and change.from != change.to
  })
    and every id: Text {
      after.rect(id) == before.rect(id) or changes.any(change => change.id == id)
    }
}

spec fn is_in_order_of(changes: [Change], ids: [Text]) -> Bool {
  opaque
  every later in 0..changes.size {
    every earlier in 0..later {
      any j in 0..ids.size {
        ids[j] == changes[later].id and ids[..j].has(changes[earlier].id)
      }
    }
  }
}

// Each window that had no place on the new screens is rescued, given where the older ones end up.
spec fn rescues_all(before: Desktop, after: Desktop) -> Bool {
  opaque
  every index, id in before.ids() {
    if before.place_on(after.screens.set(), id) is none {
      window = before.windows[id]
      parent_after = if window.parent is some(name) { after.rect(name) } else { none }
      older = after.rects().first_items(index)
      after.rect(id) is some(rect)
        and before.is_rescued_to(window, rect, parent_after, older, after.screens)
    }
  }
}

// `rect` is the right place for a window on screens that it has no remembered place on.
// `parent_after` is where its parent goes, if it has one, and `older` is where the older ones go.
spec fn Desktop.is_rescued_to(
  self,
  window: Window,
  rect: Rect,
  parent_after: Rect?,
  older: [Rect],
  next: Screens,
) -> Bool {
  opaque
  last_screen = @screens.showing(window.rect).id
  destinations.is_destination(
    rect, none, window.home, window.followed, parent_after, last_screen, older, next,
  )
}

// Each of these windows that has no remembered place is rescued, given where those before it go.
spec fn Desktop.rescues_to(self, rects: Map<Text, Rect>, next: Screens) -> Bool {
  opaque
  every index, id in rects.keys() {
    @windows.get(id) is some(window)
      and if @place_on(next.set(), id) is none {
        (if window.parent is some(name) { rects.has(name) })
          and @is_rescued_to(
            window,
            rects[id],
            parent_in(rects, window),
            rects.values()[..index],
            next,
          )
      }
  }
}

spec fn parent_in(rects: Map<Text, Rect>, window: Window) -> Rect? { rects.get(try window.parent) }

spec fn has_left(leaving: ScreenSet, before: Window, after: Window) -> Bool {
  every set: ScreenSet {
    after.places.get(set) == if set == leaving { some(before.rect) } else { before.places.get(set) }
  }
}

proof fn targets_are_rescues(before: Desktop, after: Desktop, targets: Map<Text, Rect>) {
  require before.rescues_to(targets, after.screens)
  require targets.keys() == before.ids(), after.ids() == before.ids()
  require every id, window in after.windows { targets.get(id) == window.rect }

  claim rescues_all(before, after)

  prove after.rects() == targets.values()
}

proof fn younger_windows_change_no_rescue(
  desktop: Desktop,
  earlier: Map<Text, Rect>,
  id: Text,
  rect: Rect,
  rects: Map<Text, Rect>,
  next: Screens,
) {
  require desktop.rescues_to(earlier, next), desktop.windows.has(id), not earlier.has(id)
  require rects.keys() == earlier.keys() + [id], rects.values() == earlier.values() + [rect]
  require every other: Text {
    rects.get(other) == if other == id { some(rect) } else { earlier.get(other) }
  }

  require if desktop.place_on(next.set(), id) is none {
    window = desktop.windows[id]
    (if window.parent is some(name) { earlier.has(name) })
      and desktop.is_rescued_to(window, rect, parent_in(earlier, window), earlier.values(), next)
  }

  claim desktop.rescues_to(rects, next)

  prove every index in 0..=earlier.size { rects.values()[..index] == earlier.values()[..index] }
}

proof fn leaving_keeps_memory_fit(
  leaving: ScreenSet,
  before: Window,
  after: Window,
  title_bar: TitleBar,
) {
  require remembers_well(before, title_bar), suits(before.home, before.rect, leaving, title_bar)
  require has_left(leaving, before, after), after.home == before.home

  claim remembers_well(after, title_bar)
}
