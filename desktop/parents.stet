// Whether a child goes with its parent, and what becomes of it when that's moved, docked or closed.
part of windowplace

fn Desktop.parent_window(self, parent: Str?) -> read Window? { @windows.get(try parent) }

// A child can go with its parent if they overlap, and it isn't docked. Every perch comes from here.
fn perch_on(parent_rect: Rect, rect: Rect, dock: Dock?, attached: Screens) -> Perch? {
  if dock is none { children.perch_of(rect, parent_rect, attached) } else { none }
}

// Returns how a window at `rect` would go with this parent, if it can.
fn Desktop.followed_at(self, rect: Rect, dock: Dock?, parent: Str?) -> Followed? {
  name = try parent
  perch = try perch_on(try @rect(name), rect, dock, @screens)
  Followed { parent: name, perch }
}

// Notes how a window's children lie over it, now that it's at `rect`.
fn perch_children(edit windows: Map<Text, Window>, parent: Str, rect: Rect, attached: Screens) {
  proved require parents_are_open(windows) and no_parent_is_younger(windows)

  claim parents_are_open(windows) and no_parent_is_younger(windows)
  claim windows.keys() == (old windows).keys()
  claim every id, after in windows {
    (old windows).get(id) is some(before)
      and if before.parent == parent {
        is_perched_anew(before, after, rect, attached)
      } else {
        identical(after, before)
      }
  }

  for _, edit window in windows {
    invariant every id, after in windows {
      (old windows).get(id) is some(before)
        and if before.parent == parent and not _rest.has(id) {
          is_perched_anew(before, after, rect, attached)
        } else {
          identical(after, before)
        }
    }

    if window.parent == parent { window.notice_parent(parent, rect, attached) }
  }
}

// The parent has just been put at `parent_rect`. A child that's only nearby because its own screen
// has gone doesn't start to go with it, and one that no longer overlaps it is left behind.
fn Window.notice_parent(edit self, parent: Str, parent_rect: Rect, attached: Screens) {
  proved require @parent == parent

  claim is_perched_anew(old self, self, parent_rect, attached)

  if @is_stranded(attached) { return }
  perch = perch_on(parent_rect, @rect, @home.dock, attached) else return @stop_following(attached)
  if edit @followed is some(followed) {
    followed.perch = perch
  } else {
    @followed = Followed { parent, perch }
  }
}

// Its own screen has gone, and it isn't going with a parent.
fn Window.is_stranded(self, attached: Screens) -> Bool {
  @followed is none and not @home.is_attached(attached)
}

// The children of a window that has just been closed stay open, and have no parent.
fn release_children(edit windows: Map<Text, Window>, closed: Str, attached: Screens) {
  proved require no_parent_is_younger(windows)
  proved require every _, window in windows {
    if window.parent is some(name) { name == closed or windows.has(name) }
  }

  claim parents_are_open(windows) and no_parent_is_younger(windows)
  claim windows.keys() == (old windows).keys()
  claim every id, after in windows {
    (old windows).get(id) is some(before)
      and if before.parent == closed {
        is_released(before, after, attached)
      } else {
        identical(after, before)
      }
  }

  for _, edit window in windows {
    // Without this, the proof takes a long search that may fail.
    invariant every id, after in windows {
      (old windows).get(id) is some(before)
        and if before.parent == closed and not _rest.has(id) {
          is_released(before, after, attached)
        } else {
          identical(after, before)
        }
    }

    if window.parent == closed {
      window.stop_following(attached)
      window.parent = none
    }
  }
}

// A child that was going with its parent is left behind, and may then belong where it is.
fn Window.stop_following(edit self, attached: Screens) {
  claim belongs_when_left(@home, old @home, old @followed, @rect, attached)
  claim @home.dock == old @home.dock and @followed is none

  if @followed.take() is not none { @home = @home.left_behind_at(@rect, attached) }
}

// The rest is for claims, and is never compiled.

spec fn Desktop.parent_of(self, id: Str) -> Text? { (try @windows.get(id)).parent }

spec fn Desktop.perch_of(self, id: Str) -> Perch? { (try @windows.get(id)).followed?.perch }

// There are the same windows, in the same order, and each has the same parent.
spec fn keeps_family(before: Desktop, after: Desktop) -> Bool {
  after.ids() == before.ids() and every id: Text { after.parent_of(id) == before.parent_of(id) }
}

// The window goes with a parent at `parent_rect`, from where they both are now, if they overlap and
// it isn't docked. Otherwise it goes with none.
spec fn lies_over(window: Window, parent_rect: Rect?, attached: Screens) -> Bool {
  opaque
  if window.home.dock is none and parent_rect is some(rect) {
    return window.followed?.perch == children.perch_of(window.rect, rect, attached)
  }

  window.followed is none
}

// Each child of a window that was just moved will follow it from where they both are now, unless
// that child is stranded.
spec fn notices_children(id: Str, before: Desktop, after: Desktop) -> Bool {
  every other, child in before.windows {
    if child.parent == id {
      parent_rect = if child.is_stranded(before.screens) { none } else { after.rect(id) }
      after.windows.get(other) is some(later) and lies_over(later, parent_rect, after.screens)
    }
  }
}

// A window belongs where it did, unless it has just lost its parent or is no longer over it.
spec fn belongs_as_it_should(id: Str, before: Desktop, after: Desktop) -> Bool {
  if before.windows.get(id) is some(child)
      and child.parent is not none
      and (after.parent_of(id) is none or after.perch_of(id) is none) {
    return after.home_of(id) is some(home)
      and belongs_when_left(home, child.home, child.followed, child.rect, before.screens)
  }

  after.home_of(id) == before.home_of(id)
}

spec fn is_perched_anew(
  before: Window,
  after: Window,
  parent_rect: Rect,
  attached: Screens,
) -> Bool {
  identical(after, Window { ..before, home: after.home, followed: after.followed })
    and lies_over(after, if before.is_stranded(attached) { none } else { parent_rect }, attached)
    and after.home.dock == before.home.dock
    and if after.followed is none {
      belongs_when_left(after.home, before.home, before.followed, before.rect, attached)
    } else {
      after.home == before.home
    }
}

spec fn is_released(before: Window, after: Window, attached: Screens) -> Bool {
  identical(after, Window { ..before, home: after.home, parent: none, followed: none })
    and after.home.dock == before.home.dock
    and belongs_when_left(after.home, before.home, before.followed, before.rect, attached)
}

// A child at `rect` that had `followed` a parent, and is on another screen than its own, now
// belongs where it is, unless its own has gone. Any other belongs where it did `before`.
spec fn belongs_when_left(
  home: Home,
  before: Home,
  followed: read Followed?,
  rect: Rect,
  attached: Screens,
) -> Bool {
  opaque
  own = before.display.id
  if followed is not none
      and attached.displays.any(display => display.id == own)
      and attached.showing(rect).id != own {
    return home.is_at(rect, attached) and home.dock is none
  }

  home == before
}

proof fn same_dock_keeps_memory_fit(before: Window, after: Window, title_bar: TitleBar) {
  require remembers_well(before, title_bar), after.home.dock == before.home.dock
  require identical(after.places, before.places)

  claim remembers_well(after, title_bar)
}
