// What becomes of a child when its parent is moved, docked or closed.
part of windowplace

fn Desktop.perch_at(self, rect: Rect, parent: Str?) -> Perch? {
  children.perch_of(rect, try @rect(try parent), @screens)
}

// Notes how a window's children lie over it, now that it's at `rect`.
fn perch_children(edit windows: Map<Text, Window>, parent: Str, rect: Rect, attached: Screens) {
  proved require parents_are_open(windows) and no_parent_is_younger(windows)

  claim parents_are_open(windows) and no_parent_is_younger(windows)
  claim windows.keys() == (old windows).keys()
  claim every id, after in windows {
    (old windows).get(id) is some(before)
      and if before.parent == parent {
        is_perched_anew(before, after, rect, attached)
      } else {
        identical(after, before)
      }
  }

  for _, edit window in windows {
    invariant every id, after in windows {
      (old windows).get(id) is some(before)
        and if before.parent == parent and not _rest.has(id) {
          is_perched_anew(before, after, rect, attached)
        } else {
          identical(after, before)
        }
    }

    if window.parent == parent { window.perch_on(rect, attached) }
  }
}

// A child that's only nearby because its own screen has gone doesn't start to follow its parent,
// and one that no longer overlaps its parent is left behind.
fn Window.perch_on(edit self, parent: Rect, attached: Screens) {
  claim is_perched_anew(old self, self, parent, attached)

  if @is_stranded(attached) { return }
  perch = children.perch_of(@rect, parent, attached)
  if perch is none { @home = @home_alone(attached) }
  @perch = perch
}

fn release_children(edit windows: Map<Text, Window>, closed: Str, attached: Screens) {
  proved require no_parent_is_younger(windows)
  proved require every _, window in windows {
    if window.parent is some(name) { name == closed or windows.has(name) }
  }

  claim parents_are_open(windows) and no_parent_is_younger(windows)
  claim windows.keys() == (old windows).keys()
  claim every id, after in windows {
    (old windows).get(id) is some(before)
      and if before.parent == closed {
        is_released(before, after, attached)
      } else {
        identical(after, before)
      }
  }

  for _, edit window in windows {
    // Without this, the proof takes a long search that may fail.
    invariant every id, after in windows {
      (old windows).get(id) is some(before)
        and if before.parent == closed and not _rest.has(id) {
          is_released(before, after, attached)
        } else {
          identical(after, before)
        }
    }

    if window.parent == closed {
      window.home = window.home_alone(attached)
      window.parent = none
    }
  }
}

// Returns where a child belongs once its parent leaves it.
fn Window.home_alone(self, attached: Screens) -> Home {
  claim is_home_alone(result, self, attached) and result.dock == @home.dock

  if @perch is none or @home.dock is not none { return @home }
  @home.left_behind_at(@rect, attached)
}

// Its own screen has gone, and it isn't following a parent.
fn Window.is_stranded(self, attached: Screens) -> Bool {
  @perch is none and not @home.is_attached(attached)
}

// The rest is for claims, and is never compiled.

spec fn Desktop.parent_of(self, id: Str) -> Text? { (try @windows.get(id)).parent }

spec fn Desktop.perch_of(self, id: Str) -> Perch? { (try @windows.get(id)).perch }

// There are the same windows, in the same order, and each has the same parent.
spec fn keeps_family(before: Desktop, after: Desktop) -> Bool {
  after.ids() == before.ids() and every id: Text { after.parent_of(id) == before.parent_of(id) }
}

// Each child of a window that was just moved will follow it from where they both are now, unless
// that child is stranded.
spec fn notices_children(id: Str, before: Desktop, after: Desktop) -> Bool {
  every other, child in before.windows {
    if child.parent == id {
      after.perch_of(other)
        == if child.is_stranded(before.screens) { none } else { after.perch_at(child.rect, id) }
    }
  }
}

// A window belongs where it did, unless it has just lost its parent or is no longer over it.
spec fn belongs_as_it_should(id: Str, before: Desktop, after: Desktop) -> Bool {
  if before.windows.get(id) is some(child)
      and child.parent is not none
      and (after.parent_of(id) is none or after.perch_of(id) is none) {
    return after.home_of(id) is some(home) and is_home_alone(home, child, before.screens)
  }

  after.home_of(id) == before.home_of(id)
}

spec fn is_perched_anew(before: Window, after: Window, parent: Rect, attached: Screens) -> Bool {
  identical(after, Window { ..before, home: after.home, perch: after.perch })
    and after.perch
      == (if before.is_stranded(attached) {
        none
      } else {
        children.perch_of(before.rect, parent, attached)
      })
    and after.home.dock == before.home.dock
    and if after.perch is none {
      is_home_alone(after.home, before, attached)
    } else {
      after.home == before.home
    }
}

spec fn is_released(before: Window, after: Window, attached: Screens) -> Bool {
  identical(after, Window { ..before, home: after.home, parent: none })
    and after.home.dock == before.home.dock
    and is_home_alone(after.home, before, attached)
}

// A child that went with its parent, and is on another screen than its own, now belongs where it
// is, unless its own has gone. Any other belongs where it did.
spec fn is_home_alone(home: Home, child: Window, attached: Screens) -> Bool {
  opaque
  own = child.home.display.id
  if child.perch is not none
      and child.home.dock is none
      and attached.displays.any(display => display.id == own)
      and attached.showing(child.rect).id != own {
    return home.is_at(child.rect, attached) and home.dock is none
  }

  home == child.home
}

proof fn same_dock_keeps_memory_fit(before: Window, after: Window, title_bar: TitleBar) {
  require remembers_well(before, title_bar), after.home.dock == before.home.dock
  require identical(after.places, before.places)

  claim remembers_well(after, title_bar)
}
