// Puts a window where it has just been opened, added, moved or docked, and keeps track of its
// echoes.
part of windowplace

// Returns a window that has just been put at its home.
fn Desktop.new_window(self, take home: Home, parent: Str?, take awaited: Awaited) -> Window {
  followed = @followed_at(home.rect, home.dock, parent)
  Window { rect: home.rect, home, parent, followed, awaited }
}

// Records that the user has put a window somewhere else.
fn Desktop.rehome(edit self, id: Str, take home: Home, take awaited: Awaited) {
  proved require @windows.has(id)
  proved require @screens.can_reach(home.rect) and home.allows(home.rect, @screens.displays)
  proved require home.is_at(home.rect, @screens)

  claim @home_of(id) == (old home) and @rect(id) == (old home).rect
  claim @awaited_by(id) == (old awaited).rects
  claim @was_just_put(id) and notices_children(id, old self, self)
  claim changes_only(id, old self, self) and keeps_family(old self, self)
  claim identical(@away, old @away)

  rect = home.rect
  @windows[id] = @new_window(home, @windows[id].parent, awaited)
  perch_children(edit @windows, id, rect, @screens)

  // Without these steps, `changes_only` takes a long search.
  prove every other: Text { @windows.has(other) == (old @windows).has(other) }
  prove every other, before in old @windows {
    if other != id {
      after = @windows[other]
      if before.parent == id {
        is_perched_anew(before, after, rect, @screens)
      } else {
        identical(after, before)
      }
    }
  }

  prove every other: Text { other == id or belongs_as_it_should(other, old self, self) }
}

// The window's own screen is attached, and `screen` names another. If that's a mirror, the
// rectangles alone can't tell the two apart.
fn Desktop.belongs_elsewhere(self, id: Str, screen: Str?) -> Bool {
  screen is some(name)
    and @windows.get(id) is some(window)
    and window.home.is_attached(@screens)
    and window.home.display.id != name
}

// Lets proved.stet tell which reports are echoes.
internal fn Desktop.awaits(self, id: Str, rect: Rect) -> Bool {
  @windows.get(id) is some(window) and window.awaited.rects.has(rect)
}

// The rest is for claims, and is never compiled.

spec fn Desktop.can_create(self, id: Str, parent: Str?) -> Bool {
  not @windows.has(id) and if parent is some(name) { @windows.has(name) }
}

// There is one more window, which is the youngest, and the others have the same parents.
spec fn adds_window(id: Str, parent: Str?, before: Desktop, after: Desktop) -> Bool {
  after.ids() == before.ids() + [id] and every other: Text {
    after.parent_of(other) == if other == id { parent } else { before.parent_of(other) }
  }
}

// A rescue will start from where the window is now. No other set of screens has a place for it, so
// none can undo what the user has just done.
spec fn Desktop.was_just_put(self, id: Str) -> Bool {
  @windows.get(id) is some(window)
    and window.home.is_at(window.rect, @screens)
    and lies_over(window, @parent_window(window.parent)?.rect, @screens)
    and every set: ScreenSet { set == @screens.set() or @place_on(set, id) is none }
}

// The window is docked if its rectangle fills a dock on any screen, and only then.
spec fn Desktop.notices_dock(self, id: Str, rect: Rect) -> Bool {
  (@docked_to(id) is not none) == homes.fills_a_dock(rect, @screens.displays)
}

internal spec fn Desktop.awaited_by(self, id: Str) -> [Rect] {
  if @windows.get(id) is some(window) { window.awaited.rects } else { [] }
}

// Every window is just as it was, apart from the echoes that this one awaits.
spec fn only_awaits_differently(id: Str, before: Desktop, after: Desktop) -> Bool {
  every other, window in before.windows {
    after.windows.get(other) is some(later)
      and identical(
        later,
        if other == id { Window { ..window, awaited: later.awaited } } else { window },
      )
  }
}

spec fn Desktop.after_move(self, id: Str, rect: Rect) -> Desktop {
  var moved = copy self
  _ = moved.move(id, rect) catch _ {}
  moved
}
