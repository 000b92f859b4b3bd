// An open window, and the definitions that the claims on every subject share.
part of windowplace

// `places` is this window's part of the arrangement for each set of screens: where it was when that
// set was last replaced. Moving or docking a window makes a new Window, which has no places.
type Window {
  rect: Rect,
  home: Home,
  parent: Text?,
  followed: Followed?,
  places: Map<ScreenSet, Rect> = Map(),
  awaited: Awaited,
}
  // A window only ever goes with its present parent, and never while it's docked.
  claim if @followed is some(followed) { @parent == followed.parent and @home.dock is none }

fn Desktop.rects(self) -> List<Rect> {
  claim result.size == @windows.size and every _, window in @windows { result.has(window.rect) }
  claim every index, id in @ids() { result[index] == @rect(id) }

  @windows.map((_, window) => window.rect)
}

// The rest is for claims, and is never compiled.

// Where a window, open or away, is in the arrangement for a set of screens, if it's in it.
internal spec fn Desktop.place_on(self, set: ScreenSet, id: Str) -> Rect? {
  window = @windows.get(id) else return (try @away.get(id)).places.get(set)
  if set == @screens.set() { window.rect } else { window.places.get(set) }
}

// What a window, open or away, is docked to.
internal spec fn Desktop.dock_of(self, id: Str) -> Dock? {
  if @away.get(id) is some(kept) { kept.home.dock } else { @docked_to(id) }
}

spec fn Desktop.home_of(self, id: Str) -> Home? { @windows.get(id)?.home }

// A window has lost neither its dock nor its place on any set of screens.
internal spec fn keeps_places(id: Str, before: Desktop, after: Desktop) -> Bool {
  after.dock_of(id) == before.dock_of(id) and every set: ScreenSet {
    if before.place_on(set, id) is some(rect) { after.place_on(set, id) == rect }
  }
}

// The screens, and all windows but one, are as they were, in every arrangement. Only its children
// may lie differently over their parent, and one that it has left behind belongs where it is.
spec fn changes_only(id: Str, before: Desktop, after: Desktop) -> Bool {
  after.screens == before.screens and every other: Text {
    other == id
      or (after.rect(other) == before.rect(other)
        and after.docked_to(other) == before.docked_to(other)
        and belongs_as_it_should(other, before, after)
        and after.awaited_by(other) == before.awaited_by(other)
        and (after.perch_of(other) == before.perch_of(other) or before.parent_of(other) == id)
        and every set: ScreenSet { after.place_on(set, other) == before.place_on(set, other) })
  }
}

internal spec fn Desktop.has_attached(self, attached: [Screen]) -> Bool {
  screens.are_acceptable(attached, @screens.title_bar)
    and @screens.displays == screens.displays_of(attached, @screens.title_bar)
}

internal spec fn Desktop.screen_set(self) -> ScreenSet { @screens.set() }

internal spec fn Desktop.title_bar(self) -> TitleBar { @screens.title_bar }
