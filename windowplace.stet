// Finds the least covered spot for a new window, rescues windows when a screen disappears, and puts
// them back when it returns.

pub module

must only panic explicitly

import ./layout/docks
import ./layout/geometry
import ./layout/homes { Home }
import ./layout/screens { ScreenSet, Screens }
import ./layout/search

pub type Coordinate = geometry.Coordinate
pub type Length = geometry.Length
pub type Rect = geometry.Rect
pub type Thickness = screens.Thickness
pub type Edges = screens.Edges
pub type Screen = screens.Screen
pub type ScreenError = screens.ScreenError
pub type TitleBar = screens.TitleBar
pub type Dock = docks.Dock

pub type WindowError = duplicate_window(Text) | unknown_window(Text) | unknown_screen(Text)

pub WindowError is Shown {
  fn text(self) -> Text {
    match self {
      :duplicate_window(id) => "there is already a window with the id {id}"
      :unknown_window(id) => "no window has the id {id}"
      :unknown_screen(id) => "no usable screen has the id {id}"
    }
  }
}

// A move or a resize that the caller has to apply.
pub data Change { id: Text, from: Rect, to: Rect }

// `remembered` is this window's part of the arrangement for each set of screens: where it was when
// that set was last replaced. Moving a window makes a new Window, which remembers nothing.
type Window { rect: Rect, home: Home, remembered: Map<ScreenSet, Rect> = Map() }

fn Window.new(take home: Home) -> Window { Window { rect: home.rect, home } }

// The attached screens and the windows on them. It only works out rectangles, and the caller
// applies them to the real windows.
pub type Desktop { screens: Screens, windows: Map<Text, Window> }
  // Every window's title bar is reachable on some screen.
  claim every _, window in @windows { @screens.can_reach(window.rect) }

// List the primary screen first.
pub fn Desktop.new(attached: [Screen], title_bar: TitleBar = TitleBar {}) -> Desktop
    fails ScreenError {
  Desktop { screens: Screens(attached, title_bar), windows: Map() }
}

// Returns where a window is, or none if there is no such window.
pub fn Desktop.rect(self, id: Str) -> Rect? { @windows.get(id)?.rect }

// Returns the windows' ids, oldest first.
pub fn Desktop.ids(self) -> List<Text> { @windows.keys() }

// Takes charge of a window that's already on screen. Returns where it has to be, which is `rect`
// unless its title bar was out of reach there.
pub fn Desktop.add(edit self, id: Str, rect: Rect) -> Rect fails WindowError {
  claim fails == (old @windows).has(id)
  claim if fails { identical(self, old self) } else { @rect(id) == result }
  claim if succeeds and @screens.can_reach(rect) { result == rect }
  claim changes_only(id, old self, self)

  if @windows.has(id) { fail :duplicate_window(id) }
  reachable = @screens.within_reach(rect)
  @windows[id] = Window(Home(@screens, reachable))
  reachable
}

// Chooses a place for a new window, inside one screen's work area, where it covers the others
// least. It's only shrunk if no screen is large enough.
pub fn Desktop.open(edit self, id: Str, width: Length, height: Length) -> Rect fails WindowError {
  claim fails == (old @windows).has(id)
  claim if fails { identical(self, old self) } else { @rect(id) == result }
  claim changes_only(id, old self, self)

  if @windows.has(id) { fail :duplicate_window(id) }
  rect = search.best_spot(@screens, width, height, @windows.map((_, window) => window.rect))

  // A window that happens to open in the shape of a dock hasn't been docked.
  @windows[id] = Window(Home { ..Home(@screens, rect), dock: none })
  rect
}

// Records that the user has moved or resized a window. Returns where it has to be, as `add` does.
// Reporting the rectangle that it already has does nothing, so the echo of a Change is harmless.
pub fn Desktop.move(edit self, id: Str, rect: Rect) -> Rect fails WindowError {
  claim fails == not (old @windows).has(id)
  claim if fails { identical(self, old self) } else { @rect(id) == result }
  claim if succeeds and @screens.can_reach(rect) { result == rect }
  claim changes_only(id, old self, self)

  reachable = @screens.within_reach(rect)
  edit window = @windows.get(id) else fail :unknown_window(id)
  if reachable != window.rect { window = Window(Home(@screens, reachable)) }
  reachable
}

// Docks a window to a half or a corner of a screen, or to all of it, and returns its new rectangle.
// Unless `screen` names another, that's the screen that shows the most of the window.
pub fn Desktop.dock(edit self, id: Str, to: Dock, screen: Str? = none) -> Rect fails WindowError {
  claim fails
    == (not (old @windows).has(id) or (screen is some(name) and @screens.find(name) is none))
  claim if fails { identical(self, old self) } else { @rect(id) == result }
  claim changes_only(id, old self, self)

  edit window = @windows.get(id) else fail :unknown_window(id)
  display = if screen is some(name) {
    @screens.find(name) else fail :unknown_screen(name)
  } else {
    @screens.showing(window.rect)
  }

  rect = docks.rect_of(to, display.work_area)
  home = Home { ..Home(@screens, rect), display, dock: to }
  if rect == window.rect { window.home = home } else { window = Window(home) }
  rect
}

// Forgets a window.
pub fn Desktop.close(edit self, id: Str) fails WindowError {
  claim fails == not (old @windows).has(id)
  claim if fails { identical(self, old self) } else { @rect(id) is none }
  claim changes_only(id, old self, self)

  if not @windows.has(id) { fail :unknown_window(id) }
  @windows.retain((other, _) => other != id)
}

// Replaces the attached screens, and returns a Change for each window that has to move or be
// resized, oldest first. List the primary screen first.
//
// If these screens have been attached before, each window that hasn't been moved since goes back to
// exactly where it was. The others keep their relative places.
pub fn Desktop.set_screens(edit self, attached: [Screen]) -> List<Change> fails ScreenError {
  claim if fails { identical(self, old self) }

  next = Screens(attached, @screens.title_bar)
  leaving = @screens.set()
  arriving = next.set()
  var changes = List<Change>()
  for id, edit window in @windows {
    window.remembered[leaving] = window.rect
    rect = window.remembered.get(arriving)
      else window.home.rect_on(next, @screens.showing(window.rect).id)
    if rect != window.rect { changes.push(Change { id, from: window.rect, to: rect }) }
    window.rect = rect
  }

  @screens = next
  changes
}

// The screens, and all windows but one, are as they were.
spec fn changes_only(id: Str, before: Desktop, after: Desktop) -> Bool {
  after.screens == before.screens
    and every other: Text { other == id or after.rect(other) == before.rect(other) }
}
