// The screens that are attached, and what it takes for a title bar to be reachable on them.
part screens_proofs

import ./geometry { Area, Length, Rect, max_coordinate, shared_length }

pub type Thickness = Int where 0 <= it <= max_coordinate

// What panels, docks and menu bars take from each edge of a screen.
pub data Edges {
  left: Thickness = 0,
  top: Thickness = 0,
  right: Thickness = 0,
  bottom: Thickness = 0,
}

// The id has to be the same each time that the screen is attached, as a serial number or a
// connector's name is.
pub data Screen { id: Text, bounds: Rect, reserved: Edges = Edges {} }

// A title bar is the top of a window's rectangle. It's reachable if all of its height, and `grip`
// of its width, are inside one screen's work area. A window that's smaller than that counts whole.
pub data TitleBar { height: Length = 32, grip: Length = 100 }

pub type ScreenError = no_usable_screen | duplicate_screen(Text) | screen_out_of_range(Text)

pub ScreenError is Shown {
  fn text(self) -> Text {
    match self {
      :no_usable_screen => "no screen has room for a title bar"
      :duplicate_screen(id) => "two screens have the id {id}"
      :screen_out_of_range(id) => "screen {id} ends beyond the range of 32-bit coordinates"
    }
  }
}

// A screen that can hold windows. Its work area is what the reserved edges leave.
pub data Display { id: Text, bounds: Rect, work_area: Area }

// The displays are in the caller's order, so the primary one is first.
pub type Screens { pub readonly displays: List<Display>, pub readonly title_bar: TitleBar }
  claim @displays.size > 0
  claim every display in @displays { @title_bar.fits_in(display.work_area) }

// Leaves out a screen that has no room for a title bar, such as a dummy of one pixel. Refusing it
// would keep windows from being rescued onto the others.
pub fn Screens.new(screens: [Screen], title_bar: TitleBar) -> Screens fails ScreenError {
  claim succeeds == are_acceptable(screens, title_bar)
  claim if succeeds {
    result.title_bar == title_bar and result.displays == displays_of(screens, title_bar)
  }

  for index, screen in screens {
    if screens[..index].any(other => other.id == screen.id) { fail :duplicate_screen(screen.id) }
    if Area.of(screen.bounds) is none { fail :screen_out_of_range(screen.id) }
  }

  displays = displays_of(screens, title_bar)
  if displays.is_empty() { fail :no_usable_screen }
  Screens { displays, title_bar }
}

pub fn displays_of(screens: [Screen], title_bar: TitleBar) -> List<Display> {
  claim every display in result { screens.any(screen => is_display_of(screen, display)) }
  claim every screen in screens {
    if has_room(screen, title_bar) { result.any(display => is_display_of(screen, display)) }
  }

  screens.filter_map(screen => {
    work_area = try without_edges(try Area.of(screen.bounds), screen.reserved)
    if title_bar.fits_in(work_area) {
      Display { id: screen.id, bounds: screen.bounds, work_area }
    } else {
      none
    }
  })
}

fn without_edges(bounds: Area, edges: Edges) -> Area? {
  width = try Length.of(bounds.width - edges.left - edges.right)
  height = try Length.of(bounds.height - edges.top - edges.bottom)
  Rect { x: bounds.x + edges.left, y: bounds.y + edges.top, width, height }
}

internal fn TitleBar.fits_in(self, area: Rect) -> Bool {
  @grip <= area.width and @height <= area.height
}

internal fn TitleBar.is_reachable(self, window: Rect, area: Rect) -> Bool {
  claim if area.contains(window) { result }
  claim if result { area.overlap(window) > 0 }
  claim result == any x: Int { can_grab_at(x, self, window, area) }

  prove can_grab_at(max(window.x, area.x), self, window, area)
    or every x: Int { not can_grab_at(x, self, window, area) }

  shared_length(window.x, window.width, area.x, area.width) >= min(@grip, window.width)
    and area.y <= window.y
    and window.y + min(@height, window.height) <= area.bottom()
}

pub fn Screens.can_reach(self, window: Rect) -> Bool {
  claim result == is_reachable_on(@title_bar, window, @displays)

  @displays.any(display => @title_bar.is_reachable(window, display.work_area))
}

// Identifies a set of screens, in whatever order they were listed. Positions, sizes and reserved
// edges are part of it, since rectangles that suited other ones could be out of reach.
pub type ScreenSet = List<Display>

pub fn Screens.set(self) -> ScreenSet {
  claim is_permutation(result, @displays)
  claim every window: Rect {
    is_reachable_on(@title_bar, window, result) == @can_reach(window)
  }

  set_of(@displays)
}

pub fn set_of(displays: [Display]) -> ScreenSet { displays.sorted_by(display => display.id[..]) }

pub fn Screens.find(self, id: Str) -> read Display? {
  claim if result is some(display) {
    display.id == id and @displays.has(display)
  } else {
    every display in @displays { display.id != id }
  }

  @displays.first_where(display => display.id == id)
}

// Returns the display that a window is on, which is the first of those that show the most of it.
pub fn Screens.showing(self, window: Rect) -> read Display {
  claim any index in 0..@displays.size {
    @displays[index] == result and shows_most(@displays, index, window)
  }

  @displays.max_by(display => display.work_area.overlap(window))
    else panic("there is always a display")
}

// Returns how much of a window is outside every work area. Mirrored screens overlap, so this can't
// be worked out by adding up what each screen shows.
pub fn Screens.hidden_area(self, window: Rect) -> i128 {
  claim every display in @displays { display.may_hide(result, window) }

  if @displays.any(display => display.work_area.contains(window)) { return 0 }
  var hidden: List<Rect> = [window]
  for display in @displays {
    hidden = hidden.flat_map(part => part.outside(display.work_area))
  }

  hidden.sum(part => i128(part.width * part.height))
}

// What one display tells of a window's hidden area, when the others aren't known, as in a save.
pub spec fn Display.may_hide(self, hidden_area: i128, window: Rect) -> Bool {
  if @work_area.contains(window) { hidden_area == 0 } else { hidden_area >= 0 }
}

// Moves a window the shortest way that makes its title bar reachable.
pub fn Screens.within_reach(self, window: Rect) -> Rect {
  claim @can_reach(result)
  claim result.width == window.width and result.height == window.height
  claim if @can_reach(window) { result == window }
  claim @is_nearest_in_reach(result, window)

  choices = @displays.map(display => @title_bar.pulled_into(window, display.work_area))
  choices.min_by(choice => (choice.x - window.x).abs() + (choice.y - window.y).abs())
    else panic("there is always a display")
}

fn TitleBar.pulled_into(self, window: Rect, area: Area) -> Rect {
  require @fits_in(area)

  claim @is_reachable(result, area)
  claim if @is_reachable(window, area) { result == window }
  claim every other: Rect {
    if other.width == window.width
        and other.height == window.height
        and @is_reachable(other, area) {
      distance(result, window) <= distance(other, window)
    }
  }

  grip = min(@grip, window.width)
  Rect {
    ..window,
    x: window.x.clamp(area.x + grip - window.width, area.right() - grip),
    y: window.y.clamp(area.y, area.bottom() - min(@height, window.height)),
  }
}

// The piece of the title bar that starts at x is within the window's width, and inside the area.
spec fn can_grab_at(x: Int, title_bar: TitleBar, window: Rect, area: Rect) -> Bool {
  right = x + min(title_bar.grip, window.width)
  bottom = window.y + min(title_bar.height, window.height)
  window.x <= x
    and right <= window.right()
    and area.x <= x
    and right <= area.right()
    and area.y <= window.y
    and bottom <= area.bottom()
}

pub spec fn is_reachable_on(title_bar: TitleBar, window: Rect, displays: [Display]) -> Bool {
  any display in displays { title_bar.is_reachable(window, display.work_area) }
}

// `chosen` has the size that was asked for, and no reachable rectangle of that size is nearer.
pub spec fn Screens.is_nearest_in_reach(self, chosen: Rect, asked: Rect) -> Bool {
  chosen.width == asked.width and chosen.height == asked.height and every other: Rect {
    if other.width == asked.width and other.height == asked.height and @can_reach(other) {
      distance(chosen, asked) <= distance(other, asked)
    }
  }
}

spec fn distance(a: Rect, b: Rect) -> Int { (a.x - b.x).abs() + (a.y - b.y).abs() }

// No display shows more of the window than this one does, and each earlier one shows less.
spec fn shows_most(displays: [Display], index: Int, window: Rect) -> Bool {
  0 <= index < displays.size and every other, display in displays {
    most = displays[index].work_area.overlap(window)
    shown = display.work_area.overlap(window)
    if other < index { shown < most } else { shown <= most }
  }
}

pub spec fn are_acceptable(screens: [Screen], title_bar: TitleBar) -> Bool {
  displays_of(screens, title_bar).size > 0 and every index, screen in screens {
    Area.of(screen.bounds) is not none and every other in screens[..index] { other.id != screen.id }
  }
}

spec fn is_display_of(screen: Screen, display: Display) -> Bool {
  display.id == screen.id
    and display.bounds == screen.bounds
    and display.work_area.x == screen.bounds.x + screen.reserved.left
    and display.work_area.y == screen.bounds.y + screen.reserved.top
    and display.work_area.right() == screen.bounds.right() - screen.reserved.right
    and display.work_area.bottom() == screen.bounds.bottom() - screen.reserved.bottom
}

spec fn has_room(screen: Screen, title_bar: TitleBar) -> Bool {
  Area.of(screen.bounds) is not none
    and screen.reserved.left + title_bar.grip + screen.reserved.right <= screen.bounds.width
    and screen.reserved.top + title_bar.height + screen.reserved.bottom <= screen.bounds.height
}
