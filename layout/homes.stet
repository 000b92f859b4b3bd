// Works out where a window goes on screens that it hasn't been on before.
import json { Json }
import ./docks { Dock }
import ./geometry { Area, Coordinate, Length, Rect, max_coordinate }
import ./screens { Display, ScreenSet, Screens, TitleBar }
import ./steps

// Where a window was opened, where the user last put it, or where its parent left it on another
// screen. Every rescue starts from here and not from the previous rescue, so a small screen doesn't
// shrink a window for good.
pub type Home {
  pub readonly display: Display,
  pub readonly rect: Rect,
  pub readonly dock: Dock?,
  hidden_area: i128,
}
  claim if @dock is some(dock) { docks.fills(@rect, dock, @display.work_area) }
  claim @display.may_hide(@hidden_area, @rect)

pub Home is Json

// A rectangle that fills a dock counts as docked, since that's all that a window system reports.
// Every screen is tried, because a mirror may show all of a window that's docked on another.
pub fn Home.new(screens: Screens, rect: Rect) -> Home {
  claim result.is_at(rect, screens) and result.allows(rect, screens.displays)
  claim (result.dock is not none) == fills_a_dock(rect, screens.displays)

  for display in screens.displays {
    if docks.dock_of(rect, display.work_area) is some(dock) {
      return Home { display, rect, dock, hidden_area: 0 }
    }
  }

  Home.undocked(screens, rect)
}

pub fn Home.undocked(screens: Screens, rect: Rect) -> Home {
  Home { display: screens.showing(rect), rect, dock: none, hidden_area: screens.hidden_area(rect) }
}

pub fn Home.docked(display: Display, dock: Dock) -> Home {
  Home { display, rect: docks.rect_of(dock, display.work_area), dock, hidden_area: 0 }
}

pub fn Home.is_attached(self, screens: Screens) -> Bool { screens.find(@display.id) is not none }

// Returns where a child at `rect` belongs once it stops going with its parent. If it has followed
// that parent to another screen it stays there, unless it's waiting for its own to return.
pub fn Home.left_behind_at(self, rect: Rect, screens: Screens) -> Home {
  if not @is_attached(screens) or screens.showing(rect).id == @display.id { return self }
  Home.undocked(screens, rect)
}

// Only a window whose own screen has gone steps off another's corner, and a docked one mustn't
// leave its dock.
pub fn Home.may_step(self, screens: Screens) -> Bool { @dock is none and not @is_attached(screens) }

// Returns the window's rectangle on its own screen if that's attached, or else on the screen that
// it was last on, or else on the primary one.
pub fn Home.rect_on(self, screens: Screens, last_screen: Str) -> Rect {
  claim screens.can_reach(result) and @allows(result, screens.displays)
  claim @keeps_its_place(result, screens, last_screen)

  display = screens.find(@display.id) else screens.find(last_screen) else screens.displays[0]
  if @dock is some(dock) {
    from = @display.work_area
    to = display.work_area
    if from.width != to.width or from.height != to.height { return docks.rect_of(dock, to) }

    // The window's own rectangle may round a half the other way, so it keeps its size.
    return Rect { ..@rect, x: @rect.x - from.x + to.x, y: @rect.y - from.y + to.y }
  }

  if @carried_to(display) is some(rect)
      and screens.can_reach(rect)
      and screens.hidden_area(rect) <= @hidden_area {
    return rect
  }

  rescaled(@rect, @display.work_area, display.work_area)
}

// On a screen of the same size, a window can keep its distance from the screen's corner.
fn Home.carried_to(self, display: Display) -> Rect? {
  from = @display.bounds
  to = display.bounds
  if from.width != to.width or from.height != to.height { return none }
  Rect {
    ..@rect,
    x: try Coordinate.of(@rect.x - from.x + to.x),
    y: try Coordinate.of(@rect.y - from.y + to.y),
  }
}

// Keeps the window's size as far as it fits, and divides the free space around it in the same
// proportions. So a centered window stays centered, and one at an edge stays at that edge.
fn rescaled(rect: Rect, from: Area, to: Area) -> Rect {
  claim to.contains(result)
  claim result.width == min(rect.width, to.width) and result.height == min(rect.height, to.height)
  claim if from == to and from.contains(rect) { result == rect }
  claim is_in_proportion(rect, from, result, to)

  width = min(rect.width, to.width)
  height = min(rect.height, to.height)
  Rect {
    x: to.x + rescaled_margin(rect.x - from.x, from.width - rect.width, to.width - width),
    y: to.y + rescaled_margin(rect.y - from.y, from.height - rect.height, to.height - height),
    width,
    height,
  }
}

// Returns the share of `new_space` that `margin` was of `old_space`. A window that hung over an
// edge ends up against it, and one that had no space to either side is centered.
fn rescaled_margin(margin: Int, old_space: Int, new_space: Int) -> Int {
  require old_space < max_coordinate and 0 <= new_space < max_coordinate

  claim 0 <= result <= new_space
  claim if new_space == old_space and 0 <= margin <= old_space { result == margin }
  claim is_same_share(margin, old_space, result, new_space)

  if old_space <= 0 { return new_space / 2 }
  (margin.clamp(0, old_space) * new_space + old_space / 2) / old_space
}

// A docked window may only be where it fills its dock on one of the displays.
pub spec fn Home.allows(self, rect: Rect, displays: [Display]) -> Bool {
  if @dock is some(dock) {
    any display in displays { docks.fills(rect, dock, display.work_area) }
  }
}

// A window may be put at `rect` on this set of screens.
pub spec fn suits(home: Home, rect: Rect, set: ScreenSet, title_bar: TitleBar) -> Bool {
  opaque
  screens.is_reachable_on(title_bar, rect, set) and home.allows(rect, set)
}

// A set of screens is sorted, but suits the same rectangles as it does in the caller's order.
pub proof fn suits_in_any_order(home: Home, rect: Rect, attached: Screens) {
  claim suits(home, rect, attached.set(), attached.title_bar)
    == (attached.can_reach(rect) and home.allows(rect, attached.displays))
}

pub spec fn fills_a_dock(rect: Rect, displays: [Display]) -> Bool {
  any display in displays {
    any dock: Dock { docks.fills(rect, dock, display.work_area) }
  }
}

// A window keeps its relative place. If its own screen has gone and it isn't docked, it then steps
// off the corners of the older windows. No other window steps.
pub spec fn Home.is_rescued_to(
  self,
  rect: Rect,
  screens: Screens,
  last_screen: Str,
  older: [Rect],
) -> Bool {
  if @dock is not none or screens.displays.any(display => display.id == @display.id) {
    return @keeps_its_place(rect, screens, last_screen)
  }

  any start: Rect {
    @keeps_its_place(start, screens, last_screen) and steps.is_stepped(start, rect, older, screens)
  }
}

// What it means to keep a relative place. None of these definitions calls the code above.
pub spec fn Home.keeps_its_place(self, rect: Rect, screens: Screens, last_screen: Str) -> Bool {
  opaque
  any display in screens.displays {
    is_first_choice(display, screens, @display.id, last_screen)
      and if @dock is some(dock) {
        docks.fills(rect, dock, display.work_area)
      } else {
        @floats_at(rect, display, screens)
      }
  }
}

spec fn is_first_choice(display: Display, screens: Screens, own: Str, last: Str) -> Bool {
  if screens.displays.any(other => other.id == own) { return display.id == own }
  if screens.displays.any(other => other.id == last) { return display.id == last }
  display == screens.displays[0]
}

// The window keeps its distance from the corner where it can, and its proportions otherwise.
spec fn Home.floats_at(self, rect: Rect, display: Display, screens: Screens) -> Bool {
  x = display.bounds.x + (@rect.x - @display.bounds.x)
  y = display.bounds.y + (@rect.y - @display.bounds.y)
  if display.bounds.width == @display.bounds.width
      and display.bounds.height == @display.bounds.height
      and -max_coordinate - 1 <= x <= max_coordinate
      and -max_coordinate - 1 <= y <= max_coordinate {
    carried = Rect { ..@rect, x, y }
    if screens.can_reach(carried) and screens.hidden_area(carried) <= @hidden_area {
      return rect == carried
    }
  }

  is_in_proportion(@rect, @display.work_area, rect, display.work_area)
}

spec fn is_in_proportion(before: Rect, from: Rect, after: Rect, to: Rect) -> Bool {
  to.contains(after)
    and after.width == min(before.width, to.width)
    and after.height == min(before.height, to.height)
    and is_same_share(
      before.x - from.x,
      from.width - before.width,
      after.x - to.x,
      to.width - after.width,
    )
    and is_same_share(
      before.y - from.y,
      from.height - before.height,
      after.y - to.y,
      to.height - after.height,
    )
}

// The new margin is within half a unit of the same share of the free space.
spec fn is_same_share(margin: Int, space: Int, new_margin: Int, new_space: Int) -> Bool {
  opaque
  if space <= 0 { return (2 * new_margin - new_space).abs() <= 1 }
  if margin <= 0 { return new_margin == 0 }
  if margin >= space { return new_margin == new_space }
  2 * (new_margin * space - margin * new_space).abs() <= space
}

// The home is at `rect` on these screens, which is what a later rescue starts from.
pub spec fn Home.is_at(self, rect: Rect, screens: Screens) -> Bool {
  @rect == rect
    and screens.displays.has(@display)
    and if @dock is none {
      @display == screens.showing(rect) and @hidden_area == screens.hidden_area(rect)
    }
}
