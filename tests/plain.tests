// A plain version of the whole package, which follows README.md and NOTES.md, and tries every
// position. Random sessions have to get exactly its answers, so this pins the ties and the rounding
// too.
import random
import windowplace { Change, Desktop, Dock, Edges, Rect, Screen, TitleBar }
import ./cells { has_cell, is_docked, shared_cells, work_area }
import ./fixtures { any_screens, rect }

const title_bar = TitleBar { height: 2, grip: 3 }

// Several have the same size, or just the same width or height, and the last two mirror the first.
const catalog: List<Screen> = [
  Screen { id: "a", bounds: rect(0, 0, 10, 8), reserved: Edges { top: 1 } },
  Screen { id: "a", bounds: rect(0, 0, 10, 8), reserved: Edges { left: 2, bottom: 2 } },
  Screen { id: "b", bounds: rect(10, -3, 15, 11), reserved: Edges { right: 2 } },
  Screen { id: "b", bounds: rect(-3, -11, 15, 11), reserved: Edges { right: 2 } },
  Screen { id: "c", bounds: rect(-10, 1, 10, 8) },
  Screen { id: "c", bounds: rect(-10, 1, 10, 5) },
  Screen { id: "d", bounds: rect(0, 8, 7, 8) },
  Screen { id: "twin", bounds: rect(0, 0, 10, 8), reserved: Edges { top: 1 } },
  Screen { id: "small", bounds: rect(0, 1, 5, 4) },
]

// Where the user last put a window, or where its parent left it on another screen.
data Origin { rect: Rect, screen: Screen, dock: Dock?, hidden: Int }

// `pair` has a child and its parent as they were when the user last put either, if they overlapped.
// `sent_to` has each rectangle that the program had to give it since it was opened or moved, and
// the first `echoed` are no longer awaited.
data Window {
  rect: Rect,
  origin: Origin,
  parent: Text?,
  pair: (Origin, Origin)? = none,
  places: Map<List<Screen>, Rect> = Map(),
  sent_to: List<Rect> = [],
  echoed: Int = 0,
}

// `away` has each window as it was when it was put away, and the screens that were attached then.
data Plain {
  screens: List<Screen>,
  windows: Map<Text, Window> = Map(),
  away: Map<Text, (Window, List<Screen>)> = Map(),
}

// Lists the positions of a size in an area, in reading order.
fn spots_in(area: Rect, width: Int, height: Int) -> List<Rect> {
  var spots = List<Rect>()
  for y in area.y..=area.y + area.height - height {
    for x in area.x..=area.x + area.width - width { spots.push(rect(x, y, width, height)) }
  }

  spots
}

fn shrunk_spots_in(area: Rect, size: Rect) -> List<Rect> {
  spots_in(area, min(size.width, area.width), min(size.height, area.height))
}

fn Plain.showing(self, window: Rect) -> Screen {
  @screens.max_by(screen => shared_cells(window, work_area(screen))) else panic("no screens")
}

fn Plain.find(self, id: Str) -> Screen? { @screens.first_where(screen => screen.id == id) }

fn Plain.hidden(self, window: Rect) -> Int {
  areas = @screens.map(work_area)
  spots_in(window, 1, 1).count(cell => not areas.any(area => has_cell(area, cell.x, cell.y)))
}

// Tries every place for the grip on each screen, with the nearest part of the title bar in it.
fn Plain.within_reach(self, window: Rect) -> Rect {
  grip = min(title_bar.grip, window.width)
  @screens
      .flat_map(screen => spots_in(work_area(screen), grip, min(title_bar.height, window.height)))
      .map(spot => Rect {
        ..window,
        x: window.x.clamp(spot.x + grip - window.width, spot.x),
        y: spot.y,
      })
      .min_by(moved => (moved.x - window.x).abs() + (moved.y - window.y).abs())
    else panic("no screens")
}

fn Plain.suits(self, window: Rect, hidden: Int) -> Bool {
  @within_reach(window) == window and @hidden(window) <= hidden
}

fn Plain.floating(self, window: Rect) -> Origin {
  Origin { rect: window, screen: @showing(window), dock: none, hidden: @hidden(window) }
}

fn Plain.reported(self, asked: Rect) -> Origin {
  window = @within_reach(asked)
  for screen in @screens {
    if Dock.all.first_where(dock => is_docked(window, dock, work_area(screen))) is some(dock) {
      return Origin { rect: window, screen, dock, hidden: 0 }
    }
  }

  @floating(window)
}

// The child's parent was closed, or was moved or docked off it.
fn Plain.leave_behind(edit self, id: Str) {
  child = @windows[id]
  went_with_parent = child.pair is not none and child.origin.dock is none
  if went_with_parent
      and @find(child.origin.screen.id) is some(own)
      and own != @showing(child.rect) {
    @windows[id].origin = @floating(child.rect)
  }

  @windows[id].pair = none
}

fn Plain.put(edit self, id: Str, origin: Origin, parent: Str?) {
  @away.retain((other, _) => other != id)
  @windows[id] = Window { rect: origin.rect, origin, parent }
  for other in @windows.keys() {
    if other == id or @windows[other].parent == id { @pair_up(other) }
  }
}

// The window, or its parent if it has one, was just put where it is.
fn Plain.pair_up(edit self, id: Str) {
  child = @windows[id]
  name = child.parent else return
  if child.pair is none and @find(child.origin.screen.id) is none { return }
  parent_rect = @windows[name].rect
  if shared_cells(child.rect, parent_rect) > 0 {
    @windows[id].pair = (@floating(child.rect), @floating(parent_rect))
  } else {
    @leave_behind(id)
  }
}

// Returns the spot on the parent's screen whose center is nearest to a point that's given doubled.
fn Plain.over(self, parent: Rect, size: Rect, across: Int, down: Int) -> Rect {
  shrunk_spots_in(work_area(@showing(parent)), size).min_by(spot => {
    (2 * (spot.x - parent.x) + spot.width - across).abs()
      + (2 * (spot.y - parent.y) + spot.height - down).abs()
  }) else panic("a shrunk window fits")
}

fn Plain.open(edit self, id: Str, size: Rect, parent: Str?) -> Rect {
  window = if parent is some(name) {
    parent_rect = @windows[name].rect
    @over(parent_rect, size, parent_rect.width, parent_rect.height)
  } else {
    others = @windows.map((_, other) => other.rect)
    @screens
        .flat_map(screen => shrunk_spots_in(work_area(screen), size))
        .min_by(spot => (-spot.width * spot.height, others.sum(other => shared_cells(spot, other))))
      else panic("no screens")
  }

  @put(id, @floating(window), parent)
  @windows[id].sent_to.push(window)
  window
}

fn Plain.add(edit self, id: Str, asked: Rect, parent: Str?) -> Rect {
  origin = @reported(asked)
  @put(id, origin, parent)
  if origin.rect != asked { @windows[id].sent_to.push(origin.rect) }
  origin.rect
}

fn Plain.move(edit self, id: Str, asked: Rect) -> Rect {
  window = @windows[id]
  origin = @reported(asked)
  if origin.rect != window.rect { @put(id, origin, window.parent) }
  if origin.rect != asked { @windows[id].sent_to.push(origin.rect) }
  origin.rect
}

fn Plain.report(edit self, id: Str, reported: Rect) -> Rect {
  window = @windows[id]
  for index, to in window.sent_to {
    if to == reported and index >= window.echoed and index >= window.sent_to.size - 16 {
      @windows[id].echoed = index + 1
      return window.rect
    }
  }

  @move(id, reported)
}

// The second half gets the extra unit.
fn dock_rect(dock: Dock, area: Rect) -> Rect {
  x = if dock.name.contains("right") { area.width / 2 } else { 0 }
  y = if dock.name.contains("bottom") { area.height / 2 } else { 0 }
  right = if dock.name.contains("left") { area.width / 2 } else { area.width }
  bottom = if dock.name.contains("top") { area.height / 2 } else { area.height }
  rect(area.x + x, area.y + y, right - x, bottom - y)
}

fn Plain.dock(edit self, id: Str, dock: Dock, named: Screen?) -> Rect {
  window = @windows[id]
  screen = named else @showing(window.rect)
  docked = dock_rect(dock, work_area(screen))
  own = @find(window.origin.screen.id)
  is_handed_over = named is not none and own is not none and own != named
  if docked == window.rect and window.origin.dock == dock and not is_handed_over { return docked }
  @put(id, Origin { rect: docked, screen, dock, hidden: 0 }, window.parent)
  @windows[id] = Window { ..@windows[id], sent_to: window.sent_to, echoed: window.echoed }
  if docked != window.rect { @windows[id].sent_to.push(docked) }
  docked
}

fn Plain.close(edit self, id: Str) {
  @away.retain((other, _) => other != id)
  @windows.retain((other, _) => other != id)
  for other in @windows.keys() {
    if @windows[other].parent == id {
      @leave_behind(other)
      @windows[other].parent = none
    }
  }
}

// Returns the margin whose share of the new space is nearest, and the larger one in a tie.
fn same_share(margin: Int, space: Int, new_space: Int) -> Int {
  if space <= 0 { return new_space / 2 }
  List
      .filled_by(new_space + 1, step => new_space - step)
      .min_by(new => (new * space - margin.clamp(0, space) * new_space).abs())
    else panic("there is always a margin of 0")
}

fn carried_to(screen: Screen, window: Rect, from: Screen) -> Rect {
  Rect {
    ..window,
    x: window.x - from.bounds.x + screen.bounds.x,
    y: window.y - from.bounds.y + screen.bounds.y,
  }
}

// Lists each place that a window passes through until its corner is on no other's, and takes the
// last that's in reach.
fn Plain.stepped(self, start: Rect) -> Rect {
  var path: List<Rect> = [start], last = start
  while @windows.any((_, older) => (older.rect.x, older.rect.y) == (last.x, last.y)) {
    last = Rect { ..last, x: last.x + title_bar.height, y: last.y + title_bar.height }
    path.push(last)
  }

  path.last_where(place => @within_reach(place) == place) else panic("it starts in reach")
}

// `next` has the new screens, and the older windows.
fn Plain.rescued(self, window: Window, next: Plain) -> Rect {
  Origin { rect: put, screen: own, dock, hidden } = window.origin
  if window.parent is some(name) and dock is none and window.pair is some((child, parent)) {
    before = parent.rect
    after = next.windows[name].rect
    across = (2 * (child.rect.x - before.x) + child.rect.width) * after.width / before.width
    down = (2 * (child.rect.y - before.y) + child.rect.height) * after.height / before.height
    moved = next.over(after, put, across, down)
    is_larger = moved.width * moved.height > child.rect.width * child.rect.height
    if not is_larger or moved.width < child.rect.width or moved.height < child.rect.height {
      if after == before and next.suits(child.rect, child.hidden) { return child.rect }
      if next.find(parent.screen.id) is some(screen)
          and after == carried_to(screen, before, parent.screen) {
        shifted = carried_to(screen, child.rect, parent.screen)
        if next.suits(shifted, child.hidden) { return shifted }
      }
    }

    return moved
  }

  screen = next.find(own.id) else next.find(@showing(window.rect).id) else next.screens[0]
  from = work_area(own)
  to = work_area(screen)
  if dock is some(part) {
    if (from.width, from.height) != (to.width, to.height) { return dock_rect(part, to) }
    return rect(to.x + put.x - from.x, to.y + put.y - from.y, put.width, put.height)
  }

  carried = carried_to(screen, put, own)
  is_same_size =
    (own.bounds.width, own.bounds.height) == (screen.bounds.width, screen.bounds.height)
  width = min(put.width, to.width)
  height = min(put.height, to.height)
  x = to.x + same_share(put.x - from.x, from.width - put.width, to.width - width)
  y = to.y + same_share(put.y - from.y, from.height - put.height, to.height - height)
  start = if is_same_size and next.suits(carried, hidden) {
    carried
  } else {
    rect(x, y, width, height)
  }

  if next.find(own.id) is none { next.stepped(start) } else { start }
}

fn Plain.set_screens(edit self, screens: [Screen]) -> List<Change> {
  var next = Plain { screens, away: @away }, changes = List<Change>()
  for id, window in @windows {
    var places = window.places, sent_to = window.sent_to
    places[@screens.sorted_by(screen => screen.id[..])] = window.rect
    to = places.get(screens.sorted_by(screen => screen.id[..])) else @rescued(window, next)
    if to != window.rect {
      changes.push(Change { id, from: window.rect, to })
      sent_to.push(to)
    }

    next.windows[id] = Window { ..window, rect: to, places, sent_to }
  }

  self = next
  changes
}

fn Plain.put_away(edit self, id: Str) {
  window = @windows[id]
  @close(id)
  @away[id] = (window, @screens)
}

fn Plain.reopen(edit self, id: Str, size: Rect, parent: Str?) -> Rect {
  if not @away.has(id) { return @open(id, size, parent) }
  (before, screens) = copy @away[id]
  var places = before.places
  places[screens.sorted_by(screen => screen.id[..])] = before.rect
  is_same_parent = before.parent == parent
  to = places.get(@screens.sorted_by(screen => screen.id[..])) else Plain { screens }.rescued(
    if is_same_parent { before } else { Window { ..before, parent: none } },
    self,
  )

  @away.retain((other, _) => other != id)
  @windows[id] = Window { ..before, rect: to, parent, places, sent_to: [to], echoed: 0 }
  if not is_same_parent { @leave_behind(id) }
  was_going = is_same_parent and before.pair is not none and before.origin.dock is none
  if parent is some(name) and (was_going or (@is_at_origin(id) and @is_at_origin(name))) {
    @pair_up(id)
  }

  to
}

fn Plain.is_at_origin(self, id: Str) -> Bool {
  window = @windows[id]
  window.rect == window.origin.rect and @find(window.origin.screen.id) is not none
}

// The program quits, and starts again on these screens.
fn Plain.restarted(self, screens: [Screen]) -> Plain {
  var next = Plain { screens, away: @away }
  for id, window in @windows { next.away[id] = (window, @screens) }
  next
}

// Most are on or near the screen, and some are a dock's rectangle, perhaps one unit wider.
fn any_rect(screen: Screen, edit rng: random.Rng) -> Rect {
  area = work_area(screen)
  if rng.below(4) == 0 {
    docked = dock_rect(Dock.all[rng.below(Dock.all.size)], area)
    return Rect { ..docked, width: docked.width + rng.below(2) }
  }

  rect(
    area.x - 5 + rng.below(area.width + 8),
    area.y - 2 + rng.below(area.height + 4),
    1 + rng.below(14),
    1 + rng.below(10),
  )
}

fn take_step(edit desktop: Desktop, edit plain: Plain, sets: [List<Screen>], edit rng: random.Rng) {
  id = "window {rng.below(5)}"
  screen = plain.screens[rng.below(plain.screens.size)]
  asked = any_rect(screen, edit rng)
  ids = plain.windows.keys()
  parent = ids.get(rng.below(5))
  dock = Dock.all[rng.below(Dock.all.size)]
  match (plain.windows.has(id), rng.below(19)) {
    (_, 0..=3) => {
      var screens = if rng.below(2) == 0 {
        any_screens(catalog, edit rng)
      } else {
        sets[rng.below(sets.size)]
      }

      rng.shuffle(edit screens)
      if rng.below(8) == 0 {
        desktop = Desktop.load(desktop.save(), screens)
        plain = plain.restarted(screens)
      } else {
        expect desktop.set_screens(screens) == plain.set_screens(screens)
      }
    }
    // A window that's away mostly comes back, and often to the parent that it had.
    (false, 4..=18) if plain.away.has(id) and rng.below(4) > 0 => {
      former = plain.away[id].0.parent
      given = if rng.below(2) == 0 { ids.first_where(other => other == former) } else { parent }
      expect desktop.reopen(id, asked.width, asked.height, given) == plain.reopen(id, asked, given)
    }
    (false, 4..=8) => expect desktop.add(id, asked, parent) == plain.add(id, asked, parent)
    (false, 9..=10) if plain.away.has(id) => {
      desktop.close(id)
      plain.close(id)
    }
    (false, 9..=10) => expect desktop.reopen(id, asked.width, asked.height, parent)
      == plain.reopen(id, asked, parent)
    (false, _) =>
      expect desktop.open(id, asked.width, asked.height, parent) == plain.open(id, asked, parent)
    (true, 4..=7) => expect desktop.move(id, asked) == plain.move(id, asked)
    (true, 8) => expect desktop.dock(id, dock) == plain.dock(id, dock, none)
    (true, 9) => expect desktop.dock(id, dock, screen.id) == plain.dock(id, dock, screen)
    (true, 12..=14) => {
      sent_to = plain.windows[id].sent_to
      reported = sent_to.get(rng.below(sent_to.size + 1)) else asked
      expect desktop.report(id, reported) == plain.report(id, reported)
    }
    (true, 15..=18) => {
      desktop.put_away(id)
      plain.put_away(id)
    }
    (true, _) => {
      desktop.close(id)
      plain.close(id)
    }
  }
}

fn compare_session(seed: u64) {
  var rng = random.new(seed)
  sets = List.filled_by(3, _ => any_screens(catalog, edit rng))
  var desktop = Desktop(sets[0], title_bar), plain = Plain { screens: sets[0] }
  for _ in 0..120 {
    take_step(edit desktop, edit plain, sets, edit rng)
    expect desktop.ids() == plain.windows.keys() and desktop.away_ids() == plain.away.keys()
    for id, window in plain.windows {
      expect desktop.rect(id) == window.rect and desktop.docked_to(id) == window.origin.dock
    }
  }
}

test "every answer is the plain version's" (seed: u64) { compare_session(seed) }
