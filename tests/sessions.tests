// Runs random sessions, and checks the rules in README.md and NOTES.md after every step. The checks
// are written from those words, and use none of the package's geometry.
import random
import windowplace { Desktop, Dock, Edges, Rect, Screen, TitleBar }
import ./cells { is_docked, shared_cells, work_area }
import ./fixtures { any_screens, rect }

// The screens are tiny, so that a check can try every position.
const title_bar = TitleBar { height: 2, grip: 3 }

// Some of these are one screen in different states, and the last mirrors part of the first.
const catalog: List<Screen> = [
  Screen { id: "a", bounds: rect(0, 0, 12, 9), reserved: Edges { top: 1 } },
  Screen { id: "a", bounds: rect(0, 0, 12, 9), reserved: Edges { left: 2, bottom: 2 } },
  Screen { id: "b", bounds: rect(12, -3, 17, 13), reserved: Edges { right: 2 } },
  Screen { id: "b", bounds: rect(-3, -13, 17, 13), reserved: Edges { right: 2 } },
  Screen { id: "c", bounds: rect(-7, 2, 7, 5) },
  Screen { id: "d", bounds: rect(0, 0, 8, 6) },
]

// What a user would have seen. `arrangements` has the windows that haven't been moved since each
// set of screens was attached, and `docked` those that were docked and not moved since. `echoes`
// has what the window system has yet to say of each window, oldest first.
data Model {
  screens: List<Screen>,
  rects: Map<Text, Rect> = Map(),
  docked: Map<Text, Dock> = Map(),
  parents: Map<Text, Text> = Map(),
  arrangements: Map<List<Screen>, Map<Text, Rect>> = Map(),
  echoes: Map<Text, List<Rect>> = Map(),
}

fn Model.is_on_a_screen(self, part: Rect) -> Bool {
  @screens.any(screen => shared_cells(part, work_area(screen)) == part.width * part.height)
}

fn Model.can_grab(self, window: Rect) -> Bool {
  grip = min(title_bar.grip, window.width)
  for x in window.x..=window.x + window.width - grip {
    if @is_on_a_screen(rect(x, window.y, grip, min(title_bar.height, window.height))) {
      return true
    }
  }

  false
}

fn Model.covered(self, window: Rect) -> Int {
  @rects.values().sum(other => shared_cells(window, other))
}

// Returns none if no screen is large enough.
fn Model.least_covered(self, width: Int, height: Int) -> Int? {
  var totals = List<Int>()
  for area in @screens.map(work_area) {
    for y in area.y..=area.y + area.height - height {
      for x in area.x..=area.x + area.width - width {
        totals.push(@covered(rect(x, y, width, height)))
      }
    }
  }

  totals.min()
}

// The user left the window at `asked`, unless it's new, and the package answered with `window`.
fn Model.put(edit self, id: Str, asked: Rect?, window: Rect) {
  if @rects.get(id) != window { @forget(id) }
  @apply(id, asked, window)
}

// The program applies a rectangle, and the window system will echo it if that moves the window.
fn Model.apply(edit self, id: Str, from: Rect?, to: Rect) {
  if to != from { @echoes.get_or_insert(id, []).push(to) }
  @rects[id] = to
}

fn Model.forget(edit self, id: Str) {
  @rects.swap_remove(id)
  @echoes.swap_remove(id)
  @forget_places(id)
}

fn Model.forget_places(edit self, id: Str) {
  @docked.swap_remove(id)
  for _, edit arrangement in @arrangements { arrangement.swap_remove(id) }
}

// The same few sets of screens come up again and again, as they do for a laptop.
data Session { desktop: Desktop, model: Model, sets: List<List<Screen>>, rng: random.Rng }

fn Session.new(seed: u64, set_count: Int = 5) -> Session {
  var rng = random.new(seed)
  sets = List.filled_by(set_count, _ => any_screens(catalog, edit rng))
  Session { desktop: Desktop(sets[0], title_bar), model: Model { screens: sets[0] }, sets, rng }
}

fn Session.usual_screens(edit self) -> List<Screen> { @sets[@rng.below(@sets.size)] }

fn Session.change_screens(edit self, screens: [Screen]) {
  changes = @desktop.set_screens(screens)
  @model.arrangements[@model.screens.sorted_by(screen => screen.id[..])] = @model.rects
  @model.screens = screens
  for change in changes {
    expect @model.rects.get(change.id) == change.from and change.from != change.to
    @model.apply(change.id, change.from, change.to)
  }

  if @model.arrangements.get(screens.sorted_by(screen => screen.id[..])) is some(arrangement) {
    for id, window in arrangement { expect @model.rects.get(id) == window }
  }
}

fn Session.open_window(edit self, id: Str, size: Rect, parent: Str?) {
  opened = @desktop.open(id, size.width, size.height, parent)
  expect @model.is_on_a_screen(opened)
  if parent is some(name) {
    expect shared_cells(opened, @model.rects[name]) > 0
  } else if @model.least_covered(size.width, size.height) is some(least) {
    expect opened.width == size.width and opened.height == size.height
    expect @model.covered(opened) == least
  }

  @model.put(id, none, opened)
}

fn Session.take_step(edit self) {
  id = "window {@rng.below(6)}"
  anywhere = rect(@rng.below(40) - 12, @rng.below(30) - 16, 1 + @rng.below(14), 1 + @rng.below(10))
  ids = @model.rects.keys()
  parent = if @rng.below(3) == 0 { ids.get(@rng.below(6)) } else { none }
  was_open = @model.rects.has(id)
  match (was_open, @rng.below(10)) {
    (_, 0..=3) => {
      var screens = @usual_screens()
      @rng.shuffle(edit screens)
      @change_screens(screens)
    }
    (false, 4..=5) => @model.put(id, anywhere, @desktop.add(id, anywhere, parent))
    (false, _) => @open_window(id, anywhere, parent)
    (true, 4..=5) => {
      moved = @desktop.move(id, anywhere)
      expect (moved == anywhere) == @model.can_grab(anywhere)
      @model.put(id, anywhere, moved)
    }
    (true, 6) => expect @desktop.move(id, @model.rects[id]) == @model.rects[id]
    (true, 7) => {
      dock = Dock.all[@rng.below(Dock.all.size)]
      before = @model.rects[id]
      docked = @desktop.dock(id, dock)
      if docked != before or @model.docked.get(id) != dock { @model.forget_places(id) }
      @model.apply(id, before, docked)
      @model.docked[id] = dock
    }
    (true, _) => {
      @desktop.close(id)
      @model.forget(id)
      @model.parents.retain((child, name) => child != id and name != id)
    }
  }

  if not was_open and @model.rects.has(id) and parent is some(name) { @model.parents[id] = name }
}

test "the rules hold throughout a session" (seed: u64) {
  var session = Session(seed)
  for _ in 0..60 {
    session.take_step()
    Session { desktop, model, .. } = session
    expect desktop.ids().sorted() == model.rects.keys().sorted()
    for id, window in model.rects { expect desktop.rect(id) == window and model.can_grab(window) }
    for id, dock in model.docked {
      expect model.screens.any(screen => is_docked(model.rects[id], dock, work_area(screen)))
    }
  }
}

// Echoes come in order, but some never come, and a window's may be up to 16 behind.
fn Session.echo_some(edit self) {
  for id, edit echoes in @model.echoes {
    while echoes.size == 16 or (not echoes.is_empty() and @rng.below(6) == 0) {
      echo = echoes.remove(0)
      if @rng.below(4) > 0 { expect @desktop.report(id, echo) == @model.rects[id] }
    }
  }
}

test "echoes make no difference to any window, however late they are" (seed: u64) {
  var echoed = Session(seed), quiet = Session(seed)
  for _ in 0..60 {
    quiet.rng = echoed.rng  // Echoing draws numbers too, and both have to take the same step.
    quiet.take_step()
    echoed.take_step()
    echoed.echo_some()
    for id in quiet.desktop.ids() {
      expect echoed.desktop.rect(id) == quiet.desktop.rect(id)
      expect echoed.desktop.docked_to(id) == quiet.desktop.docked_to(id)
    }
  }
}

// Reopens the windows in their order, each with the parent that it had.
fn Session.restarted(self, screens: [Screen]) -> Desktop {
  var next = Desktop.load(@desktop.save(), screens)
  for id in next.away_ids() { _ = next.reopen(id, 1, 1, @model.parents.get(id)) }
  next
}

test "quitting and starting on other screens puts each window where changing to them would" (
  seed: u64,
) {
  var session = Session(seed)
  for _ in 0..60 {
    session.take_step()
    screens = if session.rng.below(2) == 0 {
      any_screens(catalog, edit session.rng)
    } else {
      session.usual_screens()
    }

    var next = session.restarted(screens), running = copy session.desktop
    _ = running.set_screens(screens)
    expect next.ids() == running.ids()
    for id in running.ids() {
      expect next.rect(id) == running.rect(id) and next.docked_to(id) == running.docked_to(id)
    }

    _ = next.set_screens(session.model.screens)
    for id, window in session.model.rects { expect next.rect(id) == window }
  }
}

// A window whose own screen has gone stays on its present one, which a detour could change. So the
// last set is either one screen or all of them.
test "screens that come and go make no difference to where a window ends up" (seed: u64) {
  var session = Session(seed)
  for _ in 0..30 {
    session.take_step()
    var shuffled = copy catalog, direct = copy session.desktop, by_detour = copy session.desktop
    session.rng.shuffle(edit shuffled)
    if session.rng.below(2) == 0 { shuffled.truncate(1) }
    last = Map.of(shuffled, screen => (screen.id, screen)).values()

    _ = direct.set_screens(last)
    for _ in 0..=session.rng.below(2) {
      _ = by_detour.set_screens(any_screens(catalog, edit session.rng))
    }

    _ = by_detour.set_screens(last)
    for id in session.desktop.ids() { expect by_detour.rect(id) == direct.rect(id) }
  }
}

// Closes the window, or moves or docks it. Returns whether it's then off `other`.
fn take_away(edit desktop: Desktop, id: Str, other: Rect, edit rng: random.Rng) -> Bool {
  match rng.below(3) {
    0 => desktop.close(id)
    1 => _ = desktop.move(id, rect(rng.below(40) - 12, rng.below(30) - 16, 3, 2))
    else => _ = desktop.dock(id, Dock.all[rng.below(Dock.all.size)])
  }

  desktop.rect(id) is none or desktop.rect(id) is some(window) and shared_cells(window, other) == 0
}

test "taking the others away never makes a window leave its screen when one more is added" (
  seed: u64,
) {
  var session = Session(seed)
  for _ in 0..60 {
    session.take_step()
    more = session.model.screens + [Screen { id: "far", bounds: rect(100, 100, 12, 9) }]
    var undisturbed = copy session.desktop
    _ = undisturbed.set_screens(more)
    for id, window in session.model.rects {
      var alone = copy session.desktop
      if undisturbed.rect(id) == window
          and session.desktop.ids()
            .all(other => other == id or take_away(edit alone, other, window, edit session.rng)) {
        _ = alone.set_screens(more)
        screen = session.model.screens.max_by(screen => shared_cells(window, work_area(screen)))
          else panic("no screens")
        expect alone.rect(id) is some(after) and shared_cells(after, screen.bounds) > 0
      }
    }
  }
}

test "when all the screens shift together, every window shifts with them" (seed: u64) {
  var session = Session(seed, set_count: 1)
  for _ in 0..60 {
    session.take_step()
    across = session.rng.below(41) - 20
    down = session.rng.below(41) - 20
    var after = copy session.desktop
    _ = after.set_screens(session.model.screens.map(screen => Screen {
      ..screen,
      bounds: shifted(screen.bounds, across, down),
    }))

    for id, window in session.model.rects { expect after.rect(id) == shifted(window, across, down) }
  }
}

fn shifted(area: Rect, across: Int, down: Int) -> Rect {
  Rect { ..area, x: area.x + across, y: area.y + down }
}

// Generated values lean toward the ends of their ranges, where arithmetic could overflow.
test "extreme rectangles are rescued and restored" (
  near: Rect,
  far: Rect,
  window: Rect,
  child: Rect,
) {
  first = Screen { id: "first", bounds: near }
  var desktop = Desktop([first], TitleBar { height: 1, grip: 1 }) catch :screen_out_of_range(_) {
    return
  }

  before = [
    desktop.add("window", window),
    desktop.add("child", child, parent: "window"),
    desktop.open("dialog", child.width, child.height, parent: "window"),
    desktop.open("other", window.width, window.height),
  ]

  _ = desktop.set_screens([Screen { id: "second", bounds: far }]) catch :screen_out_of_range(_) {
    return
  }

  _ = desktop.set_screens([first])
  expect desktop.ids().filter_map(id => desktop.rect(id)) == before
}
