// Screens and helpers that the other tests share.
import random
import windowplace { Desktop, Edges, Rect, Screen }

pub fn rect(x: Int, y: Int, width: Int, height: Int) -> Rect { Rect { x, y, width, height } }

// Its work area is 1440x876 at (0, 24).
pub const laptop = Screen {
  id: "laptop",
  bounds: rect(0, 0, 1440, 900),
  reserved: Edges { top: 24 },
}

// It's to the right of the laptop, and its work area is 2560x1400 at (1440, 0).
pub const monitor = Screen {
  id: "monitor",
  bounds: rect(1440, 0, 2560, 1440),
  reserved: Edges { bottom: 40 },
}

// It's to the left of the laptop.
pub const projector = Screen { id: "projector", bounds: rect(-1024, 0, 1024, 768) }

// Its work area is 1440x836 at (0, 24).
pub const paneled_laptop = Screen { ..laptop, reserved: Edges { top: 24, bottom: 40 } }

// The monitor, with nothing reserved.
pub const bare_monitor = Screen { ..monitor, reserved: Edges {} }

// It's to the right of the monitor.
pub const far_projector = Screen { id: "projector", bounds: rect(4000, 0, 1280, 720) }

// It's on the monitor. On the laptop alone, it goes to (220, 60).
pub const editor = rect(2220, 300, 1000, 800)

pub fn with_editor(screens: [Screen] = [laptop, bare_monitor], id: Str = "editor") -> Desktop {
  var desktop = Desktop(screens)
  _ = desktop.add(id, editor)
  desktop
}

// Find is opened over the editor on the monitor, and so belongs there.
pub fn with_editor_and_find() -> Desktop {
  var desktop = with_editor()
  expect desktop.open("find", 400, 200, parent: "editor") == rect(2520, 600, 400, 200)
  desktop
}

// Find is opened over the rescued editor, and so belongs on the laptop, which is still alone.
pub fn with_find_on_the_laptop() -> Desktop {
  var desktop = with_editor()
  _ = desktop.set_screens([laptop])
  expect desktop.open("find", 400, 200, parent: "editor") == rect(520, 360, 400, 200)
  desktop
}

// Picks up to three screens. A catalog may have one screen in several states, and only one is kept.
pub fn any_screens(catalog: [Screen], edit rng: random.Rng) -> List<Screen> {
  var screens = copy catalog
  rng.shuffle(edit screens)
  Map.of(screens[..1 + rng.below(3)], screen => (screen.id, screen)).values()
}
