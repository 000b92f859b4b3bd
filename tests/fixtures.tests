// Screens and helpers that the other tests share.
import windowplace { Edges, Rect, Screen }

pub fn rect(x: Int, y: Int, width: Int, height: Int) -> Rect { Rect { x, y, width, height } }

// Its work area is 1440x876 at (0, 24).
pub const laptop = Screen {
  id: "laptop",
  bounds: rect(0, 0, 1440, 900),
  reserved: Edges { top: 24 },
}

// It's to the right of the laptop, and its work area is 2560x1400 at (1440, 0).
pub const monitor = Screen {
  id: "monitor",
  bounds: rect(1440, 0, 2560, 1440),
  reserved: Edges { bottom: 40 },
}

// It's to the left of the laptop.
pub const projector = Screen { id: "projector", bounds: rect(-1024, 0, 1024, 768) }

// Its work area is 1440x836 at (0, 24).
pub const paneled_laptop = Screen { ..laptop, reserved: Edges { top: 24, bottom: 40 } }

// The monitor, with nothing reserved.
pub const bare_monitor = Screen { ..monitor, reserved: Edges {} }

// It's to the right of the monitor.
pub const far_projector = Screen { id: "projector", bounds: rect(4000, 0, 1280, 720) }
