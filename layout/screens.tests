fn rect(x: Int, y: Int, width: Int, height: Int) -> Rect { Rect { x, y, width, height } }

const laptop = Screen { id: "laptop", bounds: rect(0, 0, 1440, 900), reserved: Edges { top: 24 } }
const monitor = Screen { id: "monitor", bounds: rect(-1920, -180, 1920, 1080) }

test "each reserved edge is taken from the work area" {
  screen = Screen { ..monitor, reserved: Edges { left: 1, top: 2, right: 30, bottom: 40 } }
  expect Screens([screen], TitleBar {}).displays[0].work_area == rect(-1919, -178, 1889, 1038)
}

test "a screen with no room for a title bar is left out" {
  useless = each(
    Screen { id: "dummy", bounds: rect(0, 0, 1, 1) },
    Screen { id: "narrow", bounds: rect(0, 0, 99, 500) },
    Screen { ..monitor, reserved: Edges { top: 1049 } },
    Screen { ..monitor, reserved: Edges { left: 1000, right: 1000 } },
  )

  expect Screens([useless, laptop], TitleBar {}).displays.map(display => display.id) == ["laptop"]
  expect Screens([useless], TitleBar {}) fails :no_usable_screen
}

test "screens that make no sense are refused" {
  far = Screen { id: "far", bounds: rect(max_coordinate - 500, 0, 501, 500) }
  expect Screens([], TitleBar {}) fails :no_usable_screen
  expect Screens([laptop, monitor, laptop], TitleBar {}) fails :duplicate_screen("laptop")
  expect Screens([laptop, far], TitleBar {}) fails :screen_out_of_range("far")
}

test "a title bar needs its whole height and its grip on one screen" {
  screens = Screens([laptop], TitleBar {})
  expect screens.can_reach(rect(0, 24, 500, 400)) and not screens.can_reach(rect(0, 23, 500, 400))
  expect screens.can_reach(rect(0, 868, 500, 400)) and not screens.can_reach(rect(0, 869, 500, 400))
  expect screens.can_reach(rect(1340, 50, 500, 400))
    and not screens.can_reach(rect(1341, 50, 500, 400))
  expect screens.can_reach(rect(-400, 50, 500, 400))
    and not screens.can_reach(rect(-401, 50, 500, 400))
  expect screens.can_reach(rect(1430, 890, 10, 10))
    and not screens.can_reach(rect(1431, 890, 10, 10))
}

test "a title bar that's out of reach is pulled onto the nearest screen" {
  screens = Screens([laptop, monitor], TitleBar {})
  expect screens.within_reach(rect(600, -50, 500, 400)) == rect(600, 24, 500, 400)
  expect screens.within_reach(rect(-9000, 0, 500, 400)) == rect(-2320, 0, 500, 400)
  expect screens.within_reach(rect(9000, 9000, 500, 400)) == rect(1340, 868, 500, 400)
}

type Near = Int where -6 <= it <= 6
type Short = Int where 1 <= it <= 9

test "the hidden area is the number of cells that no screen shows" (
  corner: (Near, Near),
  size: (Short, Short),
  others: List<(Near, Near, Short, Short)>,
) {
  areas = [rect(0, 0, 3, 2)] + others.map(((x, y, w, h)) => rect(x, y, w, h))
  attached = List.filled_by(areas.size, i => Screen { id: "{i}", bounds: areas[i] })
  window = rect(corner.0, corner.1, size.0, size.1)
  var cells = 0
  for y in window.y..window.y + window.height {
    for x in window.x..window.x + window.width {
      if not areas.any(a => a.x <= x < a.x + a.width and a.y <= y < a.y + a.height) { cells += 1 }
    }
  }

  expect Screens(attached, TitleBar { height: 1, grip: 1 }).hidden_area(window) == cells
}
