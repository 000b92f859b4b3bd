// Where windows go on a set of screens that's new to them.
import windowplace { Change, Desktop, Dock, Edges, Screen }
import ./fixtures { laptop, monitor, projector, rect }

test "only the windows of a screen that has gone are moved, and they keep their relative places" {
  var desktop = Desktop([laptop, monitor])
  _ = desktop.add("stays", rect(100, 100, 600, 400))
  centered = desktop.add("centered", rect(2420, 500, 600, 400))
  corner = desktop.add("corner", rect(3400, 1000, 600, 400))
  quarter = desktop.add("quarter", rect(1930, 250, 600, 400))
  expect desktop.set_screens([laptop]) == [
    Change { id: "centered", from: centered, to: rect(420, 262, 600, 400) },
    Change { id: "corner", from: corner, to: rect(840, 500, 600, 400) },
    Change { id: "quarter", from: quarter, to: rect(210, 143, 600, 400) },
  ]
}

test "a docked window is docked to the same part of its new screen" {
  dock = each(Dock.all)
  var desktop = Desktop([laptop, monitor])
  _ = desktop.open("mail", 600, 400)
  on_laptop = desktop.dock("mail", dock)
  _ = desktop.dock("mail", dock, screen: "monitor")
  _ = desktop.set_screens([laptop])
  expect desktop.rect("mail") == on_laptop and desktop.docked_to("mail") == dock
}

test "a window that the window system docked counts as docked" {
  var desktop = Desktop([laptop, monitor])
  _ = desktop.add("added", rect(2720, 0, 1280, 1400))
  _ = desktop.open("moved", 600, 400)
  _ = desktop.move("moved", rect(1440, 700, 1280, 700))
  expect desktop.set_screens([laptop]).map(change => change.to)
    == [rect(720, 24, 720, 876), rect(0, 462, 720, 438)]
}

test "a half that's rounded the other way is left alone while its screen is" {
  odd = Screen { id: "odd", bounds: rect(0, 0, 1001, 800) }
  var desktop = Desktop([odd, monitor])
  _ = desktop.add("mail", rect(0, 0, 501, 800))
  expect desktop.set_screens([odd]).is_empty()
}

test "a half that's rounded the other way keeps its size when its screen is shifted" {
  var desktop = Desktop([Screen { id: "odd", bounds: rect(0, 0, 1001, 800) }])
  _ = desktop.add("mail", rect(0, 0, 501, 800))
  _ = desktop.set_screens([Screen { id: "odd", bounds: rect(1440, 20, 1001, 800) }])
  expect desktop.rect("mail") == rect(1440, 20, 501, 800)
}

test "a window that only happened to open in a dock's shape keeps its size" {
  var desktop = Desktop([laptop])
  expect desktop.open("mail", 720, 438) == rect(0, 24, 720, 438)
  _ = desktop.set_screens([monitor])
  expect desktop.rect("mail") == rect(1440, 0, 720, 438) and desktop.docked_to("mail") is none
}

test "a window that was shrunk to fit gets its size back on a larger screen" {
  var desktop = Desktop([monitor])
  _ = desktop.add("editor", rect(1440, 0, 2000, 1000))
  _ = desktop.set_screens([laptop])
  expect desktop.rect("editor") == rect(0, 24, 1440, 876)
  _ = desktop.set_screens([Screen { id: "tv", bounds: rect(0, 0, 3840, 2160) }])
  expect desktop.rect("editor") == rect(0, 0, 2000, 1000)
}

test "a window goes back to its own screen, even among others that are new" {
  var desktop = Desktop([laptop, monitor])
  before = desktop.add("editor", rect(1777, 333, 900, 700))
  _ = desktop.set_screens([laptop])
  _ = desktop.set_screens([laptop, projector, monitor])
  expect desktop.rect("editor") == before
}

test "a rescued window stays put when another screen becomes the primary one" {
  var desktop = Desktop([laptop, monitor])
  _ = desktop.add("editor", rect(1777, 333, 900, 700))
  _ = desktop.set_screens([laptop])
  expect desktop.set_screens([projector, laptop]).is_empty()
}

test "windows travel with a screen that's rearranged" {
  var desktop = Desktop([laptop, monitor])
  _ = desktop.add("overhanging", rect(3800, 1300, 900, 700))
  _ = desktop.set_screens([laptop, Screen { ..monitor, bounds: rect(0, -1440, 2560, 1440) }])
  expect desktop.rect("overhanging") == rect(2360, -140, 900, 700)
}

test "a window that reached onto a screen that has gone is pulled in" {
  var desktop = Desktop([laptop, monitor])
  _ = desktop.add("across", rect(1000, 100, 600, 400))
  _ = desktop.add("overhanging", rect(-200, 700, 600, 400))
  _ = desktop.set_screens([laptop])
  expect desktop.rect("across") == rect(840, 100, 600, 400)
  expect desktop.rect("overhanging") == rect(-200, 700, 600, 400)
}

test "a new panel only moves the windows that are docked or in its way" {
  var desktop = Desktop([laptop])
  _ = desktop.add("clear", rect(100, 200, 600, 400))
  _ = desktop.add("in the way", rect(100, 24, 600, 400))
  _ = desktop.add("docked", rect(0, 462, 1440, 438))
  changes = desktop.set_screens([Screen { ..laptop, reserved: Edges { top: 60 } }])
  expect changes.map(change => (change.id[..], change.to))
    == [("in the way", rect(100, 60, 600, 400)), ("docked", rect(0, 480, 1440, 420))]
}

test "windows wait where they are while there are no screens" {
  var desktop = Desktop([laptop, monitor])
  before = desktop.add("editor", rect(1777, 333, 900, 700))
  expect desktop.set_screens([]) fails :no_usable_screen
  expect desktop.rect("editor") == before
  expect desktop.set_screens([laptop, monitor]).is_empty()
}

test "a screen is only the same size if both its width and its height are" {
  (bounds, centered) = each(
    (rect(0, 0, 1920, 1200), rect(660, 400, 600, 400)),
    (rect(0, 0, 2560, 1080), rect(980, 340, 600, 400)),
  )

  var desktop = Desktop([Screen { id: "old", bounds: rect(0, 0, 1920, 1080) }])
  _ = desktop.add("centered", rect(660, 340, 600, 400))
  _ = desktop.set_screens([Screen { id: "new", bounds }])
  expect desktop.rect("centered") == centered
}

test "a window that had no free space along an axis is centered along it" {
  var desktop = Desktop([laptop])
  _ = desktop.add("wide", rect(0, 24, 1440, 300))
  _ = desktop.add("too wide", rect(-10, 24, 1600, 300))
  _ = desktop.add("tall", rect(0, 24, 500, 876))
  expect desktop.set_screens([monitor]).map(change => change.to)
    == [rect(2000, 0, 1440, 300), rect(1920, 0, 1600, 300), rect(1440, 262, 500, 876)]
}
