// What happens when a known set of screens comes back.
import windowplace { Change, Desktop, Edges, Screen }
import ./fixtures { laptop, monitor, projector, rect }

test "reconnecting restores the exact rectangles, whatever came between" {
  var desktop = Desktop([laptop, monitor])
  large = desktop.add("large", rect(1501, 17, 2333, 1301))
  across = desktop.add("across", rect(1203, 77, 601, 403))
  _ = desktop.set_screens([laptop])
  _ = desktop.set_screens([projector])
  expect desktop.set_screens([laptop, monitor]).map(change => change.to) == [large, across]
}

// Its own screen is in neither set, so only the arrangements can say where it was.
test "each set has its own arrangement, in whatever order its screens are listed" {
  var desktop = Desktop([monitor])
  _ = desktop.add("mail", rect(1440, 0, 600, 400))
  _ = desktop.set_screens([laptop, projector])
  _ = desktop.set_screens([projector])
  expect desktop.set_screens([projector, laptop])
    == [Change { id: "mail", from: rect(-1024, 0, 600, 400), to: rect(0, 24, 600, 400) }]
}

test "a window that was moved or docked since stays where the user put it" {
  var desktop = Desktop([laptop, monitor])
  for id in ["moved", "docked", "untouched"] { _ = desktop.add(id, rect(2000, 300, 600, 400)) }
  _ = desktop.set_screens([laptop])
  moved = desktop.move("moved", rect(50, 60, 600, 400))
  docked = desktop.dock("docked", :left)
  expect desktop.set_screens([laptop, monitor]).map(change => change.id) == ["untouched"]
  expect desktop.rect("moved") == moved and desktop.rect("docked") == docked
}

test "a move is remembered for the screens that it was made on" {
  var desktop = Desktop([laptop, monitor])
  _ = desktop.add("mail", rect(2000, 300, 600, 400))
  _ = desktop.set_screens([laptop])
  _ = desktop.set_screens([laptop, monitor])
  moved = desktop.move("mail", rect(3400, 1000, 600, 400))
  expect desktop.set_screens([laptop]).map(change => change.to) == [rect(840, 500, 600, 400)]
  expect desktop.set_screens([laptop, monitor]).map(change => change.to) == [moved]
}

test "the window system's echo of a change isn't a move" {
  var desktop = Desktop([laptop, monitor])
  free = desktop.add("free", rect(2000, 300, 600, 400))
  docked = desktop.add("docked", rect(1440, 0, 1280, 1400))
  for change in desktop.set_screens([laptop]) { _ = desktop.move(change.id, change.to) }
  _ = desktop.dock("docked", :left)
  _ = desktop.dock("docked", :left, screen: "laptop")
  expect desktop.set_screens([laptop, monitor]).map(change => change.to) == [free, docked]
}

test "a new window doesn't inherit the places of a closed one with its id" {
  var desktop = Desktop([laptop, monitor])
  _ = desktop.add("mail", rect(2000, 300, 600, 400))
  _ = desktop.set_screens([laptop])
  desktop.close("mail")
  _ = desktop.open("mail", 300, 200)
  expect desktop.set_screens([laptop, monitor]).is_empty()
}

test "a screen that returns with a new panel doesn't put a title bar under it" {
  var desktop = Desktop([laptop, monitor])
  _ = desktop.add("high", rect(2000, 0, 600, 400))
  low = desktop.add("low", rect(2000, 500, 600, 400))
  _ = desktop.set_screens([laptop])
  _ = desktop.set_screens([laptop, Screen { ..monitor, reserved: Edges { top: 40 } }])
  expect desktop.rect("high") == rect(2000, 40, 600, 400) and desktop.rect("low") == low
}

test "being told of the same screens again moves nothing" {
  var desktop = Desktop([laptop, monitor])
  _ = desktop.add("mail", rect(3800, 1300, 600, 400))
  expect desktop.set_screens([monitor, laptop]).is_empty()
}

test "docking counts as a move, even if the window had been shrunk to that very rectangle" {
  var desktop = Desktop([monitor])
  _ = desktop.add("editor", rect(1440, 0, 2000, 1000))
  _ = desktop.set_screens([laptop])
  expect desktop.rect("editor") == desktop.dock("editor", :full)
  _ = desktop.set_screens([monitor])
  expect desktop.rect("editor") == rect(1440, 0, 2560, 1400)
}

test "an unusable screen doesn't make a known set look new" {
  var desktop = Desktop([monitor])
  _ = desktop.add("mail", rect(1440, 0, 600, 400))
  _ = desktop.set_screens([laptop, projector])
  _ = desktop.set_screens([projector])
  _ = desktop.set_screens([projector, Screen { id: "dummy", bounds: rect(0, 0, 1, 1) }, laptop])
  expect desktop.rect("mail") == rect(0, 24, 600, 400)
}
