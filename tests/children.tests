// Windows that have a parent.
import windowplace { Desktop, Screen }
import ./fixtures {
  bare_monitor, editor, far_projector, laptop, monitor, paneled_laptop, projector, rect,
  with_editor, with_editor_and_find, with_find_on_the_laptop,
}

test "a child opens centered over its parent, even if there's an empty spot" {
  var desktop = Desktop([laptop, monitor])
  _ = desktop.add("editor", rect(2000, 300, 1000, 800))
  expect desktop.open("save", 400, 200, parent: "editor") == rect(2300, 600, 400, 200)
}

test "a child opens inside its parent's screen" {
  var desktop = Desktop([laptop, monitor])
  _ = desktop.add("editor", rect(1300, 24, 200, 100))
  expect desktop.open("save", 400, 300, parent: "editor") == rect(1040, 24, 400, 300)
  expect desktop.open("huge", 2000, 300, parent: "editor") == rect(0, 24, 1440, 300)
}

test "the parent has to be open already" {
  var desktop = Desktop([laptop])
  expect desktop.open("save", 400, 200, parent: "editor") fails :unknown_window("editor")
  expect desktop.add("save", rect(0, 24, 400, 200), parent: "save") fails :unknown_window("save")
  expect desktop.ids().is_empty()
}

test "dialogs that were opened over a rescued window go back with it, and stay there" {
  var desktop = Desktop([laptop, monitor])
  _ = desktop.add("editor", rect(2000, 300, 1000, 800))
  _ = desktop.set_screens([laptop])
  _ = desktop.open("save", 400, 200, parent: "editor")
  _ = desktop.open("confirm", 200, 100, parent: "save")
  expect desktop.set_screens([laptop, monitor]).map(change => change.to)
    == [rect(2000, 300, 1000, 800), rect(2300, 600, 400, 200), rect(2400, 650, 200, 100)]
  expect desktop.set_screens([laptop, monitor, projector]).is_empty()
}

test "a child keeps its relative place over a parent that's resized" {
  var desktop = Desktop([laptop, monitor])
  _ = desktop.add("editor", rect(1440, 0, 1280, 1400))
  _ = desktop.add("find", rect(2300, 300, 200, 100), parent: "editor")
  _ = desktop.set_screens([laptop])
  expect desktop.rect("editor") == rect(0, 24, 720, 876)
  expect desktop.rect("find") == rect(440, 193, 200, 100)
}

test "a child that was shrunk gets its size back on a larger screen" {
  var desktop = with_editor([monitor])
  _ = desktop.open("preview", 2000, 400, parent: "editor")
  _ = desktop.set_screens([laptop])
  expect desktop.rect("preview") == rect(0, 262, 1440, 400)
  _ = desktop.set_screens([Screen { id: "tv", bounds: rect(0, 0, 3840, 2160) }])
  expect desktop.rect("preview") == rect(920, 880, 2000, 400)
}

test "a child whose parent stays is only moved if it lost a screen" {
  var desktop = Desktop([laptop, monitor])
  _ = desktop.add("editor", rect(400, 300, 1000, 500))
  _ = desktop.add("overhanging", rect(500, 700, 400, 400), parent: "editor")
  _ = desktop.add("across", rect(1300, 400, 400, 200), parent: "editor")
  expect desktop.set_screens([laptop]).map(change => change.to) == [rect(1040, 400, 400, 200)]
}

test "a child that's docked, or away from its parent, keeps its own place" {
  var desktop = Desktop([laptop, monitor])
  _ = desktop.add("editor", rect(1440, 0, 1000, 800))
  _ = desktop.add("palette", rect(100, 100, 200, 400), parent: "editor")
  _ = desktop.add("console", rect(1440, 700, 2560, 700), parent: "editor")
  _ = desktop.set_screens([laptop])
  expect desktop.rect("palette") == rect(100, 100, 200, 400)
  expect desktop.rect("console") == rect(0, 462, 1440, 438)
}

test "a child outlives its parent, and isn't adopted by a window with the same id" {
  var desktop = Desktop([laptop, monitor])
  _ = desktop.add("editor", rect(0, 24, 1000, 800))
  _ = desktop.add("save", rect(1000, 300, 400, 200), parent: "editor")
  desktop.close("editor")
  _ = desktop.add("editor", rect(1300, 200, 1000, 800), parent: "save")
  _ = desktop.set_screens([laptop])
  expect desktop.rect("save") == rect(1000, 300, 400, 200)
}

test "a dialog that the user has dragged still travels with its parent" {
  var desktop = with_editor([laptop, monitor])
  _ = desktop.open("save", 400, 200, parent: "editor")

  // It may have been docked on the way.
  if each(false, true) { _ = desktop.dock("save", :left) }
  _ = desktop.move("save", rect(2270, 400, 400, 200))
  expect desktop.set_screens([laptop]).map(change => change.to)
    == [rect(220, 62, 1000, 800), rect(270, 162, 400, 200)]
}

test "closing a window doesn't release the children of another" {
  var desktop = Desktop([laptop, monitor])
  _ = desktop.add("mail", rect(100, 100, 600, 400))
  _ = desktop.add("editor", editor)
  _ = desktop.add("save", rect(2270, 400, 400, 200), parent: "editor")
  desktop.close("mail")
  expect desktop.set_screens([laptop]).map(change => change.to)
    == [rect(220, 62, 1000, 800), rect(270, 162, 400, 200)]
}

test "a child isn't carried off by a parent that it only met in a rescue" {
  (parent, palette) =
    each((rect(100, 100, 1200, 700), rect(2600, 500, 200, 400)), (editor, rect(600, 100, 200, 400)))

  var desktop = Desktop([laptop, monitor])
  _ = desktop.add("editor", parent)
  _ = desktop.add("palette", palette, parent: "editor")
  _ = desktop.set_screens([laptop])
  _ = desktop.set_screens([laptop, monitor, projector])
  expect desktop.rect("editor") == parent and desktop.rect("palette") == palette
}

test "a rescued child goes back to its own screen, even if its parent was moved under it" {
  var desktop = Desktop([laptop, monitor])
  _ = desktop.add("editor", rect(0, 24, 300, 200))
  palette = desktop.add("palette", rect(2600, 500, 200, 400), parent: "editor")
  _ = desktop.set_screens([laptop])
  _ = desktop.dock("editor", :full)
  _ = desktop.set_screens([laptop, monitor, projector])
  expect desktop.rect("palette") == palette
}

test "a child that was shrunk gets its size back, even if its parent never moved" {
  var desktop = Desktop([Screen { id: "tv", bounds: rect(0, 0, 2560, 1440) }])
  _ = desktop.open("editor", 600, 400)
  _ = desktop.open("preview", 2000, 1000, parent: "editor")
  _ = desktop.set_screens([Screen { id: "tv", bounds: rect(0, 0, 1024, 768) }])
  if each(false, true) { _ = desktop.move("editor", rect(10, 10, 600, 400)) }
  _ = desktop.set_screens([Screen { id: "tv", bounds: rect(0, 0, 3840, 2160) }])
  expect desktop.rect("preview") == rect(0, 0, 2000, 1000)
}

const far_tv = Screen { id: "tv", bounds: rect(2720, 0, 1920, 1080) }

fn side_screen(height: Int) -> Screen { Screen { id: "side", bounds: rect(1440, 0, 1280, height) } }

// The palette is shrunk on the laptop, and the editor is then moved mostly onto the next screen.
fn with_shrunken_palette(side: Screen) -> Desktop {
  var desktop = with_editor()
  _ = desktop.add("palette", rect(3100, 200, 300, 1000), parent: "editor")
  _ = desktop.set_screens([laptop, side])
  expect desktop.rect("palette") == rect(1100, 24, 300, 876)
  _ = desktop.move("editor", rect(1100, 60, 1000, 800))
  desktop
}

test "a child that was shrunk stays with a parent that stays" {
  var desktop = with_shrunken_palette(side_screen(720))
  expect desktop.set_screens([laptop, side_screen(720), far_tv]).is_empty()
}

test "a child that was shrunk only leaves a parent that stays if that makes it larger" {
  (height, expected) = each(
    (876, rect(1100, 24, 300, 876)),
    (877, rect(1440, 0, 300, 877)),
    (1200, rect(1440, 0, 300, 1000)),
  )

  var desktop = with_shrunken_palette(side_screen(height))
  _ = desktop.set_screens([laptop, side_screen(height), far_tv])
  expect desktop.rect("editor") == rect(1100, 60, 1000, 800) and desktop.rect("palette") == expected
}

test "a child that was shrunk doesn't trade one side for a larger area" {
  var desktop = with_editor([bare_monitor])
  _ = desktop.open("preview", 2000, 1000, parent: "editor")
  wide = Screen { id: "wide", bounds: rect(1440, 0, 2560, 800) }
  _ = desktop.set_screens([laptop, wide, projector])
  _ = desktop.move("editor", rect(1100, 60, 1000, 800))
  expect desktop.rect("preview") == rect(0, 24, 1440, 876)
  expect desktop.set_screens([laptop, wide]).is_empty()
}

test "a child that's larger than where it belongs also stays with a parent that stays" {
  var desktop = Desktop([bare_monitor, far_projector])
  parent = desktop.add("editor", rect(2420, 500, 600, 400))
  preview = desktop.open("preview", 2000, 1000, parent: "editor")

  // It's left behind on the projector, and so belongs there at that size.
  _ = desktop.set_screens([far_projector])
  _ = desktop.move("editor", rect(4100, 100, 600, 400))
  _ = desktop.set_screens([laptop, bare_monitor, far_projector])
  _ = desktop.move("editor", rect(0, 24, 600, 400))
  expect desktop.rect("preview") == far_projector.bounds

  _ = desktop.set_screens([bare_monitor, far_projector])
  _ = desktop.move("editor", parent)
  expect desktop.rect("preview") == preview
  expect desktop.set_screens([paneled_laptop, bare_monitor, far_projector]).is_empty()
}

test "a dialog that a small screen pushed off center is centered again on a large one" {
  var desktop = Desktop([laptop, monitor])
  _ = desktop.add("editor", rect(1700, 300, 400, 400))
  centered = desktop.open("save", 900, 300, parent: "editor")
  _ = desktop.set_screens([laptop])
  _ = desktop.set_screens([laptop, monitor, projector])
  expect desktop.rect("save") == centered
}

test "a child that ended up beside a parent that grew still follows it" {
  var desktop = Desktop([laptop])
  _ = desktop.add("editor", rect(0, 24, 720, 876))
  _ = desktop.add("find", rect(700, 300, 400, 200), parent: "editor")
  _ = desktop.set_screens([monitor])
  _ = desktop.set_screens([Screen { id: "small", bounds: rect(0, 0, 1200, 876) }])
  expect desktop.rect("editor") == rect(0, 0, 600, 876)
  expect desktop.rect("find") == rect(550, 276, 400, 200)
}

test "a child follows a parent that was moved under it, and not one that was moved away" {
  var desktop = Desktop([laptop, monitor])
  _ = desktop.add("editor", rect(0, 24, 1000, 800))
  left = desktop.open("left behind", 400, 200, parent: "editor")
  _ = desktop.add("met", rect(2270, 400, 400, 200), parent: "editor")
  _ = desktop.move("editor", editor)
  _ = desktop.set_screens([laptop])
  expect desktop.rect("left behind") == left and desktop.rect("met") == rect(270, 162, 400, 200)
}

// The corner of the primary screen is (0, 0) in many window systems.
test "a child stays as it is on its screen when another screen becomes the origin" {
  (before, after) = each(
    (rect(1490, 100, 400, 600), rect(50, 100, 400, 600)),
    (rect(600, 700, 400, 400), rect(-840, 700, 400, 400)),
  )

  var desktop = Desktop([laptop, monitor])
  _ = desktop.add("editor", rect(500, 100, 1000, 700))
  _ = desktop.add("palette", before, parent: "editor")
  _ = desktop.set_screens([
    Screen { ..monitor, bounds: rect(0, 0, 2560, 1440) },
    Screen { ..laptop, bounds: rect(-1440, 0, 1440, 900) },
  ])

  expect desktop.rect("palette") == after
}

// Find is opened on the laptop, and follows the editor to the monitor.
fn find_at_the_desk() -> Desktop {
  var desktop = with_find_on_the_laptop()
  _ = desktop.set_screens([laptop, bare_monitor])
  expect desktop.rect("find") == rect(2520, 600, 400, 200)
  desktop
}

test "a child stays on the screen that it followed its parent to, once that's closed" {
  var desktop = find_at_the_desk()
  desktop.close("editor")
  expect desktop.set_screens([laptop, bare_monitor, far_projector]).is_empty()
  _ = desktop.set_screens([laptop])
  expect desktop.rect("find") == rect(520, 360, 400, 200)
}

test "a child stays on the screen that it followed its parent to, once that's moved off it" {
  var desktop = find_at_the_desk()
  _ = desktop.move("editor", rect(1440, 0, 1000, 500))
  expect desktop.set_screens([paneled_laptop, bare_monitor]).is_empty()
  _ = desktop.set_screens([paneled_laptop])
  expect desktop.rect("find") == rect(520, 332, 400, 200)
}

test "a child stays on the screen that it followed its parent to, once that's docked off it" {
  var desktop = find_at_the_desk()
  _ = desktop.dock("editor", :left, screen: "laptop")
  expect desktop.set_screens([laptop, bare_monitor, far_projector]).is_empty()
}

test "a child whose parent is closed while its own screen is gone goes back to that screen" {
  var desktop = with_editor_and_find()
  _ = desktop.set_screens([laptop])
  desktop.close("editor")
  _ = desktop.set_screens([laptop, bare_monitor, far_projector])
  expect desktop.rect("find") == rect(2520, 600, 400, 200)
}

test "a child that's left behind keeps its remembered places and its awaited echoes" {
  var desktop = with_editor()
  _ = desktop.set_screens([laptop])
  find = desktop.add("find", rect(250, 100, 400, 200), parent: "editor")
  _ = desktop.set_screens([laptop, bare_monitor])
  _ = desktop.set_screens([laptop])
  _ = desktop.set_screens([laptop, bare_monitor])
  desktop.close("editor")
  expect desktop.report("find", find) == rect(2250, 340, 400, 200)
  _ = desktop.set_screens([laptop])
  expect desktop.rect("find") == find
}

test "a child that's left behind keeps its present size, and isn't docked even in a dock's shape" {
  var desktop = Desktop([bare_monitor, far_projector])
  _ = desktop.add("editor", rect(4100, 100, 600, 400))
  _ = desktop.set_screens([bare_monitor])
  _ = desktop.open("preview", 2000, 1000, parent: "editor")
  _ = desktop.set_screens([bare_monitor, far_projector])
  expect desktop.rect("preview") == far_projector.bounds
  desktop.close("editor")
  expect desktop.docked_to("preview") is none
  expect desktop.set_screens([paneled_laptop]).map(change => change.to) == [rect(80, 82, 1280, 720)]
}

test "a child that's left behind on its own screen still gets its size back" {
  var desktop = Desktop([Screen { id: "tv", bounds: rect(0, 0, 2560, 1440) }])
  _ = desktop.open("editor", 600, 400)
  _ = desktop.open("preview", 2000, 1000, parent: "editor")
  _ = desktop.set_screens([Screen { id: "tv", bounds: rect(0, 0, 1024, 768) }])
  desktop.close("editor")
  _ = desktop.set_screens([Screen { id: "tv", bounds: rect(0, 0, 3840, 2160) }])
  expect desktop.rect("preview") == rect(0, 0, 2000, 1000)
}

test "a dialog over a child that's left behind stays with that child" {
  var desktop = find_at_the_desk()
  _ = desktop.set_screens([laptop])
  _ = desktop.open("options", 200, 100, parent: "find")
  _ = desktop.set_screens([laptop, bare_monitor])
  desktop.close("editor")
  expect desktop.set_screens([laptop, bare_monitor, far_projector]).is_empty()
}
