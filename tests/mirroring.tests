// Screens that overlap, as they do when one mirrors another.
import windowplace { Desktop, Screen }
import ./fixtures { laptop, monitor, rect }

const twin = Screen { ..laptop, id: "twin" }

test "unplugging a mirror doesn't pull in the windows that hang over an edge" {
  var desktop = Desktop([laptop, twin])
  _ = desktop.add("editor", rect(-200, 600, 600, 400))
  _ = desktop.add("save", rect(-100, 800, 300, 200), parent: "editor")
  expect desktop.set_screens([laptop]).is_empty()
}

test "a mirror doesn't make up for the part of a window whose screen has gone" {
  var desktop = Desktop([laptop, monitor])
  _ = desktop.add("across", rect(1000, 100, 600, 400))
  _ = desktop.set_screens([laptop, twin])
  expect desktop.rect("across") == rect(840, 100, 600, 400)
}

test "a window that the window system docked on a smaller mirror counts as docked" {
  small = Screen { id: "small", bounds: rect(0, 24, 1024, 768) }
  var desktop = Desktop([laptop, small])
  _ = desktop.add("mail", rect(0, 24, 512, 768))
  expect desktop.docked_to("mail") == :left
  expect desktop.set_screens([laptop, small, monitor]).is_empty()
  expect desktop.set_screens([laptop]).map(change => change.to) == [rect(0, 24, 720, 876)]
}

test "a window that's docked on a mirror by name goes with it, wherever it was docked before" {
  var desktop = Desktop([laptop, twin])
  _ = desktop.open("slides", 600, 400)
  if each(false, true) { _ = desktop.dock("slides", :full, screen: "laptop") }
  _ = desktop.dock("slides", :full, screen: "twin")
  _ = desktop.set_screens([laptop, Screen { ..twin, bounds: rect(1440, 0, 1440, 900) }])
  expect desktop.rect("slides") == rect(1440, 24, 1440, 876)
}

test "a child that's docked on a mirror keeps its dock and its screen when its parent is closed" {
  var desktop = Desktop([laptop, twin])
  _ = desktop.open("editor", 600, 400)
  _ = desktop.open("slides", 600, 400, parent: "editor")
  _ = desktop.dock("slides", :full, screen: "twin")
  desktop.close("editor")
  _ = desktop.set_screens([laptop, Screen { ..twin, bounds: rect(1440, 0, 1440, 900) }])
  expect desktop.rect("slides") == rect(1440, 24, 1440, 876)
}
