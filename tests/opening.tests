// Where a new window opens.
import windowplace { Desktop, Screen }
import ./fixtures { laptop, monitor, projector, rect }

test "new windows fill the primary screen, and then the next" {
  var desktop = Desktop([laptop, monitor])
  expect desktop.open("a", 700, 400) == rect(0, 24, 700, 400)
  expect desktop.open("b", 700, 400) == rect(700, 24, 700, 400)
  expect desktop.open("c", 1000, 400) == rect(0, 424, 1000, 400)
  expect desktop.open("d", 700, 400) == rect(1440, 0, 700, 400)
  expect desktop.rect("d") == rect(1440, 0, 700, 400)
}

test "with no empty spot, a window covers as little as it can" {
  var desktop = Desktop([laptop])
  _ = desktop.add("middle", rect(200, 124, 900, 600))
  expect desktop.open("new", 500, 300) == rect(940, 600, 500, 300)
}

test "a window that reaches in from another screen is avoided too" {
  var desktop = Desktop([laptop, projector])
  _ = desktop.add("slides", rect(-900, 30, 1000, 700))
  expect desktop.open("notes", 500, 300) == rect(100, 24, 500, 300)
}

test "a closed window's spot is used again" {
  var desktop = Desktop([laptop])
  first = desktop.open("a", 700, 400)
  _ = desktop.open("b", 700, 400)
  desktop.close("a")
  expect desktop.open("c", 700, 400) == first
}

test "a window is only shrunk if no screen is large enough" {
  var desktop = Desktop([laptop, monitor])
  _ = desktop.add("video", rect(1440, 0, 2560, 1400))
  expect desktop.open("wide", 1441, 300) == rect(1440, 0, 1441, 300)
  expect desktop.open("huge", 9000, 500) == rect(1440, 300, 2560, 500)
}

test "an id can't be opened twice" {
  var desktop = Desktop([laptop])
  first = desktop.open("a", 700, 400)
  expect desktop.open("a", 100, 100) fails :duplicate_window("a")
  expect desktop.rect("a") == first
}

test "a window that has to be shrunk still covers as little as it can" {
  var desktop = Desktop([projector, Screen { id: "second", bounds: rect(0, 0, 1024, 768) }])
  _ = desktop.add("slides", rect(-1000, 100, 600, 600))
  expect desktop.open("wide", 2000, 300) == rect(0, 0, 1024, 300)
}
