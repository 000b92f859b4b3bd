// Adding, moving and closing windows, while the screens stay the same.
import windowplace { Desktop, TitleBar }
import ./fixtures { laptop, monitor, projector, rect, with_editor }

test "a window stays where the user puts it, even across two screens or over an edge" {
  var desktop = Desktop([laptop, monitor])
  expect desktop.add("mail", rect(1200, 100, 600, 400)) == rect(1200, 100, 600, 400)
  expect desktop.move("mail", rect(-300, 700, 600, 400)) == rect(-300, 700, 600, 400)
  expect desktop.rect("mail") == rect(-300, 700, 600, 400)
}

test "a title bar can't be left under a panel or off the screens" {
  var desktop = Desktop([laptop, monitor])
  expect desktop.add("mail", rect(100, 0, 600, 400)) == rect(100, 24, 600, 400)
  expect desktop.move("mail", rect(2000, 1390, 600, 400)) == rect(2000, 1368, 600, 400)
  expect desktop.rect("mail") == rect(2000, 1368, 600, 400)
}

test "the caller can say how large a title bar is" {
  var desktop = Desktop([laptop], TitleBar { height: 60, grip: 300 })
  expect desktop.add("mail", rect(5000, 5000, 600, 400)) == rect(1140, 840, 600, 400)
}

test "closing a window keeps the others in order, and frees its id" {
  var desktop = Desktop([laptop])
  for id in ["a", "b", "c"] { _ = desktop.add(id, rect(0, 24, 200, 200)) }
  desktop.close("a")
  expect desktop.ids() == ["b", "c"] and desktop.rect("a") is none
  expect desktop.add("a", rect(5, 50, 200, 200)) == rect(5, 50, 200, 200)
}

test "an id that's in use or unknown is refused" {
  var desktop = Desktop([laptop])
  _ = desktop.add("mail", rect(0, 24, 200, 200))
  expect desktop.add("mail", rect(9, 99, 200, 200)) fails :duplicate_window("mail")
  expect desktop.move("chat", rect(9, 99, 200, 200)) fails :unknown_window("chat")
  expect desktop.close("chat") fails :unknown_window("chat")
  expect desktop.ids() == ["mail"] and desktop.rect("mail") == rect(0, 24, 200, 200)
}

test "a window docks on the screen that shows most of it, unless another is named" {
  var desktop = Desktop([laptop, monitor])
  _ = desktop.add("mail", rect(1200, 100, 600, 400))
  expect desktop.dock("mail", :right) == rect(2720, 0, 1280, 1400)
  expect desktop.dock("mail", :top_left, screen: "laptop") == rect(0, 24, 720, 438)
  expect desktop.dock("mail", :full, screen: "tv") fails :unknown_screen("tv")
  expect desktop.dock("chat", :full) fails :unknown_window("chat")
  expect desktop.rect("mail") == rect(0, 24, 720, 438)
}

test "a window that's evenly split docks on the earlier screen" {
  var desktop = Desktop([laptop, monitor])
  _ = desktop.add("mail", rect(1140, 100, 600, 400))
  expect desktop.dock("mail", :full) == rect(0, 24, 1440, 876)
}

test "a rescued window docks on the screen that shows it now" {
  var desktop = Desktop([laptop, monitor])
  _ = desktop.add("mail", rect(2000, 300, 600, 400))
  _ = desktop.set_screens([laptop])
  _ = desktop.set_screens([projector, laptop])
  expect desktop.dock("mail", :left) == rect(0, 24, 720, 876)
}

test "a dialog that followed its parent docks there, though its own screen is still attached" {
  var desktop = with_editor([laptop, monitor])
  _ = desktop.set_screens([laptop])
  _ = desktop.open("save", 400, 200, parent: "editor")
  _ = desktop.set_screens([laptop, monitor])
  expect desktop.dock("save", :left) == rect(1440, 0, 1280, 1400)
}
