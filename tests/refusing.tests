// What a caller is told when a call is refused.
import windowplace { Desktop, SaveError, Screen, ScreenError, WindowError }
import ./fixtures { laptop, rect }

test "a missing parent is named, and not its child" {
  var desktop = Desktop([laptop])
  expect desktop.add("save", rect(0, 24, 400, 200), parent: "editor") fails :unknown_window(
    "editor"
  )
}

test "a screen that's attached but unusable can't be docked on" {
  var desktop = Desktop([Screen { id: "dummy", bounds: rect(0, 0, 1, 1) }, laptop])
  _ = desktop.open("mail", 600, 400)
  expect desktop.dock("mail", :full, screen: "dummy") fails :unknown_screen("dummy")
}

test "each failure says what was wrong" {
  expect "{WindowError.duplicate_window("mail")}" == "there is already a window with the id mail"
  expect "{WindowError.unknown_window("mail")}" == "no window has the id mail"
  expect "{WindowError.unknown_screen("tv")}" == "no usable screen has the id tv"
  expect "{ScreenError.no_usable_screen}" == "no screen has room for a title bar"
  expect "{ScreenError.duplicate_screen("tv")}" == "two screens have the id tv"
  expect "{ScreenError.screen_out_of_range("tv")}"
    == "screen tv ends beyond the range of 32-bit coordinates"
  expect "{SaveError.not_a_save}" == "the text isn't a save of windows, or is damaged"
  expect "{SaveError.unknown_version(2)}" == "this release can't load a save of version 2"
}
