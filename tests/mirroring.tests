// Screens that overlap, as they do when one mirrors another.
import windowplace { Desktop, Screen }
import ./fixtures { laptop, monitor, rect }

const twin = Screen { ..laptop, id: "twin" }

test "unplugging a mirror doesn't pull in the windows that hang over an edge" {
  var desktop = Desktop([laptop, twin])
  _ = desktop.add("editor", rect(-200, 600, 600, 400))
  _ = desktop.add("save", rect(-100, 800, 300, 200), parent: "editor")
  expect desktop.set_screens([laptop]).is_empty()
}

test "a mirror doesn't make up for the part of a window whose screen has gone" {
  var desktop = Desktop([laptop, monitor])
  _ = desktop.add("across", rect(1000, 100, 600, 400))
  _ = desktop.set_screens([laptop, twin])
  expect desktop.rect("across") == rect(840, 100, 600, 400)
}
