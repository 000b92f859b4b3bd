// What the window system reports, when the program can't tell an echo from a drag.
import windowplace { Desktop, Rect }
import ./fixtures { bare_monitor, laptop, paneled_laptop, rect }

fn editor_at(x: Int, y: Int) -> Rect { rect(x, y, 1000, 800) }

// The monitor goes, and a panel appears before either Change has been echoed.
fn unplugged_editor() -> Desktop {
  var desktop = Desktop([laptop, bare_monitor])
  _ = desktop.add("editor", editor_at(2220, 300))
  expect desktop.set_screens([laptop]).map(change => change.to) == [editor_at(220, 60)]
  expect desktop.set_screens([paneled_laptop]).map(change => change.to) == [editor_at(220, 41)]
  desktop
}

test "a late echo doesn't cost a window its place" {
  var desktop = unplugged_editor()
  expect desktop.report("editor", editor_at(220, 60)) == editor_at(220, 41)
  expect desktop.report("editor", editor_at(220, 41)) == editor_at(220, 41)
  _ = desktop.set_screens([laptop, bare_monitor])
  expect desktop.rect("editor") == editor_at(2220, 300)
}

test "a late echo doesn't cost a window its dock" {
  var desktop = Desktop([laptop, bare_monitor])
  _ = desktop.add("mail", rect(1440, 0, 1280, 1440))
  expect desktop.set_screens([laptop]).map(change => change.to) == [rect(0, 24, 720, 876)]
  expect desktop.set_screens([paneled_laptop]).map(change => change.to) == [rect(0, 24, 720, 836)]
  expect desktop.report("mail", rect(0, 24, 720, 876)) == rect(0, 24, 720, 836)
  expect desktop.docked_to("mail") == :left
  _ = desktop.set_screens([laptop, bare_monitor])
  expect desktop.rect("mail") == rect(1440, 0, 1280, 1440)
}
