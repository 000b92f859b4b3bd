// Putting windows away, and reopening them.
import windowplace { Desktop }
import ./fixtures { bare_monitor, laptop, paneled_laptop, rect }

const editor = rect(2220, 300, 1000, 800)

fn with_editor_away() -> Desktop {
  var desktop = Desktop([laptop, bare_monitor])
  _ = desktop.add("editor", editor)
  desktop.put_away("editor")
  desktop
}

test "a window that's away isn't among the windows, and gets no Change" {
  var desktop = with_editor_away()
  expect desktop.ids().is_empty() and desktop.away_ids() == ["editor"]
  expect desktop.rect("editor") is none
  expect desktop.set_screens([laptop]).is_empty()
}

test "calls treat the id of a window that's away as unknown" {
  var desktop = with_editor_away()
  expect desktop.move("editor", editor) fails :unknown_window("editor")
  expect desktop.report("editor", editor) fails :unknown_window("editor")
  expect desktop.dock("editor", :left) fails :unknown_window("editor")
  expect desktop.put_away("editor") fails :unknown_window("editor")
  expect desktop.open("find", 400, 200, parent: "editor") fails :unknown_window("editor")
  expect desktop.away_ids() == ["editor"]
}

test "closing, adding or opening an id forgets it, and the others stay in order" {
  var desktop = Desktop([laptop])
  for id in ["a", "b", "c", "d"] { _ = desktop.add(id, rect(0, 24, 720, 876)) }
  for id in ["c", "a", "d", "b"] { desktop.put_away(id) }
  match each(0..3) {
    0 => desktop.close("c")
    1 => expect desktop.add("c", rect(5, 50, 200, 200)) == rect(5, 50, 200, 200)
    else => expect desktop.open("c", 600, 400) == rect(0, 24, 600, 400)
  }

  expect desktop.away_ids() == ["a", "d", "b"] and desktop.docked_to("c") is none
}

test "adding or opening that's refused forgets nothing" {
  var desktop = with_editor_away()
  expect desktop.add("editor", editor, parent: "mail") fails :unknown_window("mail")
  expect desktop.open("editor", 600, 400, parent: "editor") fails :unknown_window("editor")
  expect desktop.away_ids() == ["editor"]
}

test "putting a parent away leaves its child where it is, as closing does" {
  var desktop = Desktop([laptop, bare_monitor])
  _ = desktop.add("editor", editor)
  _ = desktop.set_screens([laptop])
  _ = desktop.open("find", 400, 200, parent: "editor")
  _ = desktop.set_screens([laptop, bare_monitor])
  desktop.put_away("editor")
  expect desktop.set_screens([paneled_laptop, bare_monitor]).is_empty()
  expect desktop.rect("find") == rect(2520, 600, 400, 200)
}
