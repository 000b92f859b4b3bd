// Putting windows away, and reopening them.
import windowplace { Desktop, Screen }
import ./fixtures {
  bare_monitor, editor, far_projector, laptop, paneled_laptop, rect, with_editor,
  with_editor_and_find, with_find_on_the_laptop,
}

fn with_editor_away() -> Desktop {
  var desktop = with_editor()
  desktop.put_away("editor")
  desktop
}

test "a window that's away isn't among the windows, and gets no Change" {
  var desktop = with_editor_away()
  expect desktop.ids().is_empty() and desktop.away_ids() == ["editor"]
  expect desktop.rect("editor") is none
  expect desktop.set_screens([laptop]).is_empty()
}

test "calls treat the id of a window that's away as unknown" {
  var desktop = with_editor_away()
  expect desktop.move("editor", editor) fails :unknown_window("editor")
  expect desktop.report("editor", editor) fails :unknown_window("editor")
  expect desktop.dock("editor", :left) fails :unknown_window("editor")
  expect desktop.put_away("editor") fails :unknown_window("editor")
  expect desktop.open("find", 400, 200, parent: "editor") fails :unknown_window("editor")
  expect desktop.away_ids() == ["editor"]
}

test "closing, adding or opening an id forgets it, and the others stay in order" {
  var desktop = Desktop([laptop])
  for id in ["a", "b", "c", "d"] { _ = desktop.add(id, rect(0, 24, 720, 876)) }
  for id in ["c", "a", "d", "b"] { desktop.put_away(id) }
  match each(0..3) {
    0 => desktop.close("c")
    1 => expect desktop.add("c", rect(5, 50, 200, 200)) == rect(5, 50, 200, 200)
    else => expect desktop.open("c", 600, 400) == rect(0, 24, 600, 400)
  }

  expect desktop.away_ids() == ["a", "d", "b"] and desktop.docked_to("c") is none
}

test "adding or opening that's refused forgets nothing" {
  var desktop = with_editor_away()
  expect desktop.add("editor", editor, parent: "mail") fails :unknown_window("mail")
  expect desktop.open("editor", 600, 400, parent: "editor") fails :unknown_window("editor")
  expect desktop.away_ids() == ["editor"]
}

test "putting a parent away leaves its child where it is, as closing does" {
  var desktop = with_find_on_the_laptop()
  _ = desktop.set_screens([laptop, bare_monitor])
  desktop.put_away("editor")
  expect desktop.set_screens([paneled_laptop, bare_monitor]).is_empty()
  expect desktop.rect("find") == rect(2520, 600, 400, 200)
}

test "a window reopens on the screens that there are, and goes back when its own returns" {
  var desktop = with_editor_away()
  _ = desktop.set_screens([laptop])
  expect desktop.reopen("editor", 600, 400) == rect(220, 60, 1000, 800)
  expect desktop.ids() == ["editor"] and desktop.away_ids().is_empty()
  expect desktop.set_screens([laptop, bare_monitor]).map(change => change.to) == [editor]
}

test "a window that's away can't be covered, and reopens over others" {
  var desktop = Desktop([laptop, bare_monitor])
  _ = desktop.add("notes", rect(0, 24, 700, 500))
  desktop.put_away("notes")
  expect desktop.open("chat", 600, 400) == rect(0, 24, 600, 400)
  expect desktop.reopen("notes", 600, 400) == rect(0, 24, 700, 500)
  expect desktop.reopen("todo", 600, 400) == rect(700, 24, 600, 400)
  expect desktop.ids() == ["chat", "notes", "todo"]
}

test "reopening fails as opening does, and starts afresh once the id is forgotten" {
  var desktop = with_editor_away()
  expect desktop.reopen("editor", 600, 400, parent: "mail") fails :unknown_window("mail")
  expect desktop.reopen("editor", 600, 400, parent: "editor") fails :unknown_window("editor")
  expect desktop.away_ids() == ["editor"]
  expect desktop.open("editor", 600, 400) == rect(0, 24, 600, 400)
  expect desktop.away_ids().is_empty()
  expect desktop.reopen("editor", 600, 400) fails :duplicate_window("editor")
  desktop.put_away("editor")
  desktop.close("editor")
  expect desktop.reopen("editor", 300, 200) == rect(0, 24, 300, 200)
}

test "a window whose own screen has gone reopens on the one that it was put away on" {
  var desktop = with_editor()
  expect desktop.set_screens([far_projector]).map(change => change.to) == [rect(4140, 0, 1000, 720)]
  desktop.put_away("editor")
  _ = desktop.set_screens([laptop, far_projector])
  expect desktop.reopen("editor", 600, 400) == rect(4140, 0, 1000, 720)
  _ = desktop.set_screens([laptop, bare_monitor, far_projector])
  expect desktop.rect("editor") == editor
}

test "a window reopens docked" {
  var desktop = Desktop([laptop, bare_monitor])
  _ = desktop.add("mail", rect(1440, 0, 1280, 1440))
  desktop.put_away("mail")
  _ = desktop.set_screens([laptop])
  expect desktop.docked_to("mail") is none
  expect desktop.reopen("mail", 600, 400) == rect(0, 24, 720, 876)
  expect desktop.docked_to("mail") == :left
}

test "a reopened window awaits one echo, and none from before it was put away" {
  (echo, expected) =
    each((rect(220, 60, 1000, 800), rect(220, 60, 1000, 800)), (rect(220, 41, 1000, 800), editor))

  var desktop = with_editor()
  _ = desktop.set_screens([laptop])
  _ = desktop.set_screens([paneled_laptop])
  desktop.put_away("editor")
  expect desktop.reopen("editor", 600, 400) == rect(220, 41, 1000, 800)
  _ = desktop.set_screens([laptop, bare_monitor])
  expect desktop.report("editor", echo) == expected
  expect desktop.report("editor", echo) == echo
}

// The dialog belongs on the laptop, where it was opened over the rescued editor.
fn with_dialog_away() -> Desktop {
  var desktop = with_editor()
  _ = desktop.add("mail", rect(3000, 100, 800, 600))
  _ = desktop.set_screens([laptop])
  expect desktop.open("find", 400, 200, parent: "editor") == rect(520, 360, 400, 200)
  desktop.put_away("find")
  _ = desktop.set_screens([laptop, bare_monitor])
  desktop
}

test "a child only follows the parent that it was going with" {
  var desktop = with_dialog_away()
  match each(0..3) {
    0 => expect desktop.reopen("find", 600, 400, parent: "editor") == rect(2520, 600, 400, 200)
    1 => expect desktop.reopen("find", 600, 400, parent: "mail") == rect(520, 360, 400, 200)
    else => expect desktop.reopen("find", 600, 400) == rect(520, 360, 400, 200)
  }
}

test "a child remembers its parent's id, even if that was closed meanwhile" {
  var desktop = with_dialog_away()
  desktop.close("editor")
  _ = desktop.add("editor", rect(1440, 0, 1000, 800))
  expect desktop.reopen("find", 600, 400, parent: "editor") == rect(1740, 300, 400, 200)
}

test "a child that reopens on another screen without its parent belongs there" {
  var desktop = with_dialog_away()
  _ = desktop.reopen("find", 600, 400, parent: "editor")
  desktop.put_away("find")
  if each(false, true) {
    expect desktop.reopen("find", 600, 400) == rect(2520, 600, 400, 200)
  } else {
    _ = desktop.move("editor", rect(0, 24, 300, 200))
    expect desktop.reopen("find", 600, 400, parent: "editor") == rect(2520, 600, 400, 200)
  }

  expect desktop.set_screens([laptop, bare_monitor, far_projector]).is_empty()
}

test "a child that had lost its parent goes with it again if both reopen where they belong" {
  var desktop = with_editor_and_find()
  desktop.put_away("editor")
  desktop.put_away("find")
  _ = desktop.reopen("editor", 600, 400)
  _ = desktop.reopen("find", 600, 400, parent: "editor")
  expect desktop.set_screens([laptop]).map(change => change.to)
    == [rect(220, 60, 1000, 800), rect(520, 360, 400, 200)]
}

test "a child that reopens away from where it belongs doesn't start to go with its parent" {
  var desktop = Desktop([laptop, bare_monitor])
  _ = desktop.add("editor", rect(0, 24, 1000, 700))
  palette = desktop.add("palette", rect(1100, 300, 200, 400), parent: "editor")
  desktop.put_away("palette")
  _ = desktop.set_screens([Screen { ..laptop, bounds: rect(0, 0, 1100, 900) }])
  expect desktop.reopen("palette", 1, 1, parent: "editor") == rect(798, 300, 200, 400)
  expect desktop.set_screens([laptop]).map(change => change.to) == [palette]
}

test "a parent whose own screen has gone isn't where it belongs, even on the same rectangle" {
  tv = Screen { ..laptop, id: "tv" }
  var desktop = Desktop([laptop])
  palette = desktop.add("palette", rect(600, 300, 200, 400))
  desktop.put_away("palette")
  _ = desktop.set_screens([tv])
  _ = desktop.add("editor", rect(220, 60, 1000, 800))
  expect desktop.set_screens([laptop]).is_empty()
  expect desktop.reopen("palette", 1, 1, parent: "editor") == palette
  changes = desktop.set_screens([laptop, Screen { ..tv, bounds: rect(1440, 0, 1440, 900) }])
  expect changes.map(change => change.id) == ["editor"]
}

test "a docked child reopens in its dock, and follows its parent once it's moved over it" {
  var desktop = with_editor_and_find()
  _ = desktop.dock("find", :right)
  desktop.put_away("find")
  _ = desktop.set_screens([laptop])
  expect desktop.reopen("find", 1, 1, parent: "editor") == rect(720, 24, 720, 876)
  expect desktop.docked_to("find") == :right
  _ = desktop.move("find", rect(250, 100, 400, 200))
  expect desktop.set_screens([laptop, bare_monitor]).map(change => change.to)
    == [editor, rect(2250, 340, 400, 200)]
}

test "a child that had outlived its parent doesn't reopen over a new one with that id" {
  var desktop = with_editor_and_find()
  desktop.close("editor")
  _ = desktop.add("editor", editor)
  desktop.put_away("find")
  _ = desktop.set_screens([laptop])
  expect desktop.reopen("find", 1, 1, parent: "editor") == rect(520, 351, 400, 200)
}

test "a child steps as it reopens, unless it follows its parent" {
  var desktop = with_editor_and_find()
  _ = desktop.add("notes", rect(520, 351, 300, 200))
  _ = desktop.add("todo", rect(520, 360, 300, 200))
  desktop.put_away("find")
  _ = desktop.set_screens([laptop])
  if each(false, true) {
    expect desktop.reopen("find", 1, 1) == rect(552, 383, 400, 200)
  } else {
    expect desktop.reopen("find", 1, 1, parent: "editor") == rect(520, 360, 400, 200)
  }
}

test "a window that has shifted along with its screen doesn't start to go with a parent" {
  (top, reopened, rescued) = each(
    (-100, rect(2250, 300, 200, 400), rect(426, 207, 200, 400)),
    (0, rect(2250, 400, 200, 400), rect(250, 160, 200, 400)),
  )

  var desktop = with_editor()
  _ = desktop.add("palette", rect(2250, 400, 200, 400))
  desktop.put_away("palette")
  _ = desktop.set_screens([laptop, Screen { ..bare_monitor, bounds: rect(1440, top, 2560, 1440) }])
  expect desktop.rect("editor") == rect(2220, 300 + top, 1000, 800)
  expect desktop.reopen("palette", 1, 1, parent: "editor") == reopened
  _ = desktop.set_screens([laptop])
  expect desktop.rect("palette") == rescued
}

test "a dialog reopens at its old place, even if its parent has moved since" {
  var desktop = with_editor_and_find()
  desktop.put_away("find")
  _ = desktop.move("editor", rect(220, 60, 1000, 800))
  expect desktop.reopen("find", 1, 1, parent: "editor") == rect(2520, 600, 400, 200)
  _ = desktop.set_screens([laptop])
  expect desktop.rect("find") == rect(520, 351, 400, 200)
}
