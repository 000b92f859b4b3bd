// Saving at the end of one run, and loading at the start of the next.
import windowplace { Desktop, SaveError, Screen, ScreenError, TitleBar }
import ./fixtures {
  bare_monitor, editor, far_projector, laptop, paneled_laptop, rect, with_editor,
  with_editor_and_find, with_find_on_the_laptop,
}

const mail = rect(1440, 0, 1280, 1440)

test "windows keep their places and docks through two runs, even one that isn't reopened" {
  var first = Desktop([laptop, bare_monitor])
  _ = first.add("mail", mail)
  _ = first.add("editor", editor)

  var second = Desktop.load(first.save(), [laptop])
  expect second.ids().is_empty() and second.away_ids() == ["mail", "editor"]
  expect second.reopen("mail", 600, 400) == rect(0, 24, 720, 876)
  expect second.docked_to("mail") == :left

  var third = Desktop.load(second.save(), [laptop, bare_monitor])
  expect third.away_ids() == ["editor", "mail"]
  expect third.reopen("editor", 600, 400) == editor and third.reopen("mail", 600, 400) == mail
  expect third.docked_to("mail") == :left
}

test "no child has lost its parent after loading" {
  var second = Desktop.load(with_find_on_the_laptop().save(), [laptop, bare_monitor])
  expect second.reopen("editor", 600, 400) == editor
  if each(true, false) {
    expect second.reopen("find", 600, 400, parent: "editor") == rect(2520, 600, 400, 200)
  } else {
    expect second.reopen("find", 600, 400) == rect(520, 360, 400, 200)
  }
}

test "a child and a grandchild follow their parents through a restart, and then go back" {
  var first = with_editor_and_find()
  expect first.open("options", 200, 100, parent: "find") == rect(2620, 650, 200, 100)

  var second = Desktop.load(first.save(), [laptop])
  expect second.reopen("editor", 1, 1) == rect(220, 60, 1000, 800)
  expect second.reopen("find", 1, 1, parent: "editor") == rect(520, 360, 400, 200)
  expect second.reopen("options", 1, 1, parent: "find") == rect(620, 410, 200, 100)
  _ = second.set_screens([laptop, bare_monitor, far_projector])
  for id in first.ids() { expect second.rect(id) == first.rect(id) }
}

test "a restart doesn't tie a palette to a parent that it only meets in a rescue" {
  var first = with_editor()
  palette = first.add("palette", rect(600, 300, 200, 400), parent: "editor")

  var second = Desktop.load(first.save(), [laptop])
  expect second.reopen("editor", 600, 400) == rect(220, 60, 1000, 800)
  expect second.reopen("palette", 600, 400, parent: "editor") == palette
  expect second.set_screens([laptop, bare_monitor]).map(change => change.to) == [editor]
  expect second.set_screens([laptop, bare_monitor, far_projector]).is_empty()
}

test "a late echo of reopening doesn't cost a window the place that was saved" {
  var desktop = Desktop.load(with_editor().save(), [laptop])
  expect desktop.reopen("editor", 600, 400) == rect(220, 60, 1000, 800)
  expect desktop.set_screens([paneled_laptop]).map(change => change.to)
    == [rect(220, 41, 1000, 800)]
  expect desktop.report("editor", rect(220, 60, 1000, 800)) == rect(220, 41, 1000, 800)
  expect desktop.set_screens([laptop, bare_monitor]).map(change => change.to) == [editor]
}

test "the title bar's size is saved, even with no windows" {
  text = Desktop([laptop], TitleBar { height: 60, grip: 300 }).save()
  var desktop = Desktop.load(text, [laptop])
  expect desktop.add("mail", rect(5000, 5000, 600, 400)) == rect(1140, 840, 600, 400)
  expect Desktop.load(text, [
    Screen { id: "tiny", bounds: rect(0, 0, 200, 200) },
  ]) fails ScreenError.no_usable_screen
}

const odd_id = "a \"b\" \\ \n é"

test "bad text is told from bad screens" {
  text = with_editor(id: odd_id).save()
  for bad in ["", "hello", text.first_bytes(text.size / 2), "\{}", "[]", "null", text + text] {
    expect Desktop.load(bad, [laptop, bare_monitor]) fails SaveError.not_a_save
    expect Desktop.load(bad, []) fails SaveError.not_a_save
  }

  expect Desktop.load(text, []) fails ScreenError.no_usable_screen
  expect Desktop.load(text, [laptop, laptop]) fails ScreenError.duplicate_screen("laptop")
  var desktop = Desktop.load(text, [laptop, bare_monitor])
  expect desktop.reopen(odd_id, 600, 400) == editor
}

test "a save is refused wherever it's cut short" {
  text = with_editor(id: odd_id).save()
  for size in 0..text.size {
    expect Desktop.load(text.first_bytes(size), [laptop]) fails SaveError.not_a_save
  }
}

test "an unknown version is named, whatever else its text holds" {
  later = with_editor().save().replace(`"version":1`, `"version":2`)
  for text in [later, `{"format":"windowplace","version":2,"windows":7}`] {
    expect Desktop.load(text, [laptop]) fails SaveError.unknown_version(2)
  }

  expect Desktop.load(later.replace("windowplace", "other"), [laptop]) fails SaveError.not_a_save
}

fn keeps_ids(window: Str, screen: Str) -> Bool {
  screens = [laptop, Screen { ..bare_monitor, id: screen }]
  var second = Desktop.load(with_editor(screens, window).save(), screens)
  second.away_ids() == [window] and second.reopen(window, 600, 400) == editor
}

test "an id may be empty, or hold characters that a format could trip over" {
  id = each("", odd_id, "\u{0}\r\t\u{7f}", "\u{feff}\u{2028}\u{10ffff}", "stet_version")
  expect keeps_ids(id, id)
}

test "an id may hold any characters" (window: Text, screen: Text) {
  expect keeps_ids(window, screen + ".")  // The dot keeps it from being the laptop's id.
}
