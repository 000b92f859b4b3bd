// Stepping a rescued window off an older one's corner.
import windowplace { Change, Desktop, Rect, Screen, TitleBar }
import ./fixtures { bare_monitor, far_projector, laptop, paneled_laptop, rect }

const all_three: List<Screen> = [laptop, bare_monitor, far_projector]

// Each is centered on its screen.
const mail = rect(2320, 420, 800, 600)
const slides = rect(4240, 60, 800, 600)

fn large(x: Int, y: Int) -> Rect { rect(x, y, 800, 600) }

fn small(x: Int, y: Int) -> Rect { rect(x, y, 300, 200) }

fn with_mail_and_slides(notes: Rect? = none, title_bar: TitleBar = TitleBar {}) -> Desktop {
  var desktop = Desktop(all_three, title_bar)
  if notes is some(place) { _ = desktop.add("notes", place) }
  _ = desktop.add("mail", mail)
  _ = desktop.add("slides", slides)
  desktop
}

test "the younger of two rescued windows steps off the other, and both go back" {
  var desktop = with_mail_and_slides()
  expect desktop.set_screens([laptop]) == [
    Change { id: "mail", from: mail, to: large(320, 162) },
    Change { id: "slides", from: slides, to: large(352, 194) },
  ]

  expect desktop.set_screens(all_three).map(change => change.to) == [mail, slides]
}

test "a window steps until its corner is on no older window's" {
  var desktop = with_mail_and_slides(notes: small(352, 194))
  expect desktop.set_screens([laptop]) == [
    Change { id: "mail", from: mail, to: large(320, 162) },
    Change { id: "slides", from: slides, to: large(384, 226) },
  ]
}

test "younger windows don't count, and don't step while their own screen is attached" {
  var desktop = Desktop(all_three)
  _ = desktop.add("mail", mail)
  for id in ["notes", "todo"] { expect desktop.add(id, small(320, 162)) == small(320, 162) }
  expect desktop.set_screens([laptop]) == [Change { id: "mail", from: mail, to: large(320, 162) }]
}

test "a step is the title bar's height, and a corner that's only near doesn't count" {
  var desktop = with_mail_and_slides(notes: small(321, 162), title_bar: TitleBar { height: 20 })
  expect desktop.set_screens([laptop]).map(change => change.to)
    == [large(320, 162), large(340, 182)]
}

test "a child follows its parent to where that ends up, and doesn't step" {
  var desktop = with_mail_and_slides(notes: small(552, 394))
  expect desktop.open("find", 400, 200, parent: "slides") == rect(4440, 260, 400, 200)
  _ = desktop.set_screens([laptop])
  expect desktop.rect("slides") == large(352, 194)
  expect desktop.rect("find") == rect(552, 394, 400, 200)
}

test "a window steps as it reopens, off any that are open" {
  var desktop = Desktop.load(with_mail_and_slides().save(), [laptop])
  expect desktop.reopen("slides", 1, 1) == large(320, 162)
  expect desktop.reopen("mail", 1, 1) == large(352, 194)
  expect desktop.set_screens(all_three).map(change => change.to) == [slides, mail]
}

test "a window that steps keeps its size, and its next rescue starts from where it belongs" {
  var desktop = Desktop(all_three)
  _ = desktop.add("notes", small(640, 300))
  _ = desktop.add("chat", large(3200, 840))
  expect desktop.set_screens([laptop]).map(change => change.to) == [large(672, 332)]
  expect desktop.set_screens([paneled_laptop]).map(change => change.to) == [large(640, 260)]
}

test "the echo that's awaited is of where a window ends up" {
  var desktop = with_mail_and_slides()
  _ = desktop.set_screens([laptop])
  expect desktop.set_screens([paneled_laptop]).map(change => change.to)
    == [large(320, 142), large(352, 174)]
  expect desktop.report("slides", large(352, 194)) == large(352, 174)
  expect desktop.report("slides", large(320, 142)) == large(320, 142)
}

test "a docked window stays in its dock, and a floating one steps off it" {
  var desktop = Desktop(all_three)
  _ = desktop.add("mail", rect(1440, 0, 1280, 1440))
  _ = desktop.add("slides", rect(4000, 0, 640, 720))
  _ = desktop.add("notes", small(4000, 0))
  expected: List<Rect> = [rect(0, 24, 720, 876), rect(0, 24, 720, 876), small(32, 56)]
  var next = Desktop.load(desktop.save(), [laptop])
  expect desktop.set_screens([laptop]).map(change => change.to) == expected
  expect next.away_ids().map(id => next.reopen(id, 1, 1)) == expected
}

test "a window goes back to its remembered place, even if an older one has taken that corner" {
  var desktop = with_mail_and_slides(notes: small(0, 24))
  _ = desktop.set_screens([laptop])
  _ = desktop.move("notes", small(352, 194))
  expect desktop.set_screens([laptop]).is_empty()

  _ = desktop.set_screens(all_three)
  _ = desktop.set_screens([laptop])
  expect desktop.rect("notes") == small(352, 194) and desktop.rect("slides") == large(352, 194)

  desktop.put_away("slides")
  expect desktop.reopen("slides", 1, 1) == large(352, 194)
}

test "a pile of windows fans out only as far as their title bars stay in reach" {
  var desktop = Desktop(all_three)
  for number in 0..8 { _ = desktop.add("{number}", small(3700, 1240)) }
  expect desktop.set_screens([laptop]).map(change => change.to)
    == [0, 32, 64, 96, 128, 160, 160, 160].map(offset => small(1140 + offset, 700 + offset))
}

test "a child that isn't going with its parent steps like any other window" {
  var desktop = with_mail_and_slides()
  _ = desktop.add("find", slides, parent: "mail")
  _ = desktop.set_screens([laptop])
  expect desktop.rect("find") == large(384, 226)
}

test "a window that steps mostly onto the next screen takes its child there" {
  beside = Screen { id: "beside", bounds: rect(1440, 0, 200, 900) }
  var desktop = Desktop(all_three, TitleBar { height: 128 })
  for id in ["clock", "timer"] { _ = desktop.add(id, rect(3800, 0, 200, 200)) }
  _ = desktop.open("alarm", 300, 100, parent: "timer")
  _ = desktop.set_screens([laptop, beside])
  expect desktop.rect("timer") == rect(1368, 152, 200, 200)
  expect desktop.rect("alarm") == rect(1440, 202, 200, 100)

  _ = desktop.set_screens(all_three)
  expect desktop.rect("alarm") == rect(3700, 50, 300, 100)
}
