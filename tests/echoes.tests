// What the window system reports, when the program can't tell an echo from a drag.
import windowplace { Desktop, Dock, Rect, Screen }
import ./fixtures { bare_monitor, editor, laptop, paneled_laptop, rect, with_editor }

fn editor_at(x: Int, y: Int) -> Rect { rect(x, y, 1000, 800) }

// The monitor goes, and a panel appears before either Change has been echoed.
fn unplugged_editor() -> Desktop {
  var desktop = with_editor()
  expect desktop.set_screens([laptop]).map(change => change.to) == [editor_at(220, 60)]
  expect desktop.set_screens([paneled_laptop]).map(change => change.to) == [editor_at(220, 41)]
  desktop
}

test "a late echo doesn't cost a window its place" {
  var desktop = unplugged_editor()
  expect desktop.report("editor", editor_at(220, 60)) == editor_at(220, 41)
  expect desktop.report("editor", editor_at(220, 41)) == editor_at(220, 41)
  _ = desktop.set_screens([laptop, bare_monitor])
  expect desktop.rect("editor") == editor
}

test "a late echo doesn't cost a window its dock" {
  var desktop = Desktop([laptop, bare_monitor])
  _ = desktop.add("mail", rect(1440, 0, 1280, 1440))
  expect desktop.set_screens([laptop]).map(change => change.to) == [rect(0, 24, 720, 876)]
  expect desktop.set_screens([paneled_laptop]).map(change => change.to) == [rect(0, 24, 720, 836)]
  expect desktop.report("mail", rect(0, 24, 720, 876)) == rect(0, 24, 720, 836)
  expect desktop.docked_to("mail") == :left
  _ = desktop.set_screens([laptop, bare_monitor])
  expect desktop.rect("mail") == rect(1440, 0, 1280, 1440)
}

test "an echo ends the wait for the older ones" {
  var desktop = unplugged_editor()
  expect desktop.report("editor", editor_at(220, 41)) == editor_at(220, 41)
  expect desktop.report("editor", editor_at(220, 60)) == editor_at(220, 60)
  expect desktop.set_screens([laptop, bare_monitor]).is_empty()
}

test "`move` is the user's even on an awaited rectangle, and no echo is awaited after it" {
  var desktop = unplugged_editor()
  expect desktop.move("editor", editor_at(220, 60)) == editor_at(220, 60)
  expect desktop.report("editor", editor_at(220, 41)) == editor_at(220, 41)
  expect desktop.set_screens([laptop, bare_monitor]).is_empty()
}

test "a report for an unknown id fails, and changes nothing" {
  var desktop = unplugged_editor()
  expect desktop.report("chat", editor_at(220, 41)) fails :unknown_window("chat")
  expect desktop.ids() == ["editor"]
  expect desktop.report("editor", editor_at(220, 60)) == editor_at(220, 41)
}

test "a report that's no echo is pulled within reach and docked, as a move is" {
  var desktop = unplugged_editor()
  expect desktop.report("editor", rect(0, 0, 720, 836)) == rect(0, 24, 720, 836)
  expect desktop.docked_to("editor") == :left
}

test "a drag that's reported after its screen has gone leaves the window at the edge" {
  var desktop = with_editor()
  _ = desktop.set_screens([laptop])
  expect desktop.report("editor", editor_at(2300, 300)) == editor_at(1340, 300)
  expect desktop.set_screens([laptop, bare_monitor]).is_empty()
}

test "a window that's reported as full-screen is pulled into reach, and loses its places" {
  var desktop = with_editor()
  _ = desktop.set_screens([laptop])
  expect desktop.report("editor", editor_at(220, 60)) == editor_at(220, 60)
  expect desktop.report("editor", laptop.bounds) == rect(0, 24, 1440, 900)
  expect desktop.docked_to("editor") is none
  expect desktop.report("editor", editor_at(220, 60)) == editor_at(220, 60)
  expect desktop.set_screens([laptop, bare_monitor]).is_empty()
}

test "each Change awaits one echo, even if that's now out of reach" {
  var desktop = with_editor()
  for _ in 0..2 {
    _ = desktop.set_screens([laptop])
    _ = desktop.set_screens([laptop, bare_monitor])
  }

  _ = desktop.set_screens([laptop])
  for _ in 0..2 {
    expect desktop.report("editor", editor) == editor_at(220, 60)
  }

  expect desktop.report("editor", editor) == editor_at(1340, 300)
}

test "Changes count among the latest 16 rectangles that a window awaits" {
  (later_changes, expected) = each((15, editor_at(235, 60)), (16, editor_at(220, 60)))
  var desktop = with_editor()
  for shift in 0..=later_changes {
    shifted = Screen { ..laptop, bounds: rect(shift, 0, 1440, 900) }
    expect desktop.set_screens([shifted]).size == 1
    expect desktop.set_screens([shifted]).is_empty()  // This takes none of the 16 places.
  }

  expect desktop.report("editor", editor_at(220, 60)) == expected
}

test "no earlier echo is awaited once a window is closed" {
  var desktop = unplugged_editor()
  desktop.close("editor")
  _ = desktop.open("editor", 1000, 800)
  expect desktop.report("editor", editor_at(220, 60)) == editor_at(220, 60)
}

test "moving or docking a window to where it already is uses up no echo" {
  var desktop = Desktop([laptop, bare_monitor])
  _ = desktop.add("mail", rect(1440, 0, 1280, 1440))
  _ = desktop.set_screens([laptop])
  _ = desktop.set_screens([paneled_laptop])
  _ = desktop.move("mail", rect(0, 24, 720, 836))
  _ = desktop.dock("mail", :left)
  expect desktop.report("mail", rect(0, 24, 720, 876)) == rect(0, 24, 720, 836)
}

const monitor_left = rect(1440, 0, 1280, 1440)
const monitor_right = rect(2720, 0, 1280, 1440)
const laptop_left = rect(0, 24, 720, 876)

test "a window that's docked twice before an echo comes stays where it was docked last" {
  var desktop = with_editor()
  _ = desktop.dock("editor", :left)
  _ = desktop.dock("editor", :right)
  for echo in [monitor_left, monitor_right] {
    expect desktop.report("editor", echo) == monitor_right and desktop.docked_to("editor") == :right
  }

  expect desktop.report("editor", monitor_left) == monitor_left
  expect desktop.docked_to("editor") == :left
}

test "the echo of a dock doesn't cost a window that dock, even once its screen has gone" {
  var desktop = with_editor()
  _ = desktop.dock("editor", :left)
  expect desktop.set_screens([laptop]).map(change => change.to) == [laptop_left]
  expect desktop.report("editor", monitor_left) == laptop_left
  expect desktop.docked_to("editor") == :left
  expect desktop.set_screens([laptop, bare_monitor]).map(change => change.to) == [monitor_left]
}

test "the echoes of a rescue and of opening are still awaited after docking" {
  var desktop = with_editor()
  expect desktop.set_screens([laptop]).map(change => change.to) == [editor_at(220, 60)]
  expect desktop.open("chat", 400, 200) == rect(0, 700, 400, 200)
  _ = desktop.dock("editor", :left)
  _ = desktop.dock("chat", :right)
  expect desktop.report("editor", editor_at(220, 60)) == laptop_left
  expect desktop.report("chat", rect(0, 700, 400, 200)) == rect(720, 24, 720, 876)
  expect desktop.docked_to("editor") == :left and desktop.docked_to("chat") == :right
  expect desktop.set_screens([laptop, bare_monitor]).is_empty()
}

test "a rectangle that was pulled into reach awaits its echo" {
  var desktop = with_editor()
  too_high = editor_at(2220, -50)
  match each(0..3) {
    0 => expect desktop.move("editor", too_high) == editor_at(2220, 0)
    1 => expect desktop.report("editor", too_high) == editor_at(2220, 0)
    else => {
      desktop.close("editor")
      expect desktop.add("editor", too_high) == editor_at(2220, 0)
    }
  }

  expect desktop.set_screens([laptop]).map(change => change.to) == [editor_at(220, 24)]
  expect desktop.report("editor", editor_at(2220, 0)) == editor_at(220, 24)
  expect desktop.set_screens([laptop, bare_monitor]).map(change => change.to)
    == [editor_at(2220, 0)]
}

test "a move that's pulled into reach ends the wait for earlier echoes" {
  var desktop = unplugged_editor()
  expect desktop.move("editor", editor_at(100, -50)) == editor_at(100, 24)
  expect desktop.report("editor", editor_at(220, 60)) == editor_at(220, 60)
}

test "a pull back to where the window already was awaits an echo, and isn't a move" {
  var desktop = Desktop([laptop, bare_monitor])
  _ = desktop.add("editor", editor_at(2220, 0))
  expect desktop.set_screens([laptop]).map(change => change.to) == [editor_at(220, 24)]
  expect desktop.move("editor", editor_at(220, -50)) == editor_at(220, 24)
  _ = desktop.set_screens([laptop, bare_monitor])
  for _ in 0..2 {
    expect desktop.report("editor", editor_at(220, 24)) == editor_at(2220, 0)
  }

  expect desktop.report("editor", editor_at(220, 24)) == editor_at(220, 24)
}

test "docking a window where it already is awaits no echo" {
  var desktop = Desktop([laptop])
  expect desktop.open("editor", 720, 876) == laptop_left
  _ = desktop.dock("editor", :left)
  _ = desktop.dock("editor", :full)
  expect desktop.report("editor", laptop_left) == rect(0, 24, 1440, 876)
  expect desktop.report("editor", laptop_left) == laptop_left
}

test "docks count among the latest 16 rectangles that a window awaits" {
  (later_docks, expected) = each((15, monitor_right), (16, monitor_left))
  var desktop = with_editor()
  _ = desktop.dock("editor", :left)
  for to_come in reverse 0..later_docks {
    _ = desktop.dock("editor", if to_come % 2 == 0 { :right } else { :top })
  }

  expect desktop.report("editor", monitor_left) == expected
}

// Taken for moves, these echoes would chase each other if the program applied every answer.
test "a program that applies only the answers which differ comes to rest, however late it is" {
  var desktop = with_editor()
  var echoes = List.filled_by(each(2, 16, 17, 40), number => {
    desktop.dock("editor", Dock.all[number % Dock.all.size])
  })

  docked = echoes[echoes.size - 1]
  var shown = docked
  for _ in 0..100 {
    if echoes.is_empty() { break }
    echo = echoes.remove(0)
    answer = desktop.report("editor", echo)
    if answer != echo and answer != shown {
      shown = answer
      echoes.push(answer)
    }
  }

  expect echoes.is_empty() and shown == docked and desktop.rect("editor") == docked
}
