// What loading makes of a text that this release didn't write: an earlier one's, or an altered one.
import random
import windowplace { Desktop, SaveError, Screen }
import ./cells { is_docked, work_area }
import ./fixtures { bare_monitor, editor, far_projector, laptop, paneled_laptop, rect }

const laptop_text = `{"id":"laptop","bounds":{"x":0,"y":0,"width":1440,"height":900},`
  + `"work_area":{"x":0,"y":24,"width":1440,"height":876}}`

const monitor_text = `{"id":"monitor","bounds":{"x":1440,"y":0,"width":2560,"height":1440},`
  + `"work_area":{"x":1440,"y":0,"width":2560,"height":1440}}`

const both_text = "[{laptop_text},{monitor_text}]"

// Every later release has to load this, so don't edit it. Mail and the editor were added on the
// monitor, and find was opened over the editor on the laptop alone.
const version_1 = [
  `{"format":"windowplace","version":1,"title_bar":{"height":32,"grip":100},"windows":{`,
  `"mail":{"home":{"display":` + monitor_text,
  `,"rect":{"x":1440,"y":0,"width":1280,"height":1440},"dock":"left","hidden_area":"0"},`,
  `"last_screen":"laptop","places":[`,
  `[` + both_text + `,{"x":1440,"y":0,"width":1280,"height":1440}],`,
  `[[` + laptop_text + `],{"x":0,"y":24,"width":720,"height":876}]]},`,
  `"editor":{"home":{"display":` + monitor_text,
  `,"rect":{"x":2220,"y":300,"width":1000,"height":800},"hidden_area":"0"},`,
  `"last_screen":"laptop","places":[`,
  `[` + both_text + `,{"x":2220,"y":300,"width":1000,"height":800}],`,
  `[[` + laptop_text + `],{"x":220,"y":60,"width":1000,"height":800}]]},`,
  `"find":{"home":{"display":` + laptop_text,
  `,"rect":{"x":520,"y":360,"width":400,"height":200},"hidden_area":"0"},`,
  `"last_screen":"laptop","followed":{"parent":"editor","perch":{`,
  `"child":{"x":520,"y":360,"width":400,"height":200},`,
  `"parent":{"x":220,"y":60,"width":1000,"height":800},`,
  `"display":` + laptop_text + `,"hidden_area":"0"}},"places":[`,
  `[[` + laptop_text + `],{"x":520,"y":360,"width":400,"height":200}]]}}}`,
].join("")

test "a save of version 1 loads" {
  var desktop = Desktop.load(version_1, [laptop, bare_monitor])
  expect desktop.away_ids() == ["mail", "editor", "find"]
  expect desktop.reopen("mail", 1, 1) == rect(1440, 0, 1280, 1440)
  expect desktop.docked_to("mail") == :left
  expect desktop.reopen("editor", 1, 1) == editor
  expect desktop.reopen("find", 1, 1, parent: "editor") == rect(2520, 600, 400, 200)
  expect desktop.set_screens([laptop]).map(change => change.to)
    == [rect(0, 24, 720, 876), rect(220, 60, 1000, 800), rect(520, 360, 400, 200)]
}

test "the same windows are still saved as that very text" {
  var desktop = Desktop([laptop, bare_monitor])
  _ = desktop.add("mail", rect(1440, 0, 1280, 1440))
  _ = desktop.add("editor", editor)
  _ = desktop.set_screens([laptop])
  _ = desktop.open("find", 400, 200, parent: "editor")
  expect desktop.save() == version_1
}

test "a line break after a save does no harm" {
  expect Desktop.load(version_1 + "\r\n", [laptop]).away_ids().size == 3
}

test "text that was altered to break a rule is refused" {
  (from, to) = each(
    // A title bar is out of reach.
    (`"y":60,"width":1000,"height":800}]`, `"y":6,"width":1000,"height":800}]`),
    ("[[" + laptop_text + "],", "[[],"),
    // A docked window doesn't fill its dock, or follows a parent.
    (`"width":720`, `"width":700`),
    (`"height":1440},"dock"`, `"height":1400},"dock"`),
    (`"dock":"left"`, `"dock":"middle"`),
    (`"mail":{`, `"mail":{` + followed_text()),
    // A child follows a parent that it didn't overlap.
    (`"child":{"x":520`, `"child":{"x":5200`),
    // Some of a window is hidden although its screen shows it all, or less than none is.
    (`800},"hidden_area":"0"`, `800},"hidden_area":"9"`),
    (`800},"hidden_area":"0"`, `800},"hidden_area":"-1"`),
    (`"hidden_area":"0"}}`, `"hidden_area":"-1"}}`),
    // Two windows have one id, or a window has two places on one set of screens.
    (`"find":{`, `"mail":{`),
    (both_text, "[{laptop_text}]"),
    // A number is out of range.
    (`"width":400`, `"width":0`),
    (`"x":2220`, `"x":2147483648`),
    (`"work_area":{"x":1440`, `"work_area":{"x":2147483647`),
  )

  expect version_1.contains(from)
  expect Desktop.load(version_1.replace(from, to), [laptop]) fails SaveError.not_a_save
}

fn followed_text() -> Text {
  start = version_1.find_bytes(`"followed"`) else panic("find has a parent")
  end = version_1.find_bytes(`}},"places"`) else panic("its places come next")
  version_1[start..end] + "}},"
}

const odd_numbers: List<Text> = ["0", "1", "-1", "25", "720", "1441", "2147483647", "-2147483648"]

// Replaces one of the text's numbers, or cuts out or repeats a piece of it.
fn altered(text: Str, edit rng: random.Rng) -> Text {
  var start = rng.below(text.size)
  if rng.below(4) == 0 {
    return text[..start] + text[(start + rng.below(200) - 100).clamp(0, text.size)..]
  }

  start += text.bytes[start..].find_where(byte => byte.is_digit()) else return text
  end = start + (text.bytes[start..].find_where(byte => not byte.is_digit()) else 0)
  text[..start] + odd_numbers[rng.below(odd_numbers.size)] + text[end..]
}

fn expect_rules(desktop: Desktop, screens: [Screen]) {
  areas = screens.map(work_area)
  for id in desktop.ids() {
    window = desktop.rect(id) else panic("it's open")
    expect areas.any(area => {
      min(window.x + window.width, area.x + area.width) - max(window.x, area.x)
          >= min(100, window.width)
        and area.y <= window.y <= area.y + area.height - min(32, window.height)
    })

    if desktop.docked_to(id) is some(dock) {
      expect areas.any(area => is_docked(window, dock, area))
    }
  }
}

test "altered text is refused, or gives a desktop that keeps the rules" (seed: u64) {
  var rng = random.new(seed)
  sets: List<List<Screen>> = [[laptop], [laptop, bare_monitor], [paneled_laptop], [far_projector]]
  header = version_1[..version_1.find_bytes(`"mail"`) else panic("mail is saved")]
  for _ in 0..20 {
    var windows: Text = version_1[header.size..]
    for _ in 0..=rng.below(3) { windows = altered(windows, edit rng) }
    screens = sets[rng.below(sets.size)]
    var desktop = Desktop.load(header + windows, screens) catch SaveError(_) { continue }
    for id in desktop.away_ids() { _ = desktop.reopen(id, 1, 1, desktop.ids().last()) }
    expect_rules(desktop, screens)

    before = desktop.ids().filter_map(id => desktop.rect(id))
    for others in sets + [screens] {
      _ = desktop.set_screens(others)
      expect_rules(desktop, others)
    }

    expect desktop.ids().filter_map(id => desktop.rect(id)) == before
    expect Desktop.load(desktop.save(), screens).away_ids() == desktop.ids()
  }
}
