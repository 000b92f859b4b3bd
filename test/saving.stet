// 1,000 windows, each with a place on 20 sets of three screens, have to save and load within a
// second. Time is simulated in a test, so this is a script.
import random
import windowplace { Desktop, Edges, Rect, Screen }

fn screens(set: Int) -> List<Screen> {
  List.filled_by(3, number => Screen {
    id: "screen {number}",
    bounds: Rect { x: number * 3840, y: 0, width: 3840, height: 2160 },
    reserved: Edges { top: set },
  })
}

fn main() -> u8 {
  var rng = random.new(1), desktop = Desktop(screens(0))
  for number in 0..1_000 {
    _ = desktop.add("window {number}", Rect {
      x: rng.below(3 * 3840),
      y: rng.below(2160),
      width: 300 + rng.below(1200),
      height: 200 + rng.below(800),
    })
  }

  for set in 1..20 { _ = desktop.set_screens(screens(set)) }

  start = Clock.monotonic()
  text = desktop.save()
  saved = Clock.monotonic()
  var next = Desktop.load(text, screens(19))
  loaded = Clock.monotonic()
  Console.print("{text.size / 1000} kB: save {saved - start}, load {loaded - saved}")

  for id in next.away_ids() { _ = next.reopen(id, 600, 400) }
  for set in 0..20 {
    if next.set_screens(screens(set)) != desktop.set_screens(screens(set)) {
      Log.line("the loaded windows go elsewhere on set {set}")
      return 1
    }
  }

  if loaded - start < 1s { 0 } else { 1 }
}
