// Times saving, loading and reopening, when each window has a place on 20 sets of three screens.
import random
import windowplace { Desktop, Edges, Rect, Screen }

fn screens(set: Int) -> List<Screen> {
  List.filled_by(3, number => Screen {
    id: "screen {number}",
    bounds: Rect { x: number * 3840, y: 0, width: 3840, height: 2160 },
    reserved: Edges { top: set },
  })
}

fn main() {
  for count in [100, 1_000, 10_000] {
    var rng = random.new(1), desktop = Desktop(screens(0))
    for number in 0..count {
      _ = desktop.add("window {number}", Rect {
        x: rng.below(3 * 3840),
        y: rng.below(2160),
        width: 300 + rng.below(1200),
        height: 200 + rng.below(800),
      })
    }

    for set in 1..20 { _ = desktop.set_screens(screens(set)) }

    start = Clock.monotonic()
    text = desktop.save()
    saved = Clock.monotonic()
    var next = Desktop.load(text, screens(0))
    loaded = Clock.monotonic()
    for id in next.away_ids() { _ = next.reopen(id, 600, 400) }
    reopened = Clock.monotonic()
    Console.print(
      "{count} windows, {text.size / 1000} kB: save {saved - start}, load {loaded - saved}, reopen all {reopened - loaded}"
    )
  }
}
