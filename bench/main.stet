// Times the two calls that do real work, on three crowded 4K screens.
import random
import windowplace { Desktop, Rect, Screen }

fn screen(number: Int) -> Screen {
  Screen {
    id: "screen {number}",
    bounds: Rect { x: number * 3840, y: 0, width: 3840, height: 2160 },
  }
}

fn main() {
  all = [screen(0), screen(1), screen(2)]
  for count in [100, 1_000, 10_000] {
    var rng = random.new(1), desktop = Desktop(all)
    for number in 0..count {
      _ = desktop.add("window {number}", Rect {
        x: rng.below(3 * 3840),
        y: rng.below(2160),
        width: 300 + rng.below(1200),
        height: 200 + rng.below(800),
      })
    }

    start = Clock.monotonic()
    _ = desktop.open("new", 1200, 900)
    opened = Clock.monotonic()
    _ = desktop.set_screens(all[..1])
    rescued = Clock.monotonic()
    _ = desktop.set_screens(all)
    restored = Clock.monotonic()
    Console.print(
      "{count} windows: open {opened - start}, rescue {rescued - opened}, restore {restored - rescued}"
    )
  }
}
