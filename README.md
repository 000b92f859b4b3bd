# windowplace

A Stet package that finds the least covered spot for a new window, rescues windows when a screen
disappears, and puts them back when it returns. It only works out rectangles, and your program
applies them, so it suits any window system.

Add it to a program with `stet add PATH/TO/THIS/FOLDER desktop/windowplace`.

```stet
import desktop/windowplace { Desktop, Edges, Rect, Screen }

fn main() {
  laptop = Screen {
    id: "laptop",
    bounds: Rect { x: 0, y: 0, width: 1440, height: 900 },
    reserved: Edges { top: 24 },
  }

  monitor = Screen { id: "monitor", bounds: Rect { x: 1440, y: 0, width: 2560, height: 1440 } }
  var desktop = Desktop([laptop, monitor])  // The primary screen comes first.

  _ = desktop.add("mail", Rect { x: 0, y: 24, width: 700, height: 500 })
  Console.print("editor opens as {desktop.open("editor", 600, 400)}")
  _ = desktop.dock("editor", :right, screen: "monitor")

  for change in desktop.set_screens([laptop]) { Console.print("rescue {change.id}: {change.to}") }
  for change in desktop.set_screens([laptop, monitor]) {
    Console.print("restore {change.id}: {change.to}")
  }
}
```

    editor opens as 600x400 at (700, 24)
    rescue editor: 720x876 at (720, 24)
    restore editor: 1280x1440 at (2720, 0)

demo/main.stet is a longer program, which draws each step as text. Build it with
`stet build demo/main.stet -o tmp/demo`, and run `tmp/demo`.

## Calls

| Call | What it does |
|-|-|
| `Desktop(screens, title_bar)` | Starts with no windows. The optional `TitleBar { height: 32, grip: 100 }` says how much of a window's top has to be inside one screen's work area, which is what its reserved edges leave. |
| `add(id, rect, parent)` | Takes charge of an existing window. The parent is optional. |
| `open(id, width, height, parent)` | Places a new window where it covers least, or centered over its parent if it has one. |
| `move(id, rect)` | Records that the user has moved or resized a window. |
| `dock(id, to, screen)` | Docks a window to `:left`, `:right`, `:top`, `:bottom`, a corner such as `:top_left`, or `:full`. The screen is optional. |
| `close(id)` | Forgets a window. |
| `set_screens(screens)` | Returns a `Change { id, from, to }` for each window that has to move or be resized. |
| `rect(id)`, `docked_to(id)`, `ids()` | Say where a window is, what it's docked to, and which windows there are. |

- **Apply the rectangle** that `add`, `open`, `move` and `dock` return. It differs from the one that
  you gave if that would put the title bar out of reach.
- **Only report the user's moves,** once the drag has ended. The echo of a `Change` is harmless. But
  if the window system moves windows itself when a screen goes, don't report that, or they won't be
  restored. Call `set_screens`, and then apply `rect(id)` to them.
- **Give a screen the same id each time,** such as its serial number or its connector's name.
- **Use one unit for all screens.** Rectangles include the title bar, and their numbers have to fit
  in 32 signed bits.
- A call fails with a `WindowError` for an id that's unknown or already in use, and with a
  `ScreenError` if two screens share an id, one ends beyond 32 bits, or none is usable. You can
  ignore `:no_usable_screen`, as when a laptop's lid is closed, and the windows wait where they are.

Arrangements are kept in memory, for as long as the `Desktop` is. NOTES.md has the finer rules.

On three crowded 4K screens, `open` takes about 0.2 ms with 100 windows and 10 ms with 1,000, and
`set_screens` takes under 1 ms (bench/main.stet).

## What's proved

- After every call, each window's title bar is reachable on one of the screens that you gave.
- A new window lies inside one screen's work area. If it has no parent and some screen has room for
  it, it isn't shrunk, and no position on any screen covers less. If an empty spot is large enough,
  it covers nothing.
- Giving `set_screens` the same screens again, in any order, puts a window back exactly where it
  was, whatever happened in between, unless that window was moved, docked or closed (proved.stet).
- A docked window stays docked when the screens change, and fills its half or corner of some screen.
- `set_screens` loses no window, each `Change` is true, and no window moves without one. The other
  calls move no window but their own.
- A call fails only for the reasons above, and then changes nothing.
- No sum overflows, and no index is out of range.

## What's only tested

- Which screen a window is rescued to or docked on, and the relative place of one that isn't docked.
- That `add` and `move` notice a window that the window system has docked.
- That a child opens over its parent, and travels with it.
- Which spot wins a tie, and how a window is shrunk when no screen is large enough.

Random sessions on tiny screens also compare the package with checks that try every position. A few
assumptions, such as that a parent is older than its children, are checked at run time, and the
package panics if one is false.
