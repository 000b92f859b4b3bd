# windowplace

A Stet package that finds the least covered spot for a new window, rescues windows when a screen
disappears, and puts them back when it returns, even in a later run. It only works out rectangles,
and your program applies them, so it suits any window system.

## A first program

Make a new program, and add this package to it.

```sh
stet new app tool empty
cd app
stet add PATH/TO/THIS/FOLDER desktop/windowplace
```

Put the following in src/main.stet, and run it with `stet run`. It opens an editor beside a mail
window, docks it on the monitor, and then unplugs that monitor and plugs it in again.

```stet
import desktop/windowplace { Desktop, Edges, Rect, Screen }

fn main() {
  laptop = Screen {
    id: "laptop",
    bounds: Rect { x: 0, y: 0, width: 1440, height: 900 },
    reserved: Edges { top: 24 },
  }

  monitor = Screen { id: "monitor", bounds: Rect { x: 1440, y: 0, width: 2560, height: 1440 } }
  var desktop = Desktop([laptop, monitor])  // The primary screen comes first.

  _ = desktop.add("mail", Rect { x: 0, y: 24, width: 700, height: 500 })
  Console.print("editor opens as {desktop.open("editor", 600, 400)}")
  _ = desktop.dock("editor", :right, screen: "monitor")

  for change in desktop.set_screens([laptop]) { Console.print("rescue {change.id}: {change.to}") }
  for change in desktop.set_screens([laptop, monitor]) {
    Console.print("restore {change.id}: {change.to}")
  }
}
```

It prints these lines.

    editor opens as 600x400 at (700, 24)
    rescue editor: 720x876 at (720, 24)
    restore editor: 1280x1440 at (2720, 0)

demo/main.stet is a longer program, which draws each step as text. In this folder, build it with
`stet build demo/main.stet -o tmp/demo`, and run `tmp/demo`.

## Starting and quitting

To keep windows from one run to the next, load at the start, `reopen` each window, and save as you
quit. The program below plays three runs: at a desk, on the laptop alone, and at the desk again. It
writes files, so it only builds once its package.stet has this line under `limits src/main.stet`.

```text
  may edit windows.json, windows.json.refused
```

```stet
import io
import desktop/windowplace { Desktop, Edges, Rect, SaveError, Screen }

fn start(screens: [Screen]) -> Desktop {
  text = io.read_text("windows.json") catch e {
    if e.reason is :missing { return Desktop(screens) }
    if e.reason is not :not_utf8 { fail e }  // A file that can't be read may still be good.
    Log.line("starting afresh: {e}")
    return start_afresh(screens)
  }

  // A ScreenError passes on, since the text is still good for when there are screens.
  Desktop.load(text, screens) catch SaveError(e) {
    Log.line("starting afresh: {e}")
    start_afresh(screens)
  }
}

fn start_afresh(screens: [Screen]) -> Desktop {
  io.rename("windows.json", "windows.json.refused")  // A later release may be able to load it.
  Desktop(screens)
}

fn run(screens: [Screen]) {
  var desktop = start(screens)
  is_first_run = not desktop.away_ids().has("editor")
  Console.print("editor is {desktop.reopen("editor", 600, 400)}")
  if is_first_run {
    // The user drags it to the monitor.
    _ = desktop.move("editor", Rect { x: 2220, y: 300, width: 1000, height: 800 })
  }

  io.save("windows.json", desktop.save())  // Quit, with the windows still open.
}

fn main() {
  laptop = Screen {
    id: "laptop",
    bounds: Rect { x: 0, y: 0, width: 1440, height: 900 },
    reserved: Edges { top: 24 },
  }

  monitor = Screen { id: "monitor", bounds: Rect { x: 1440, y: 0, width: 2560, height: 1440 } }
  run([laptop, monitor])
  run([laptop])
  run([laptop, monitor])
}
```

The first time, when there's no windows.json yet, it prints these lines.

    editor is 600x400 at (0, 24)
    editor is 1000x800 at (220, 60)
    editor is 1000x800 at (2220, 300)

- **Put a window away if it may come back under the same id,** as a main window, a palette or a
  document may. **Close it if it's gone for good,** as an alert is, or its document was deleted. A
  window that's away takes up memory, and room in every save, until you close it.
- **Bring a window back with `reopen`,** which also opens one that was never seen. `add` and `open`
  start afresh, and forget what was kept. Reopen a parent before its children, and name it again.
- **Save before you take your windows down.** Closing them forgets them, and putting a parent away
  first costs its children their parent.

## Windows that land on one corner

Windows of one size that were centered on two screens would be rescued to the same spot, and one
would hide the other. So if a window's own screen is gone, and its top left corner would be exactly
on an older window's, it steps right and down by the title bar's height until it's on none. That
happens in `set_screens`, and in `reopen`, where every open window is older. It keeps its size, even
if it then hangs over the screen's edge, and still goes back when its own screen returns.

Two windows can still share a corner. Adding, opening and moving step nothing, and the younger one
doesn't step if:

- its own screen is attached
- it's docked
- it's a child that goes with its parent
- it has a remembered place on these screens
- another step would put its title bar out of reach

## Calls

| Call | What it does |
|-|-|
| `Desktop(screens, title_bar)` | Starts with no windows. The optional `TitleBar { height: 32, grip: 100 }` says how much of a window's top has to be inside one screen's work area, which is what its reserved edges leave. |
| `add(id, rect, parent)` | Takes charge of an existing window. The parent is optional. |
| `open(id, width, height, parent)` | Places a new window where it covers least, or centered over its parent if it has one. |
| `move(id, rect)` | Records that the user has moved or resized a window. |
| `report(id, rect)` | Takes what the window system says, when you can't tell who moved the window. An echo leaves the window as it is, and anything else goes to `move`. |
| `dock(id, to, screen)` | Docks a window to `:left`, `:right`, `:top`, `:bottom`, a corner such as `:top_left`, or `:full`. The screen is optional. |
| `close(id)` | Forgets a window, whether it's open or away. |
| `put_away(id)` | Closes a window, but keeps its dock and its place on each set of screens. |
| `reopen(id, width, height, parent)` | Brings back a window that's away, at its place on these screens or else where a change of screens would send it. The size is only for an id that isn't away, which is just opened. |
| `save()` | Returns text that holds the title bar's size and every window, open or away. |
| `Desktop.load(text, screens)` | Starts from that text, with all its windows away. |
| `set_screens(screens)` | Returns a `Change { id, from, to }` for each window that has to move or be resized. |
| `rect(id)`, `docked_to(id)`, `ids()` | Say where an open window is, what it's docked to, and which windows are open. |
| `away_ids()` | Lists the windows that are away, earliest first. |

- **Apply the rectangle** that `open`, `reopen` and `dock` return.
- **Apply what `report` returns only if it differs from what you reported,** and likewise for `add`
  and `move`. It differs if yours would put the title bar out of reach, or was a late echo. The
  window may have gone on since the report, so applying the same rectangle could send it back, and
  set off echoes that never end.
- **Call `move` if you know that the user did it, and `report` if you can't tell,** once any drag
  has ended. The window system echoes each rectangle that you apply, perhaps after the screens have
  changed again. `move` would take that for the user's doing, and forget the window's places.
- **`report` has to guess.** It takes a rectangle for an echo if it's exactly one of the latest 16
  that the window was sent to, and is still awaited (NOTES.md). A window is sent somewhere by a
  `Change`, by opening or reopening, by docking where it isn't already, and by having its title bar
  pulled into reach. The guess fails in these ways:
  - If the user puts a window on exactly such a rectangle, the move is missed. That's likelier if
    the window system leaves out an echo, as it may for a window that has just opened.
  - If the window system alters a rectangle before echoing it, as for a minimum size, that counts as
    a move.
  - So can an echo that comes twice, out of order, more than 16 behind, or after the window was
    moved, closed or put away. One may come twice if you apply a rectangle that the window already
    has.
- **If the window system moves windows itself** when a screen goes, don't pass that to either call,
  or they won't be restored. Call `set_screens`, and then apply `rect(id)` to them.
- **Give a screen the same id each time,** such as its serial number or its connector's name.
- **Use one unit for all screens.** Rectangles include the title bar, and their numbers have to fit
  in 32 signed bits. A width or a height has to be at least 1, so leave out an empty screen or
  window, or your own code will panic as it builds the `Rect`.
- A call fails with a `WindowError` for an id that's unknown or already in use, and with a
  `ScreenError` if two screens share an id, one ends beyond 32 bits, or none is usable. You can
  ignore `:no_usable_screen`, as when a laptop's lid is closed, and the windows wait where they are.
- `load` fails with a `SaveError` for the text, which is `:unknown_version` or else `:not_a_save`,
  and with a `ScreenError` for the screens.

Arrangements are kept in memory and in each save, until their window is moved or forgotten. Each
takes about 200 bytes a window with one screen, so if a virtual screen is being resized, wait for
its final size. NOTES.md has the finer rules.

On three crowded 4K screens, `open` takes about 0.2 ms with 100 windows and 10 ms with 1,000, and
`set_screens` takes under 1 ms (bench/main.stet), even if all 1,000 land on one corner. With 1,000
windows that each have a place on 20 sets of three screens, a save is 9 MB, and takes about 20 ms to
write and 30 ms to load (test/saving.stet).

## What's proved

A window *belongs* where it was opened or the user last put it, and that screen is its *own*. Its
*place* on a set of screens is where it last was on them. A child *goes with* its parent if it isn't
docked, and they overlapped when the user last put either somewhere. Reopening can start or end that
too, and NOTES.md has the details.

Opening, moving and docking
- After every call, each open window's title bar is reachable on one of the screens that were last
  accepted. `add` and `move` keep the size, and return the nearest rectangle that's in reach.
- A new window lies inside one screen's work area.
- A new window without a parent covers as little as it could inside any one work area, and so covers
  nothing if one has an empty spot that's large enough. It's only shrunk if it's too large for
  them all, and then what's proved is just that it keeps as much of its area as any allows.
- A new child overlaps its parent, and is as near to centered as the parent's screen allows.
- `dock` uses the screen that you name, or else the one that shows the most of the window. `add` and
  `move` count a window as docked just when they put it where it fills a dock on some screen.

When the screens change
- No window is lost, each `Change` is true, and no window moves without one. Each window has at most
  one, oldest first. Calls other than `set_screens` move no window but their own.
- A docked window stays docked, and fills its half or corner of some screen.
- When the same screens return, in any order, a window is back exactly where it was, unless it was
  moved, docked or forgotten in between (proved.stet). Their ids, rectangles and reserved edges all
  have to match. An awaited echo isn't a move, and nor is putting away, saving, loading or
  reopening. A window that was moved has no old place to go back to.
- A child that has no place on the new screens, and goes with its parent, ends up on that parent's
  screen. But if the parent is unchanged on its screen, the child lies over it as before where it
  can, even if it was shrunk. The one exception is that a shrunken child still moves inside its
  parent's screen if that makes it larger, and shortens neither side. "As before" means as when the
  user last put either of them, or as it reopened if that was later. "Where it can" means that its
  title bar is in reach, and no more of it is hidden than was then.
- Any other window with no place there goes to its own screen, or else stays on its present one, or
  else goes to the primary one. Unless it's docked, it keeps the distance from the corner, or the
  share of the free space, that it has where it belongs.
- Such a window then steps if its own screen is gone and it isn't docked. It goes to the first
  corner that no older window ends up on, or as far toward that as leaves its title bar in reach. It
  keeps its size and where it belongs. No other window steps.

Echoes
- While a window stays open and isn't dragged, echoes that come once each, in order and at most 16
  behind never move it, or cost it its dock or a place (proved.stet). That's for a window system
  which echoes just the rectangles that change a window, and no echo may date from before a drag.
- The latest 16 rectangles that a window was sent to are awaited, until they or later ones are
  echoed, or it's moved, closed or put away. Docking doesn't end that wait.
- Reporting an awaited echo returns the window's present rectangle, and changes nothing but what
  that window awaits. Any other report does just what `move` does.

Parents
- An open window keeps its parent until that parent is closed or put away.
- If a child stops going with its parent while it's on another screen than its own, and its own is
  attached, it then belongs where it is. That includes one that reopens without that parent, or off
  it. Nothing else changes where a window belongs, except moving or docking that window.

Putting away and saving
- Putting a window away does to the open ones just what closing it does. It keeps its dock, where it
  belongs and all its places, and nothing alters those until it's reopened or forgotten.
- A window that was away reopens as the youngest, with its dock and all its places, and awaits one
  echo. It goes to its place on these screens. If it has none, it follows the parent that it was
  going with, if you name that one again, or else is placed as when the screens change. For an id
  that isn't away, `reopen` does just what `open` does.
- A window that was away, and wasn't going with the parent that it reopens with, starts to go with
  it only if they overlap and each is exactly where it belongs, with its own screen attached.
- What `save` returns always loads, unless the screens are refused. It gives the same title bar, and
  every window away, in the order that NOTES.md gives, with its dock, its places and the parent that
  it was going with.

Failures
- A call fails only for the reasons under "Calls", and then changes nothing.
- No call panics, so no sum overflows and no index is out of range.

These rules hold whatever text was loaded, because `load` checks at run time that it has what the
proofs assume. No other call relies on such a check. But there's no checksum, so an altered text
that passes loads as it reads. It may put a window somewhere else, or change the title bar's size,
and "reachable" then means by that size, even if it's a single unit.

The proofs stop at the rectangles that are returned. They say nothing about time or memory, or about
whether your program applies those rectangles.

## What's only tested

- Measuring how much of a window one screen shows, and how much no screen does. The proofs about
  docking, rescues and children take those two numbers as given.
- Just where on its parent's screen a child goes when it follows its parent.
- That screens stay in the order that you listed them, so that the first is the primary one.
- That a program which applies only the answers that differ comes to rest when its echoes are more
  than 16 behind.
- Which of two equally good spots wins, and which way an odd length is rounded.
- That an earlier rescue makes no difference to where a window goes, except to choose among several
  screens when its own has gone, or where a child's parent then left it.
- That closing, moving or docking other windows off one never makes it leave its screen when one
  more screen is plugged in, if it would have stayed where it was.
- That every window shifts with screens that all shift together.
- Which screen a docked window belongs to, if it fills its dock on two that overlap and you named
  neither.
- That a window which is too large for every screen still covers as little as it can.
- That an unusable screen doesn't make a known set look new.
- That text which is empty, cut short, of an unknown version or not a save is refused, and that a
  save of version 1 still loads (tests/texts.tests). saved/ records the types that it's made of.
- That the program under "Starting and quitting" sets aside a file that's cut short or isn't UTF-8
  text, and fails on one that it can't read (test/starting.sh).
- Which error a refused call gives, and its wording.

Random sessions on tiny screens check the rules after every step (tests/sessions.tests), and compare
every answer with a plain version that tries every position (tests/plain.tests). Randomly altered
saves have to be refused or keep the rules (tests/texts.tests).
