# windowplace

This is a Stet package for desktop programs, whose windows have to open sensibly on whatever screens
are attached today. It finds the least covered spot for a new window, rescues windows when a screen
disappears, and puts them back when it returns, even in a later run. It only works out rectangles,
and your program applies them, so it suits any window system.

## A first program

Make a new program, and add this package to it. Adding it may take a minute or two the first time.

```sh
stet new app tool empty
cd app
stet add PATH/TO/THIS/FOLDER desktop/windowplace
```

Put the following in src/main.stet, and run it with `stet run`. It opens an editor beside a mail
window, docks it on the monitor, and then unplugs that monitor and plugs it in again.

```stet
import desktop/windowplace { Desktop, Edges, Rect, Screen }

fn main() {
  laptop = Screen {
    id: "laptop",
    bounds: Rect { x: 0, y: 0, width: 1440, height: 900 },
    reserved: Edges { top: 24 },
  }

  monitor = Screen { id: "monitor", bounds: Rect { x: 1440, y: 0, width: 2560, height: 1440 } }
  var desktop = Desktop([laptop, monitor])  // The primary screen comes first.

  _ = desktop.add("mail", Rect { x: 0, y: 24, width: 700, height: 500 })
  Console.print("editor opens as {desktop.open("editor", 600, 400)}")
  _ = desktop.dock("editor", :right, screen: "monitor")

  for change in desktop.set_screens([laptop]) { Console.print("rescue {change.id}: {change.to}") }
  for change in desktop.set_screens([laptop, monitor]) {
    Console.print("restore {change.id}: {change.to}")
  }
}
```

It prints these lines.

    editor opens as 600x400 at (700, 24)
    rescue editor: 720x876 at (720, 24)
    restore editor: 1280x1440 at (2720, 0)

demo/main.stet is a longer program, which draws each step as text. In this folder, build it with
`stet build demo/main.stet -o tmp/demo`, and run `tmp/demo`.

## Where windows go

A screen's *work area* is what's left once panels and menu bars have reserved its edges. A title bar
is *in reach* if its whole height, and enough of its width to grab, are inside one work area.

A window *belongs* where it was opened or the user last put it, and the screen there is its *own
screen*. Its *place* on a set of screens is where it last was while those were attached. Moving or
docking a window makes it forget its places.

A window may be the child of another, as a dialog is. A child *goes with* its parent if it isn't
docked, and the two overlapped when the user last put either of them somewhere.

When the screens change, the first of these that applies decides where each window goes.

1. If it has a place on these screens, it goes back to exactly there.
2. If it goes with its parent, it follows that parent.
3. Otherwise it's *rescued*. It goes to its own screen, or else stays on its present one, or else
   goes to the primary one. There it keeps its dock, or the relative position that it has where it
   belongs.

Two rescued windows could land on the same spot, and one would hide the other. So if a rescued
window isn't docked and its own screen is gone, it *steps* right and down, by the title bar's
height, until its top left corner is on no older window's, or as far as its title bar stays in
reach.

A window that's *put away* is closed, but keeps its dock and its places. It reopens by the same
three rules. NOTES.md has the finer points, such as what becomes of a child whose parent leaves it.

## Starting and quitting

To keep windows from one run to the next, load at the start, `reopen` each window, and save as you
quit. The program below plays three runs: at a desk, on the laptop alone, and at the desk again. It
writes files, so it only builds once its package.stet has this line under `limits src/main.stet`.

```text
  may edit windows.json, windows.json.refused
```

```stet
import io
import desktop/windowplace { Desktop, Edges, Rect, SaveError, Screen }

fn start(screens: [Screen]) -> Desktop {
  text = io.read_text("windows.json") catch e {
    if e.reason is :missing { return Desktop(screens) }
    if e.reason is not :not_utf8 { fail e }  // A file that can't be read may still be good.
    Log.line("starting afresh: {e}")
    return start_afresh(screens)
  }

  // A ScreenError passes on, since the text is still good for when there are screens.
  Desktop.load(text, screens) catch SaveError(e) {
    Log.line("starting afresh: {e}")
    start_afresh(screens)
  }
}

fn start_afresh(screens: [Screen]) -> Desktop {
  io.rename("windows.json", "windows.json.refused")  // A later release may be able to load it.
  Desktop(screens)
}

fn run(screens: [Screen]) {
  var desktop = start(screens)
  is_first_run = not desktop.away_ids().has("editor")
  Console.print("editor is {desktop.reopen("editor", 600, 400)}")
  if is_first_run {
    // The user drags it to the monitor.
    _ = desktop.move("editor", Rect { x: 2220, y: 300, width: 1000, height: 800 })
  }

  io.save("windows.json", desktop.save())  // Quit, with the windows still open.
}

fn main() {
  laptop = Screen {
    id: "laptop",
    bounds: Rect { x: 0, y: 0, width: 1440, height: 900 },
    reserved: Edges { top: 24 },
  }

  monitor = Screen { id: "monitor", bounds: Rect { x: 1440, y: 0, width: 2560, height: 1440 } }
  run([laptop, monitor])
  run([laptop])
  run([laptop, monitor])
}
```

The first time, when there's no windows.json yet, it prints these lines.

    editor is 600x400 at (0, 24)
    editor is 1000x800 at (220, 60)
    editor is 1000x800 at (2220, 300)

- **Put a window away if it may come back under the same id,** as a main window, a palette or a
  document may. **Close it if it's gone for good,** as an alert is, or its document was deleted. A
  window that's away takes up memory, and room in every save, until you close it.
- **Bring a window back with `reopen`,** which also opens one that was never seen. `add` and `open`
  start afresh, and forget what was kept. Reopen a parent before its children, and name it again.
- **Save before you take your windows down.** Closing them forgets them, and putting a parent away
  first costs its children their parent.

## Calls

windowplace.stet has each call's signature, and the claims that are proved of it.

| Call | What it does |
|-|-|
| `Desktop(screens, title_bar)` | Starts with no windows. List the primary screen first. The optional `TitleBar { height: 32, grip: 100 }` says how much of a window's top has to be in a work area. |
| `add(id, rect, parent)` | Takes charge of an existing window. The parent is optional. |
| `open(id, width, height, parent)` | Places a new window where it covers least, or centers it over its parent if it has one. |
| `move(id, rect)` | Records that the user has moved or resized a window. |
| `report(id, rect)` | Takes what the window system says, when you can't tell who moved the window. The next section explains it. |
| `dock(id, to, screen)` | Docks a window to `:left`, `:right`, `:top`, `:bottom`, a corner such as `:top_left`, or `:full`. If you name no screen, it uses the one that the window is on. |
| `close(id)` | Forgets a window, whether it's open or away. |
| `put_away(id)` | Closes a window, but keeps its dock and its places. |
| `reopen(id, width, height, parent)` | Brings back a window that's away, as the youngest. The size is only for an id that isn't away, which is just opened. |
| `save()` | Returns text that holds the title bar's size and every window, open or away. |
| `Desktop.load(text, screens)` | Starts from that text, with all its windows away. |
| `set_screens(screens)` | Returns one `Change { id, from, to }` for each window that has to move or be resized, oldest first. |
| `rect(id)`, `docked_to(id)`, `ids()` | Say where an open window is, what it's docked to, and which windows are open. |
| `away_ids()` | Lists the windows that are away, earliest first. |

- **Apply each `Change`,** and the rectangle that `open`, `reopen` or `dock` returns.
- **Apply what `add`, `move` or `report` returns only if it differs from what you gave.** It differs
  if yours was a late echo (below), or put the title bar out of reach. The window may have gone on
  since, so applying the same rectangle could send it back, and set off echoes that never end.
- **Give a screen the same id each time,** such as its serial number or its connector's name.
- **Use one unit for all screens.** Rectangles include the title bar, and their numbers have to fit
  in 32 signed bits. A width or a height has to be at least 1, so leave out an empty screen or
  window, or your own code will panic as it builds the `Rect`.

A call fails with a `WindowError` for an id that's unknown or already in use. It fails with a
`ScreenError` if two screens share an id, one ends beyond 32 bits, or none has room for a title bar.
You can ignore `:no_usable_screen`, as when a laptop's lid is closed, and the windows wait where
they are. `load` also fails with a `SaveError` for bad text, which is `:unknown_version` or else
`:not_a_save`.

## Drags and echoes

When you apply a rectangle, the window system reports it back to you, perhaps after the screens have
changed again. That report is an *echo*. `move` would take it for the user's doing, and forget the
window's places. So call `move` if you know that the user did it, and `report` if you can't tell,
in both cases once any drag has ended.

A window is *sent* to a rectangle by a `Change`, by opening or reopening, by docking where it isn't
already, and by having its title bar pulled into reach. Each of its latest 16 such rectangles
*awaits* one echo. If a report is exactly one of those, `report` leaves the window as it is, and
returns its present rectangle. It passes any other report to `move`.

## Limits

- **Keep full-screen and minimized windows from `report` and `move`.** Their title bars look out of
  reach, so they're pulled into reach, and lose their places.
- **If the window system moves windows itself** when a screen goes, don't pass that to either call,
  or they won't be restored. Call `set_screens`, and then apply `rect(id)` to them.
- **A drag that's reported after its screen has gone** leaves the window at the edge of a screen
  that's left. That counts as a move, so the window isn't restored when the screen returns.
- **`report` has to guess,** and the guess fails in these ways.
  - If the user puts a window on exactly a rectangle that awaits an echo, the move is missed. That's
    likelier if the window system leaves out an echo, as it may for a window that has just opened.
  - If the window system alters a rectangle before echoing it, as for a minimum size, that counts as
    a move.
  - So can an echo that comes twice, out of order, more than 16 behind, or after the window was
    moved, closed or put away. One may come twice if you apply a rectangle that the window already
    has.
- **A dialog that's put away reopens at its old place,** even if its parent has moved since.
- **Two windows can still share a corner.** Adding, opening and moving step nothing. Nor does a
  window step if it's docked, goes with its parent, has a place on these screens or has its own
  screen attached. One near an edge may have no room for the steps that it needs.
- **A save has no checksum.** Text that was altered is refused if it breaks a rule, and otherwise
  loads as it reads. It may put a window somewhere else, or change the title bar's size, and "in
  reach" then goes by that size, even if it's a single unit.
- **If a save's title bar was altered to be larger than any screen,** `load` blames the screens,
  with `:no_usable_screen`. The program under "Starting and quitting" then fails on every run, until
  that file is removed.
- **Places are kept until their window is moved or forgotten,** both in memory and in each save.
  Each takes about 200 bytes with one screen, so if a virtual screen is being resized, wait for its
  final size.

On three crowded 4K screens, `open` takes about 0.2 ms with 100 windows and 10 ms with 1,000, and
`set_screens` takes under 1 ms (bench/main.stet), even if all 1,000 land on one corner. With 1,000
windows that each have a place on 20 sets of three screens, a save is 9 MB, and takes about 20 ms to
write and 30 ms to load (test/saving.stet).

## What's proved

The compiler proves these for every input. The exact wording is in the claims of windowplace.stet
and proved.stet.

- After every call, each open window's title bar is in reach.
- A new window opens inside one work area. If it has no parent and fits on some screen, it covers as
  little as it could, and so covers nothing if there's an empty spot that's large enough. A new
  child is as near to centered over its parent as the parent's screen allows.
- When the same screens return, in any order, each window is back exactly where it was, unless it
  was moved, docked or forgotten in between. Putting it away, restarting and awaited echoes make no
  difference to that.
- When the screens change, no window is lost or moves without a `Change`, and a docked window still
  fills its dock. No other call moves any window but the one that it's given.
- A window with no place on the screens is rescued, and steps, as "Where windows go" says. A child
  that goes with its parent instead lies over it as before, or else ends up on that parent's screen.
  Both hold for a window that reopens, too.
- While a window stays open and isn't dragged, echoes that come once each, in order and at most 16
  behind never move it, or cost it its dock or a place. That's for a window system which echoes just
  the rectangles that change a window, and no echo may date from before a drag.
- What `save` returns always loads, unless the screens are refused. Neither that nor putting a
  window away costs it its dock or a place.
- A call fails only for the reasons under "Calls", and then changes nothing. No call panics.

These hold whatever text was loaded, because `load` checks at run time that it has what the proofs
assume. The proofs stop at the rectangles that are returned. They say nothing about time or memory,
or about whether your program applies those rectangles.

## What's only tested

- The proofs take as given how much of a window each screen shows, and how much no screen does.
  Measuring those is only tested, and so is keeping the primary screen first.
- Tests pin the exact positions that the proofs leave open: where on its parent's screen a child
  goes when it follows, which of two equally good spots or mirrored screens wins, and which way an
  odd length is rounded.
- They show that a window which is too large for every screen still covers as little as it can,
  that windows shift with screens that all shift together, and that an unusable screen doesn't make
  a known set look new.
- They show that an earlier rescue makes no difference to where a window goes, except to choose
  among several screens when its own has gone, or where a child's parent then left it. They also
  show that taking other windows off one never makes it leave its screen when one more is added.
- They show that a program which applies only the answers that differ comes to rest, even when its
  echoes are more than 16 behind.
- They show that a save of version 1 still loads, that text which is empty, cut short or not a save
  is refused, and that each refusal gives the right error.
- slow/examples.sh runs both of the programs above as they're shown, and test/starting.sh gives the
  second one damaged saves.

Random sessions on tiny screens check the rules after every step (tests/sessions.tests), and compare
every answer with a plain version that tries every position (tests/plain.tests). To run all of the
checks, use `stet prove --thorough`, `stet test --thorough --scripts` and slow/examples.sh.
