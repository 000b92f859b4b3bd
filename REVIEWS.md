# Reviews

## 2027-01-07, at c12d4cf
I found no bug in the package, and one small one in README.md's sample program.

### What I tried
All of it went through a separate program that imports the package.
- About 45,000 random sessions (a million steps) of every call but `report`, on full-size screens,
  with mirrors, odd lengths, a dummy screen, many ties and restarts. Checks written apart from the
  package found no title bar out of reach, no lost dock or place, and no spot that covered less.
  I read examples of the windows that moved when only an unrelated screen was plugged in, and each
  followed NOTES.md.
- Late and repeated echoes, and the gaps that README.md and NOTES.md name, by hand.
- Ids that are empty or hold NUL, quotes, line breaks or rare Unicode, through a save and a load.
- A save cut short at every character, doubled, inside other JSON, reformatted, nested a million
  deep, of another version, and written by the release before stepping.
- 1,000 windows on 500 sets of screens, which save and load in 1.2 s, and 30 on 5,000 sets, in 0.3 s.
- README.md's two programs, the demo and the benchmark.

### Bug
**README.md's `start` never starts again if the save isn't UTF-8.**
- Input: run the program under "Starting and quitting" with a windows.json that has a window called
  "café", and is cut short between the two bytes of the "é".
- Right answer: it sets the file aside and starts afresh, as it does when the same file is cut
  between two characters. Ids may hold any characters, and programs will copy this sample.
- What it did: it printed `error: "windows.json": it isn't UTF-8 text`, exited with 1 and left the
  file, so the next run failed too.

### For the owner to decide
Each of these follows the rules as they're written, but could hurt a user. The likeliest are first.
The screens, mail and slides are those in TICKET.md. The editor is 1000x800 at (2220, 300), and find
is 400x200, opened over it.

1. **One rescued window can still hide another completely.** NOTES.md's open question has the rules.
   - A save from before stepping keeps its pile. If mail and slides have ever been on the laptop
     alone, both still land on (320, 162) with this release, each time, until one is moved. So
     whoever filed the ticket may see no change.
   - A new pile forms too. Add mail at (2000, 100), and slides. Go to the laptop alone and back, and
     move mail to (2320, 420). On the laptop alone both are at (320, 162), then and each later time.
   - Two windows that fill the monitor and the projector both become 1440x876 at (0, 24).
   - A narrow or short window at an edge can't take even one step. Two 120x400 palettes in the top
     right corners of those screens both land on (1320, 24).
2. **The echo of a rectangle that `dock` or `open` returned isn't awaited.** Dock mail left on the
   monitor, go to the laptop alone, and then report 1280x1440 at (1440, 0). Mail loses its dock and
   goes to (1340, 24), with 100 units of its width showing. It stays there when the monitor returns.
3. **Applying what `report` returns can cause a second echo, which counts as a move.** Take the
   editor to the laptop alone, and then add the panel. Reporting (220, 60) returns (220, 41), which
   README.md says to apply, though the second Change already did. If the window system echoes both,
   and the monitor returns between the two, the editor goes back to the laptop and loses its places.
4. **A child can still jump to the laptop when a projector is plugged in.** Start on the laptop and
   the monitor. Open find on the laptop alone, go to both screens and back, and close the editor. On
   both screens find is restored to (2520, 600), and adding the projector sends it to (520, 360).
   The same happens if find was opened on the monitor, and the editor was only nudged on the laptop.
5. **A restart on a small screen shifts a child on later screens.** On the laptop and the monitor,
   add a 400x600 child of the editor at (3100, 200). Go to the laptop alone and then to all three
   screens, and it's at (3100, 200). If you save, load and reopen both on the laptop alone instead,
   it ends up at (3040, 264), though the user moved nothing.
6. **A step can decide the next rescue's screen.** Add six 300x200 windows at (4980, 0), and unplug
   the projector. The sixth steps to (1300, 184), mostly on the monitor. When the laptop then gets a
   panel, it jumps to the monitor's far corner, at (3700, 0).
7. **An altered save chooses its own title bar.** With a height and a grip of 1, a place at
   (1439, 899) loads on the laptop, and the window reopens with one pixel showing. With a height of
   3200, `load` blames the screens (`:no_usable_screen`), so README.md's `start` keeps the file and
   fails on every run. A program can't give `load` the title bar that it really has.

## 2027-01-07, at 9c87d16
A second look, where the review above didn't go. I found one bug in the package, and one in
README.md's advice. Neither breaks a rule that must always hold. The bug above is still open.

### What I tried
All of it went through a separate program that imports the package, and which `stet release` passes.
- `report`, in 12,000 random sessions against a simulated window system that echoes each real change
  once, in order and late. Echoes of Changes alone never cost a window its place.
- 30,000 random sessions with parents, putting away and restarts. After each step I plugged in a
  distant screen, sorted what moved into 18 kinds, and read the shortest example of each.
- About 2,800 desktops at the ends of 32 bits, with title bars 1 to 2^30 high, through a restart on
  other screens and back. Each agreed with a change of screens, and was restored exactly.
- A chain of 10,000 children, 10,000 windows stepping by 1, and windows across 256 screens, each in
  0.1 s. Reopening, closing or putting away 1,000 windows takes 0.02 s, and 10,000 about 3 s.
- Full-screen and minimized windows, a drag that's reported late, and echoes that are merged.

### Bugs
The laptop and the monitor are those in TICKET.md, and each case starts on both. The editor is added
as 1000x800 at (2220, 300).

**1. Applying what `report` returns, as README.md says to, can make a window jump forever.**
- Input: a window system that echoes a rectangle once, and only if it changed the window. Dock the
  editor left and then right, and apply both before the first echo arrives. Then pass each echo to
  `report`, and apply what it returns.
- Right answer: the window comes to rest, docked right, since the user does nothing more.
- What it did: each `report` returned the rectangle that it was given, which was the half that the
  window had just left, so applying it caused another echo. The window was still changing halves
  after 10,000 reports. An `open` and then a `dock`, as in README.md's first program, does the same.
- Each call follows NOTES.md. A caller that applies the result only when it differs from what it
  gave came to rest in every session, but README.md doesn't tell it to.

**2. A child that a rescue shrank leaves its screen, though its parent stays as it is.**
- Input: add a palette as 300x1000 at (3100, 200), with the editor as its parent. Go to the laptop
  and a 1280x720 projector at (1440, 0), where the palette is 300x876 at (1100, 24). Move the editor
  to (1100, 60), which is mostly on the projector and still under the palette. Then also plug in a
  1920x1080 screen at (2720, 0).
- Right answer: no Change. NOTES.md says "If a parent stays as it is on its screen, so does a child
  that goes with it", unless more of it would be hidden or out of reach, and all of it shows. A
  300x800 palette, which isn't shrunk, does stay.
- What it did: the editor stayed, and the palette jumped to the projector and shrank further, to
  300x720 at (1440, 0). It isn't getting its size back, which tests/children.tests allows.
- README.md calls this proved ("the child lies over it as before where it can"), but the claim
  leaves out a child that a rescue had shrunk when its parent was moved.

### For the owner to decide
These follow the rules as they're written, but could hurt a user. They continue the list above.

8. **A restart can tie a palette to a parent that it only met in a rescue.** Put the editor at
   (220, 60), and its 200x400 palette at (2600, 500). Restart on the monitor alone, and reopen both,
   which now overlap. On both screens they're restored, but adding TICKET.md's projector then sends
   the palette to the laptop, at (600, 257). Without the restart it stays on the monitor.
9. **A full-screen or minimized window is taken for one that's out of reach.** README.md doesn't say
   to keep those from `report`. Full screen on the laptop, 1440x900 at (0, 0), returns (0, 24), and
   so hangs off the bottom. A rescued editor that goes full screen and back no longer returns to
   the monitor. One that's minimized to 160x28 at (-32000, -32000), as on Windows, is sent to
   (-60, 24).
10. **A drag that's reported just after its screen goes strands the window.** Add the editor at
    (2000, 300), go to the laptop alone, and then report the drag to (2220, 300). It goes to
    (1340, 300), with 100 units of its width showing, and stays there when the monitor returns.
11. **Merged echoes can undo the user's next move.** Dock mail left on the monitor, unplug and
    replug that twice, and report only the last echo. If the user later snaps mail to the laptop's
    left half, `report` takes that for an echo, and returns the monitor's left half.
12. **A dialog that's put away can reopen on another screen than its parent.** Open find over the
    editor, put it away, and move the editor to the laptop. Reopened with the editor as its parent,
    find is still on the monitor, at (2520, 600).
