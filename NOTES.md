# Notes

## Rules that must always hold
1. I can always reach every window's title bar on some screen, whatever text was loaded.
2. If there's an empty spot that's large enough, my new window covers nothing, unless it has a
   parent. If there's none, it covers as little as it can. A window that was away isn't new.
3. When I reconnect screens that I've used before, each window that I haven't moved since is back
   exactly where it was.
4. A window that I docked to a half or a corner is still docked there when the screens change.
5. No window is lost, and none moves without my program being told.
6. A call that's refused changes nothing.
7. An awaited echo, however late, never moves a window, or costs it its dock or any of its places.
   Nor do any echoes that come once each, in order and at most 16 behind, while the window stays
   open and I don't drag it.
8. Putting a window away, or saving and loading, never costs it its dock or its place on any set of
   screens.
9. Stepping never changes a window's size, or where it belongs.
10. A window whose own screen is attached never steps.
11. Reopening never starts a window going with a parent unless each is exactly where it belongs: it
    has that very rectangle, and its own screen is attached.

## Other rules
Screens
- A set of screens is known if its ids, rectangles and reserved edges are all the same, in any order.
- No arrangement is ever forgotten, so memory and saves grow with each new set of screens.
- A title bar is reachable if its whole height, and 100 units of its width, are inside one screen's
  work area, unless the caller gives another `TitleBar`. Other windows may lie over it, since the
  package isn't told their stacking order.
- A screen whose work area is too small for a title bar is ignored.
- Each screen is judged alone, so a panel on one mirrored screen doesn't reserve any of the other.
- Where screens overlap, a part of a window is hidden only if none of them shows it.
- A window is on the screen that shows the most of it, or the earlier one in a tie.

Opening and moving
- An empty spot never spans two screens. A new window always opens inside one screen's work area.
- Overlap is counted once for each window that's covered, so covering a stack of two is worse than
  covering one.
- Among equally good spots, a new window takes the earliest screen, then the highest spot, and then
  the one furthest left.
- A new window is only shrunk if no screen is large enough, and then goes on the one that keeps the
  most of its area. It would rather cover other windows than be shrunk.
- A title bar that's put out of reach is moved the shortest way back, adding the distances across
  and down, and the window keeps its size.
- A window that's added or moved so that it fills a half, a corner or a whole work area is docked,
  on the earliest screen where it does. An odd length may be halved either way. A window that
  happens to open in that shape isn't docked.
- Docking counts as a move, unless the window already has that dock and that very rectangle. Naming
  a mirror of its own screen does count, and the window then belongs to the mirror.
- Docking a rescued window where it already is isn't a move, even if the call names a screen, since
  it may be an echo. So the window leaves when its own screen returns.

Echoes
- These rectangles each await one echo, but only a window's latest 16 do: the `to` of a `Change`,
  the one that a window opens or reopens at, the one that docking returns if the window wasn't
  already there, and the one that adding, moving or reporting returns when it pulls a title bar into
  reach.
- A report is an echo if it's exactly one of the window's awaited rectangles, even if that's now out
  of reach. The oldest that matches, and all older ones, are then no longer awaited.
- Once a window is moved, closed or put away, none of its earlier rectangles is awaited. One that
  the move itself pulls into reach is awaited afterwards. Docking doesn't end the wait, though in
  every other way it's a move.
- A `move` to where the window already is doesn't count, and uses up no echo. Nor does one that's
  pulled back to there, but that rectangle then awaits one more.

On a set of screens where a window has no remembered place
- It goes to its own screen, which is where it belongs: where it was opened or the user last put it,
  or where its parent left it (below). If that's gone, it stays on its present screen, and if that's
  gone too, it goes to the primary one.
- Its place and size are worked out from where it belongs, and not from an earlier rescue.
- Its relative place includes its size only if it's docked. Any other window keeps its size, and
  shrinks only where it wouldn't fit.
- On a screen of the same size it keeps its distance from the corner, unless more of it would be
  hidden or its title bar would be out of reach.
- Otherwise it ends up inside the work area, with the free space on either side in the same
  proportions. If it had no free space along an axis, it's centered along that axis.
- A docked window keeps its exact size on a work area of the same size.
- Rescued windows may cover others, since keeping their relative places comes first. They only step
  off a corner (below).

Stepping
- When the screens change, windows are placed oldest first. One whose own screen is gone steps right
  and down, each by the title bar's height, until its top left corner is on no older window's.
- An older window counts where it ends up. Younger windows and those that are away don't count, and
  nor does a corner that's only near.
- A window that was away steps in the same way as it reopens, and every open window is older than
  it. Adding, opening and moving step nothing.
- A window that has a remembered place on these screens goes back to it, and doesn't step, even if
  it then shares a corner.
- A docked window doesn't step, since it would no longer fill its dock. So it may share a corner.
- A child that goes with its parent doesn't step, but follows that parent to where it ends up.
- A window that steps may hang over its screen's edge. If another screen then shows more of it,
  that's its present screen. Its children follow it there, and are shrunk if that's too small.
- If its title bar would be out of reach where the steps end, it stops at the last step that leaves
  it in reach, or takes none. It then shares a corner.
- A step isn't a move. The window gets one Change at most, to where it ends up, which is the echo
  that's awaited and the place that's remembered.

Parents
- A child opens inside its parent's screen, and is shrunk if that's too small.
- When the screens change, a child goes with its parent if they overlapped when the user last put
  either of them, unless the child is docked or has a remembered place.
- A child that wasn't moved is restored even if its parent was moved. So if only the parent was
  moved on the laptop, its dialog goes back to the monitor alone.
- A child whose own screen has gone doesn't start to go with a parent that's moved under it.
- If a parent stays as it is on its screen, so does a child that goes with it, unless more of the
  child would be hidden or its title bar would be out of reach. One that was shrunk stays too,
  unless moving as below would make it larger and shorten neither side.
- Otherwise that child goes inside its parent's screen, with its center at the same relative place.
  The two needn't overlap, so one that hung mostly off a parent that grows may end up beside it.
- A child keeps its parent when it's moved or docked.
- Moving or closing a parent doesn't move or close its children. Once it's closed, they have no
  parent.
- A child stops going with its parent when that's closed, or is moved or docked off it. If the
  child's own screen is attached then, and it's on another one, it belongs from then on where it is,
  at its present size. That isn't a move: it keeps its remembered places and its awaited echoes,
  and doesn't become docked.
- If its own screen is gone then, or it's on its own screen, it still belongs where it did. So does
  a child that's docked, or wasn't going with its parent.

Putting away and reopening
- Putting a window away closes it, with the same effect on its children. Its dock, where it belongs
  and its place on each set of screens, the present one included, are kept under its id.
- While it's away it isn't among the windows, can't be covered and gets no Change. Calls treat its
  id as unknown, even as a parent. But closing it forgets it, and so does adding or opening that id.
- Reopening fails as opening does, and for an id that isn't away it's just opening.
- Otherwise the size is ignored, and the window becomes the youngest, with the parent that's given.
  It goes to its place on these screens, or else where a change of screens would send it, with the
  screen that it was put away on as its present one. It keeps its dock, and may cover others.
- Reopening isn't a move, so the window keeps all its places.
- A window that was going with its parent when it was put away remembers that parent's id, and how
  it lay over it, whatever then becomes of that parent. If it's reopened with that id as its parent,
  and has no place on these screens, it follows it. In no other case does a parent affect where it
  reopens.
- Once placed, it's treated as if a former parent that isn't its parent now had just been closed,
  and then as if its present parent had just been moved to where that parent is.
- But if it wasn't going with that parent, it only starts to if each of the two is then exactly
  where it belongs: it has that very rectangle, and its own screen is attached.

Saving and loading
- A save holds its format's version, the title bar's size and every window, open or away. Later
  releases have to load it. Ids may hold any characters, or none.
- No window is open after loading. First come those that were already away, and then the open ones,
  oldest first, as if all had been put away at the same instant. So no child has lost its parent.
- Text that's empty, cut short, of an unknown version or not a save is refused. Text that was
  altered is either refused whole, or gives a desktop that keeps every rule.
- If both the text and the screens are bad, the error is about the text.
- 1,000 windows with 20 sets of screens each save and load within a second.
