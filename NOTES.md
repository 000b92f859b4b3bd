# Notes

README.md explains the terms, and has the main rules on where a window goes.

## Rules that must always hold
1. I can always reach every window's title bar on some screen, whatever text was loaded.
2. If there's an empty spot that's large enough, my new window covers nothing, unless it has a
   parent. If there's none, it covers as little as it can. A window that was away isn't new.
3. When I reconnect screens that I've used before, each window that I haven't moved since is back
   exactly where it was.
4. A window that I docked to a half or a corner is still docked there when the screens change.
5. No window is lost, and none moves without my program being told.
6. A call that's refused changes nothing.
7. An awaited echo, however late, never moves a window, or costs it its dock or any of its places.
   Nor do any echoes that come once each, in order and at most 16 behind, while the window stays
   open and I don't drag it.
8. Putting a window away, or saving and loading, never costs it its dock or its place on any set of
   screens.
9. Stepping never changes a window's size, or where it belongs.
10. A window whose own screen is attached never steps.
11. Reopening never starts a window going with a parent unless each is exactly where it belongs: it
    has that very rectangle, and its own screen is attached.

## Other rules
Screens
- A set of screens is known if its ids, rectangles and reserved edges are all the same, in any order.
- A screen whose work area is too small for a title bar is ignored.
- Other windows may lie over a title bar that's in reach, since the package isn't told their
  stacking order.
- Each screen is judged alone, so a panel on one mirrored screen doesn't reserve any of the other.
  But a part of a window is hidden only if no screen shows it.
- A window is on the screen that shows the most of it, or the earlier one in a tie.

Opening, moving and docking
- Overlap is counted once for each window that's covered, so covering a stack of two is worse than
  covering one.
- Among equally good spots, a new window takes the earliest screen, then the highest spot, and then
  the one furthest left.
- A new window is only shrunk if no screen is large enough, and then goes on the one that keeps the
  most of its area. But a child opens on its parent's screen, and is shrunk if that's too small.
- A title bar that's put out of reach is moved the shortest way back, adding the distances across
  and down, and the window keeps its size.
- A `move` to where the window already is doesn't count, and uses up no echo. Nor does one that's
  pulled back to there, but that rectangle then awaits one more.
- A window that's added or moved so that it fills a half, a corner or a whole work area is docked,
  on the earliest screen where it does. An odd length may be halved either way. A window that
  happens to open in that shape isn't docked.
- Docking counts as a move, unless the window already has that dock and that very rectangle. Naming
  a mirror of its own screen counts even then, and the window then belongs to the mirror. But while
  its own screen is gone, naming another doesn't, so the window leaves when its own returns.

Echoes
- A report can be an echo even if its rectangle is now out of reach. The oldest awaited rectangle
  that matches, and all older ones, are then no longer awaited.
- Once a window is moved, closed or put away, none of its earlier rectangles is awaited. Docking
  doesn't end the wait.

Rescuing
- A rescued window's position and size are worked out from where it belongs, and not from an earlier
  rescue. It may cover others, since keeping its relative position comes first.
- A docked window is resized to fill its dock, but keeps its exact size on a work area of the same
  size. Any other window keeps its size, and shrinks only where it wouldn't fit.
- On a screen of the same size it keeps its distance from the corner, unless more of it would be
  hidden or its title bar would be out of reach.
- Otherwise it ends up inside the work area, with the free space on either side in the same
  proportions. If it had no free space along an axis, it's centered along that axis.

Stepping
- When the screens change, windows are placed oldest first, and an older one counts where it ends
  up. Windows that are away don't count, and nor does a corner that's only near.
- If a window's title bar would be out of reach where the steps end, it stops at the last step that
  leaves it in reach, or takes none.
- A window that steps may hang over its screen's edge. If another screen then shows more of it,
  that's its present screen, and its children follow it there.
- A step isn't a move. The window's Change is to where it ends up, which is also the echo that's
  awaited and the place that's remembered.

Parents
- A child keeps its parent until that's closed or put away. Moving or closing a parent doesn't move
  or close its children.
- A child's place comes before its parent. So if only the parent was moved on the laptop, its dialog
  goes back to the monitor alone.
- A child whose own screen has gone doesn't start to go with a parent that's moved under it.
- If a parent stays as it is on its screen, a child that goes with it lies over it as it did when
  the user last put either, or as it reopened if that was later. That's unless more of the child
  would be hidden than was then, or its title bar would be out of reach. One that was shrunk stays
  too, unless moving as below would make it larger and shorten neither side.
- Otherwise that child goes inside its parent's screen, with its center at the same relative
  position, and is shrunk if that screen is too small. The two needn't overlap, so one that hung
  mostly off a parent that grows may end up beside it.
- A child stops going with its parent when that's closed or put away, or is moved or docked off it.
  Only if the child's own screen is attached then, and it's on another one, does it belong from then
  on where it is, at its present size. That isn't a move: it keeps its places and its awaited
  echoes, and doesn't become docked.

Putting away and reopening
- A window that's away keeps where it belongs. It isn't among the windows, can't be covered and gets
  no Change. Calls treat its id as unknown, even as a parent, except that `close` forgets it.
- Reopening fails as opening does. The window has the parent that's given, and may cover others. Its
  present screen is the one that it was put away on.
- A window that was going with its parent when it was put away remembers that parent's id, and how
  it lay over it, whatever then becomes of that parent. It only follows a parent as it reopens if
  it's given that same id.
- Once placed, it keeps going with that parent if they overlap, and otherwise stops as above. It
  starts to go with a parent that it wasn't going with if they overlap, it isn't docked, and rule 11
  allows it.

Saving and loading
- A save holds its format's version, and later releases have to load it. Ids may hold any
  characters, or none.
- After loading, the windows that were already away come first, and then the open ones, oldest
  first, as if all had been put away at the same instant. So no child has lost its parent.
- If both the text and the screens are bad, the error is about the text.
- 1,000 windows with 20 sets of screens each save and load within a second.
