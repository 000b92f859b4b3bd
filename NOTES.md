# Notes

## Open questions about the spec
- **When is a title bar "reachable"?** Taken to mean that its whole height, and 100 units of its
  width, are inside one screen's work area. Other windows may lie over it, since the package isn't
  told their stacking order.
- **May an "empty spot" span two screens?** Taken as no. A new window always opens inside one
  screen's work area.
- **What is "least overlap" where windows are stacked?** The area is counted once for each window
  that's covered, so covering two windows is worse than covering one.
- **Does a window's "relative place" include its size?** Only if it's docked. Any other window keeps
  its size, and shrinks only where it wouldn't fit.

## Rules that must always hold
1. I can always reach every window's title bar on some screen.
2. If there's an empty spot that's large enough, my new window covers nothing, unless it has a
   parent. If there's none, it covers as little as it can.
3. When I reconnect screens that I've used before, each window that I haven't moved since is back
   exactly where it was.
4. A window that I docked to a half or a corner is still docked there when the screens change.
5. No window is lost, and none moves without my program being told.
6. A call that's refused changes nothing.
