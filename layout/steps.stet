// Fans out rescued windows that would land on the same corner and hide one another.
import ./geometry { Coordinate, Length, Rect }
import ./screens { Screens }

// The top left corners of some windows.
pub type Corners { taken: Set<(Int, Int)>, pub readonly windows: ProofOnly<List<Rect>> }
  claim every x: Int {
    every y: Int { @taken.has((x, y)) == is_taken(x, y, @windows) }
  }

pub fn Corners.new(windows: [Rect]) -> Corners {
  claim result.windows == windows

  Corners {
    taken: Set.of(windows.map(window => (window.x, window.y))),
    windows: proof_only(windows),
  }
}

pub fn Corners.add(edit self, window: Rect) {
  claim @windows == old @windows + [window]

  @taken.add((window.x, window.y))
  @windows = proof_only(@windows + [window])
}

// Steps a window right and down, by the title bar's height, until its corner isn't taken. If its
// title bar would be out of reach there, it stops at the last step that leaves it in reach.
pub fn Corners.step_off(self, start: Rect, screens: Screens) -> Rect {
  proved require screens.can_reach(start)

  claim terminates
  claim screens.can_reach(result) and result.width == start.width and result.height == start.height
  claim is_stepped(start, result, @windows, screens)

  // A window that would hide none isn't disturbed, and one is only left on another's corner if it
  // has no room for one more step.
  claim if not is_taken(start.x, start.y, @windows) { result == start }
  claim every next: Rect {
    if is_taken(result.x, result.y, @windows)
        and (next.width, next.height) == (start.width, start.height)
        and next.x == result.x + screens.title_bar.height
        and next.y == result.y + screens.title_bar.height {
      not screens.can_reach(next)
    }
  }

  step = screens.title_bar.height
  var window = start, in_reach = start
  while @taken.has((window.x, window.y)) {
    decreases geometry.max_coordinate - window.x
    invariant is_on_the_way(window, start, @windows, step)
    invariant is_on_the_way(in_reach, start, @windows, step) and in_reach.x <= window.x
    invariant every other: Rect {
      if is_on_the_way(other, start, @windows, step) and in_reach.x < other.x <= window.x {
        not screens.can_reach(other)
      }
    }

    // No screen goes beyond the range of coordinates.
    x = Coordinate.of(window.x + step) else break
    y = Coordinate.of(window.y + step) else break
    window = Rect { ..window, x, y }

    // A step that's out of reach doesn't end the search, since a later one may be on another
    // screen.
    if screens.can_reach(window) { in_reach = window }
  }

  in_reach
}

// Of the places that its steps could take a window to, `end` is the furthest that's in reach.
pub spec fn is_stepped(start: Rect, end: Rect, older: [Rect], screens: Screens) -> Bool {
  opaque
  step = screens.title_bar.height
  is_on_the_way(end, start, older, step) and screens.can_reach(end) and every other: Rect {
    if is_on_the_way(other, start, older, step) and screens.can_reach(other) { other.x <= end.x }
  }
}

// The window has its size, and is a whole number of steps from the start. Each of those steps was
// off an older window's corner.
spec fn is_on_the_way(window: Rect, start: Rect, older: [Rect], step: Length) -> Bool {
  distance = window.x - start.x
  (window.width, window.height) == (start.width, start.height)
    and window.y - start.y == distance
    and distance >= 0
    and distance % step == 0
    and every passed in 0..distance {
      if passed % step == 0 { is_taken(start.x + passed, start.y + passed, older) }
    }
}

spec fn is_taken(x: Int, y: Int, windows: [Rect]) -> Bool {
  any window in windows { window.x == x and window.y == y }
}
