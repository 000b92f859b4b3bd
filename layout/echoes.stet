// Tells the window system's echo of a change from the user's own move.
import ./geometry { Rect }

const max_awaited = 16

// Where a window was sent by each change that still awaits its echo, oldest first.
pub type Awaited { pub readonly rects: List<Rect> = [] }
  claim @rects.size <= max_awaited

// Awaits this change, and no earlier one.
pub fn Awaited.only(from: Rect?, to: Rect) -> Awaited {
  claim result.rects == with_change([], from, to)

  var awaited = Awaited {}
  awaited.add(from, to)
  awaited
}

// `from` is where the window system has the window, or none if it's opening. One that's already at
// `to` doesn't change, so no echo will come.
pub fn Awaited.add(edit self, from: Rect?, to: Rect) {
  claim @rects == with_change(old @rects, from, to)

  if from == to { return }
  if @rects.size == max_awaited { @rects.remove(0) }
  @rects.push(to)
}

// Returns whether a report is an echo. Echoes come in order, so older ones won't come any more.
pub fn Awaited.accept(edit self, reported: Rect) -> Bool {
  claim result == (old @rects).has(reported)
  claim if result { is_left_by_echo(@rects, old @rects, reported) } else { self == old self }

  oldest = @rects.find(reported) else return false
  @rects.remove_range(0, oldest + 1)
  true
}

// Only the latest 16 changes are awaited.
pub spec fn with_change(awaited: [Rect], from: Rect?, to: Rect) -> [Rect] {
  if from == to { awaited } else { awaited[max(0, awaited.size - 15)..] + [to] }
}

// Just the changes that came after the oldest one with this rectangle are left.
pub spec fn is_left_by_echo(after: [Rect], before: [Rect], echo: Rect) -> Bool {
  oldest = before.size - after.size - 1
  oldest >= 0
    and before[oldest] == echo
    and not before[..oldest].has(echo)
    and after == before[oldest + 1..]
}
