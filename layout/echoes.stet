// Tells the window system's echo from the user's own move. An echo is due whenever a window is sent
// somewhere: by opening, reopening, docking, a pull into reach or a change of screens.
import ./geometry { Rect }

const max_awaited = 16

// The rectangles that a window was sent to, and that still await their echoes, oldest first.
pub type Awaited { pub readonly rects: List<Rect> = [] }
  claim @rects.size <= max_awaited

// Awaits the echo of `to`, as `add` does, and no earlier one.
pub fn Awaited.only(from: Rect?, to: Rect) -> Awaited {
  claim result.rects == after_sending([], from, to)

  var awaited = Awaited {}
  awaited.add(from, to)
  awaited
}

// `from` is where the window system has the window, or none if it's opening. One that's already at
// `to` isn't sent anywhere, so no echo will come.
pub fn Awaited.add(edit self, from: Rect?, to: Rect) {
  claim @rects == after_sending(old @rects, from, to)

  if from == to { return }
  if @rects.size == max_awaited { @rects.remove(0) }
  @rects.push(to)
}

// Returns whether a report is an echo. Echoes come in order, so older ones won't come any more.
pub fn Awaited.accept(edit self, reported: Rect) -> Bool {
  claim result == (old @rects).has(reported)
  claim if result { is_left_by_echo(@rects, old @rects, reported) } else { self == old self }

  oldest = @rects.find(reported) else return false
  @rects.remove_range(0, oldest + 1)
  true
}

// What's awaited once a window is sent from `from` to `to`. Only the latest 16 rectangles are.
pub spec fn after_sending(awaited: [Rect], from: Rect?, to: Rect) -> [Rect] {
  if from == to { awaited } else { awaited[max(0, awaited.size - 15)..] + [to] }
}

// Just the rectangles that came after the oldest one that matches the echo are left.
pub spec fn is_left_by_echo(after: [Rect], before: [Rect], echo: Rect) -> Bool {
  oldest = before.size - after.size - 1
  oldest >= 0
    and before[oldest] == echo
    and not before[..oldest].has(echo)
    and after == before[oldest + 1..]
}
