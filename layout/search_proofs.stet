// Why the search's answer is the best of all positions. Nothing here is compiled.
part of search

// What the search minimizes: the sum of a rectangle's overlaps with the windows.
pub spec fn covered_by(x: Int, y: Int, width: Int, height: Int, windows: [Rect]) -> Int {
  windows.sum(
    window => in_common(x, width, window.x, window.width)
      * in_common(y, height, window.y, window.height)
  )
}

spec fn in_common(start: Int, length: Int, other: Int, other_length: Int) -> Int {
  if start + length <= other or other + other_length <= start { return 0 }
  min(start + length, other + other_length) - max(start, other)
}

// Along a row, each bend starts a ramp, and the ramps add up to what's covered.
spec fn ramps(bends: [Bend], row: Rect, x: Int) -> Int {
  bends.sum(bend => steepness(bend, row) * max(x - bend.x, 0))
}

spec fn steepness(bend: Bend, row: Rect) -> Int {
  bend.turn * in_common(row.y, row.height, bend.window.y, bend.window.height)
}

spec fn slope_of(bends: [Bend], row: Rect) -> Int { bends.sum(bend => steepness(bend, row)) }

spec fn moment_of(bends: [Bend], row: Rect) -> Int {
  bends.sum(bend => steepness(bend, row) * bend.x)
}

// The bends are in order, and there's one at each end of the row.
spec fn is_sweepable(bends: [Bend], first: Int, last: Int) -> Bool {
  is_in_order(bends)
    and first <= last
    and bends.any(bend => bend.x == first)
    and bends.any(bend => bend.x == last)
}

spec fn is_in_order(bends: [Bend]) -> Bool {
  every i in 0..bends.size {
    every j in 0..i { bends[j].x <= bends[i].x }
  }
}

proof fn one_more_window(
  bends: [Bend],
  windows: [Rect],
  done: Int,
  width: Length,
  row: Rect,
  x: Int,
) {
  require 0 <= done < windows.size
  require ramps(bends, row, x) == covered_by(x, row.y, width, row.height, windows[..done])

  claim ramps(bends + bends_of(windows[done], width), row, x)
    == covered_by(x, row.y, width, row.height, windows[..done + 1])

  four_bends_make_a_window(windows[done], width, row, x)
  sum_join(bends, bends_of(windows[done], width), bend => steepness(bend, row) * max(x - bend.x, 0))
}

proof fn four_bends_make_a_window(window: Rect, width: Length, row: Rect, x: Int) {
  claim ramps(bends_of(window, width), row, x)
    == in_common(x, width, window.x, window.width)
      * in_common(row.y, row.height, window.y, window.height)

  prove in_common(x, width, window.x, window.width)
    == max(x - window.x + width, 0)
      - max(x - window.x, 0)
      - max(x - window.right() + width, 0)
      + max(x - window.right(), 0)
}

proof fn order_is_ignored(a: [Bend], b: [Bend], row: Rect, x: Int) {
  require is_permutation(a, b)

  claim ramps(a, row, x) == ramps(b, row, x)

  permutation_sum(a, b, bend => steepness(bend, row) * max(x - bend.x, 0))
}

proof fn straight_between_bends(bends: [Bend], passed: Int, row: Rect, x: Int) {
  require is_in_order(bends) and 0 <= passed < bends.size
  require (passed == 0 or bends[passed - 1].x <= x) and x <= bends[passed].x

  claim ramps(bends, row, x) == slope_of(bends[..passed], row) * x - moment_of(bends[..passed], row)

  ramps_behind(bends[..passed], row, x)
  ramps_ahead(bends[passed..], row, x)
  sum_join(bends[..passed], bends[passed..], bend => steepness(bend, row) * max(x - bend.x, 0))
}

proof fn ramps_behind(bends: [Bend], row: Rect, x: Int) {
  require every bend in bends { bend.x <= x }

  claim ramps(bends, row, x) == slope_of(bends, row) * x - moment_of(bends, row)

  if bends.size > 0 { ramps_behind(bends[..bends.size - 1], row, x) }
}

proof fn ramps_ahead(bends: [Bend], row: Rect, x: Int) {
  require every bend in bends { x <= bend.x }

  claim ramps(bends, row, x) == 0
}

// A straight line is lowest at one of its ends, so no x between two bends is better than both.
proof fn least_is_at_a_bend(bends: [Bend], row: Rect, first: Int, last: Int, least: Int, x: Int) {
  require is_sweepable(bends, first, last) and first <= x <= last
  require every bend in bends {
    if first <= bend.x <= last { least <= ramps(bends, row, bend.x) }
  }

  claim least <= ramps(bends, row, x)

  if bends.find_where(bend => x <= bend.x) is some(next) and bends[next].x != x {
    prove next > 0 and first <= bends[next - 1].x < x and bends[next].x <= last
    straight_between_bends(bends, next, row, bends[next - 1].x)
    straight_between_bends(bends, next, row, x)
    straight_between_bends(bends, next, row, bends[next].x)
    lowest_at_an_end(slope_of(bends[..next], row), bends[next - 1].x, x, bends[next].x)
  }
}

proof fn lowest_at_an_end(slope: Int, left: Int, x: Int, right: Int) {
  require left <= x <= right

  claim slope * left <= slope * x or slope * right <= slope * x
}

proof fn product_fits(slope: Int, x: Int) {
  require -(1 << 88) <= slope <= 1 << 88 and -(1 << 32) <= x <= 1 << 32

  claim -(1 << 120) <= slope * x <= 1 << 120
}
