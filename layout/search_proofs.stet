// Why the search's answer is the best of all positions. Nothing here is compiled.
part of search

// If any screen has room for a window of this size, then `chosen` has that size, and no position on
// any screen covers less.
pub spec fn covers_least(
  chosen: Rect,
  width: Int,
  height: Int,
  screens: Screens,
  windows: [Rect],
) -> Bool {
  every display in screens.displays {
    every other: Rect {
      if other.width == width and other.height == height and display.work_area.contains(other) {
        chosen.width == width
          and chosen.height == height
          and covered_by(chosen.x, chosen.y, width, height, windows)
            <= covered_by(other.x, other.y, width, height, windows)
      }
    }
  }
}

// `chosen` is no larger than was asked for, and no screen could hold more of its area.
pub spec fn is_shrunk_least(chosen: Rect, width: Int, height: Int, screens: Screens) -> Bool {
  chosen.width <= width and chosen.height <= height and every display in screens.displays {
    min(width, display.work_area.width) * min(height, display.work_area.height)
      <= chosen.width * chosen.height
  }
}

// The rectangle is inside a work area, and is beside, above or below every window.
pub spec fn is_empty_spot(spot: Rect, screens: Screens, windows: [Rect]) -> Bool {
  screens.displays.any(display => display.work_area.contains(spot))
    and every window in windows { are_apart(spot, window) }
}

spec fn are_apart(a: Rect, b: Rect) -> Bool {
  a.right() <= b.x or b.right() <= a.x or a.bottom() <= b.y or b.bottom() <= a.y
}

// What the search minimizes: the sum of a rectangle's overlaps with the windows.
pub spec fn covered_by(x: Int, y: Int, width: Int, height: Int, windows: [Rect]) -> Int {
  claim if width >= 0 and height >= 0 { result >= 0 }

  windows.sum(
    window => in_common(x, width, window.x, window.width)
      * in_common(y, height, window.y, window.height)
  )
}

spec fn in_common(start: Int, length: Int, other: Int, other_length: Int) -> Int {
  if start + length <= other or other + other_length <= start { return 0 }
  min(start + length, other + other_length) - max(start, other)
}

// Along a row, each bend starts a ramp, and the ramps add up to what's covered.
spec fn ramps(bends: [Bend], row: Rect, x: Int) -> Int {
  bends.sum(bend => steepness(bend, row) * max(x - bend.x, 0))
}

spec fn steepness(bend: Bend, row: Rect) -> Int {
  bend.turn * in_common(row.y, row.height, bend.window.y, bend.window.height)
}

spec fn slope_of(bends: [Bend], row: Rect) -> Int { bends.sum(bend => steepness(bend, row)) }

spec fn moment_of(bends: [Bend], row: Rect) -> Int {
  bends.sum(bend => steepness(bend, row) * bend.x)
}

// The bends are in order, and there's one at each end of the row.
spec fn is_sweepable(bends: [Bend], first: Int, last: Int) -> Bool {
  is_in_order(bends)
    and first <= last
    and bends.any(bend => bend.x == first)
    and bends.any(bend => bend.x == last)
}

spec fn is_in_order(bends: [Bend]) -> Bool {
  every i in 0..bends.size {
    every j in 0..i { bends[j].x <= bends[i].x }
  }
}

proof fn one_more_window(
  bends: [Bend],
  windows: [Rect],
  done: Int,
  width: Length,
  row: Rect,
  x: Int,
) {
  require 0 <= done < windows.size
  require ramps(bends, row, x) == covered_by(x, row.y, width, row.height, windows[..done])

  claim ramps(bends + bends_of(windows[done], width), row, x)
    == covered_by(x, row.y, width, row.height, windows[..done + 1])

  four_bends_make_a_window(windows[done], width, row, x)
}

proof fn four_bends_make_a_window(window: Rect, width: Length, row: Rect, x: Int) {
  claim ramps(bends_of(window, width), row, x)
    == in_common(x, width, window.x, window.width)
      * in_common(row.y, row.height, window.y, window.height)

  prove in_common(x, width, window.x, window.width)
    == max(x - window.x + width, 0)
      - max(x - window.x, 0)
      - max(x - window.right() + width, 0)
      + max(x - window.right(), 0)
}

proof fn ramps_ignore_order(a: [Bend], b: [Bend], row: Rect, x: Int) {
  require is_permutation(a, b)

  claim ramps(a, row, x) == ramps(b, row, x)
}

proof fn straight_between_bends(bends: [Bend], passed: Int, row: Rect, x: Int) {
  require is_in_order(bends) and 0 <= passed < bends.size
  require (passed == 0 or bends[passed - 1].x <= x) and x <= bends[passed].x

  claim ramps(bends, row, x) == slope_of(bends[..passed], row) * x - moment_of(bends[..passed], row)

  ramps_behind(bends[..passed], row, x)
}

proof fn ramps_behind(bends: [Bend], row: Rect, x: Int) {
  require every bend in bends { bend.x <= x }

  claim ramps(bends, row, x) == slope_of(bends, row) * x - moment_of(bends, row)

  if bends.size > 0 { ramps_behind(bends[..bends.size - 1], row, x) }
}

// A straight line is lowest at one of its ends, so no x between two bends is better than both.
proof fn least_is_at_a_bend(bends: [Bend], row: Rect, first: Int, last: Int, least: Int, x: Int) {
  require is_sweepable(bends, first, last) and first <= x <= last
  require every bend in bends {
    if first <= bend.x <= last { least <= ramps(bends, row, bend.x) }
  }

  claim least <= ramps(bends, row, x)

  if bends.find_where(bend => x <= bend.x) is some(next) and bends[next].x != x {
    prove next > 0 and first <= bends[next - 1].x < x and bends[next].x <= last
    straight_between_bends(bends, next, row, bends[next - 1].x)
    straight_between_bends(bends, next, row, x)
    straight_between_bends(bends, next, row, bends[next].x)
  }
}

spec fn is_least_in_row(
  least: Int,
  area: Rect,
  y: Int,
  width: Int,
  height: Int,
  windows: [Rect],
) -> Bool {
  every x in area.x..=area.right() - width { least <= covered_by(x, y, width, height, windows) }
}

// The rows include each y below the area's top where a rectangle rests against an edge.
spec fn has_every_edge(rows: [Int], area: Rect, height: Int, windows: [Rect]) -> Bool {
  every y in area.y + 1..=area.bottom() - height {
    if y + height == area.bottom() or touches(y, height, windows) { rows.has(y) }
  }
}

spec fn touches(y: Int, height: Int, windows: [Rect]) -> Bool {
  any window in windows { y + height == window.y or y == window.bottom() }
}

// From any other row, a step up covers no more or a step down covers less. Such steps can't go on
// forever, so they reach one of the rows that were tried.
proof fn least_is_along_an_edge(
  area: Rect,
  rows: [Int],
  width: Length,
  height: Length,
  windows: [Rect],
  least: Int,
  x: Int,
  y: Int,
) {
  require area.x <= x <= area.right() - width and area.y <= y <= area.bottom() - height
  require has_every_edge(rows, area, height, windows)
  require least == 0
    or (is_least_in_row(least, area, area.y, width, height, windows)
      and every row in rows { is_least_in_row(least, area, row, width, height, windows) })
  decreases (covered_by(x, y, width, height, windows), y - area.y)

  claim least <= covered_by(x, y, width, height, windows)

  if least != 0 and y != area.y and not rows.has(y) {
    no_dip_away_from_edges(x, y, width, height, windows)
    is_up = covered_by(x, y - 1, width, height, windows) <= covered_by(x, y, width, height, windows)
    least_is_along_an_edge(
      area,
      rows,
      width,
      height,
      windows,
      least,
      x,
      if is_up { y - 1 } else { y + 1 },
    )
  }
}

proof fn no_dip_away_from_edges(x: Int, y: Int, width: Length, height: Length, windows: [Rect]) {
  require not touches(y, height, windows)

  claim covered_by(x, y - 1, width, height, windows) + covered_by(x, y + 1, width, height, windows)
    <= 2 * covered_by(x, y, width, height, windows)

  if windows.last() is some(last) {
    no_dip_away_from_edges(x, y, width, height, windows[..windows.size - 1])
    no_dip_when_scaled(
      in_common(x, width, last.x, last.width),
      in_common(y - 1, height, last.y, last.height),
      in_common(y, height, last.y, last.height),
      in_common(y + 1, height, last.y, last.height),
    )
  }
}

proof fn no_dip_when_scaled(scale: Int, above: Int, here: Int, below: Int) {
  require scale >= 0 and above + below <= 2 * here

  claim scale * above + scale * below <= 2 * (scale * here)
}

proof fn far_windows_are_ignored(
  area: Rect,
  x: Int,
  y: Int,
  width: Length,
  height: Length,
  windows: [Rect],
) {
  require area.x <= x <= area.right() - width and area.y <= y <= area.bottom() - height

  claim covered_by(x, y, width, height, windows)
    == covered_by(x, y, width, height, windows.filter(window => window.overlap(area) > 0))

  if windows.size > 0 {
    far_windows_are_ignored(area, x, y, width, height, windows[..windows.size - 1])
  }
}

proof fn only_an_empty_spot_covers_nothing(spot: Rect, windows: [Rect]) {
  claim (covered_by(spot.x, spot.y, spot.width, spot.height, windows) == 0)
    == every window in windows { are_apart(spot, window) }

  if windows.size > 0 {
    only_an_empty_spot_covers_nothing(spot, windows[..windows.size - 1])
  }
}

proof fn product_fits(slope: Int, x: Int) {
  require -(1 << 88) <= slope <= 1 << 88 and -(1 << 32) <= x <= 1 << 32

  claim -(1 << 120) <= slope * x <= 1 << 120
}
