// Finds the position in an area where a new window overlaps the others least.
//
// As a window slides along one axis, its overlap changes at a steady rate until one of its edges
// crosses an edge of another window. So the least overlap is always found at a position along
// existing edges. For n windows there are about 2n rows to try, and one sweep of 4n steps finds the
// best position in a row.
part search_proofs

import ./geometry { Area, Coordinate, Length, Rect, shared_length }
import ./screens { Screens }

// `covered` is the sum of the rectangle's overlaps with the other windows.
data Spot { rect: Rect, covered: i128 }

// An x where the overlap with a window starts to grow faster, or stops doing so.
data Bend { x: Int where -(1 << 32) <= it <= 1 << 32, window: Rect, turn: Int where -1 <= it <= 1 }

// Returns the least covered spot on any screen, and prefers an earlier screen in a tie. A window
// that's too large for them all is shrunk, on the screen that keeps the most of it.
pub fn best_spot(screens: Screens, width: Length, height: Length, windows: [Rect]) -> Rect {
  claim screens.displays.any(display => display.work_area.contains(result))
  claim covers_least(result, width, height, screens, windows)
  claim is_shrunk_least(result, width, height, screens)
  claim every spot: Rect {
    if spot.width == width and spot.height == height and is_empty_spot(spot, screens, windows) {
      is_empty_spot(result, screens, windows)
    }
  } by {
    only_an_empty_spot_covers_nothing(spot, windows)
    only_an_empty_spot_covers_nothing(result, windows)
  }

  spots = screens.displays.map(display => {
    area = display.work_area
    least_covered(area, min(width, area.width), min(height, area.height), windows)
  })

  best = spots.min_by(spot => (-spot.rect.width * spot.rect.height, spot.covered))
    else panic("there is always a display")

  best.rect
}

// Of the spots that cover least, returns the highest, and then the one that's furthest left.
fn least_covered(area: Area, width: Length, height: Length, windows: [Rect]) -> Spot {
  require width <= area.width and height <= area.height

  claim area.contains(result.rect) and result.rect.width == width and result.rect.height == height
  claim result.covered == covered_by(result.rect.x, result.rect.y, width, height, windows) by {
    far_windows_are_ignored(area, result.rect.x, result.rect.y, width, height, windows)
  }

  claim every x in area.x..=area.right() - width {
    every y in area.y..=area.bottom() - height {
      result.covered <= covered_by(x, y, width, height, windows)
    }
  } by {
    far_windows_are_ignored(area, x, y, width, height, windows)
  }

  nearby = windows.filter(window => window.overlap(area) > 0)
  bends = bends_across(area, width, nearby)
  var best = best_in_row(area, Rect { ..area, width, height }, bends)
  rows = lower_rows(area, height, nearby)
  for done, y in rows {
    invariant best.covered == covered_by(best.rect.x, best.rect.y, width, height, nearby)
    invariant is_least_in_row(best.covered, area, area.y, width, height, nearby)
    invariant every row in rows[..done] {
      is_least_in_row(best.covered, area, row, width, height, nearby)
    }

    if best.covered == 0 { break }
    spot = best_in_row(area, Rect { x: area.x, y, width, height }, bends)
    if spot.covered < best.covered { best = spot }
  }

  prove every x in area.x..=area.right() - width {
    every y in area.y..=area.bottom() - height {
      best.covered <= covered_by(x, y, width, height, nearby)
    }
  } by {
    least_is_along_an_edge(area, rows, width, height, nearby, best.covered, x, y)
  }

  best
}

// Returns each y below the area's top where the new window rests against an edge, in order.
fn lower_rows(area: Area, height: Length, windows: [Rect]) -> List<Int> {
  claim every y in result { area.y < y <= area.bottom() - height }
  claim has_every_edge(result, area, height, windows)

  lowest = area.bottom() - height
  var rows: List<Int> = [lowest]
  for done, window in windows {
    invariant rows.has(lowest)
    invariant every other in windows[..done] {
      rows.has(other.y - height) and rows.has(other.bottom())
    }

    rows.push(window.y - height)
    rows.push(window.bottom())
  }

  rows.retain(y => area.y < y <= lowest)
  rows.sort()
  rows.dedup()
  rows
}

// Returns the bends from left to right. They're the same in every row.
fn bends_across(area: Area, width: Length, windows: [Rect]) -> List<Bend> {
  require width <= area.width

  claim is_sweepable(result, area.x, area.right() - width)
  claim every x: Int {
    every row: Rect {
      ramps(result, row, x) == covered_by(x, row.y, width, row.height, windows)
    }
  }

  // These two change nothing, but make the sweep stop at both ends of the row.
  var bends: List<Bend> = [
    Bend { x: area.x, window: area, turn: 0 },
    Bend { x: area.right() - width, window: area, turn: 0 },
  ]

  for done, window in windows {
    invariant every x: Int {
      every row: Rect {
        ramps(bends, row, x) == covered_by(x, row.y, width, row.height, windows[..done])
      }
    }

    prove every x: Int {
      every row: Rect {
        ramps(bends + bends_of(window, width), row, x)
          == covered_by(x, row.y, width, row.height, windows[..done + 1])
      }
    } by {
      one_more_window(bends, windows, done, width, row, x)
    }

    bends.extend(bends_of(window, width))
  }

  spec unsorted = bends
  bends.sort_by(bend => bend.x)
  prove every x: Int {
    every row: Rect { ramps(bends, row, x) == ramps(unsorted, row, x) }
  } by {
    ramps_ignore_order(bends, unsorted, row, x)
  }

  bends
}

// Coming from the left, the overlap with a window is 0, then grows, then is level, and then
// shrinks.
fn bends_of(window: Rect, width: Length) -> [Bend; 4] {
  [
    Bend { x: window.x - width, window, turn: 1 },
    Bend { x: window.x, window, turn: -1 },
    Bend { x: window.right() - width, window, turn: -1 },
    Bend { x: window.right(), window, turn: 1 },
  ]
}

// Slides a rectangle across the area, and returns the first place where it covers least.
fn best_in_row(area: Area, row: Rect, bends: [Bend]) -> Spot {
  proved require is_sweepable(bends, area.x, area.right() - row.width)

  claim result.rect == Rect { ..row, x: result.rect.x }
  claim area.x <= result.rect.x and result.rect.right() <= area.right()
  claim result.covered == ramps(bends, row, result.rect.x)
  claim every t in area.x..=area.right() - row.width { result.covered <= ramps(bends, row, t) } by {
    least_is_at_a_bend(bends, row, area.x, area.right() - row.width, result.covered, t)
  }

  var best: Spot? = none, x = 0, covered: i128 = 0, slope: i128 = 0
  for done, bend in bends {
    invariant -(1 << 32) <= x <= 1 << 32
    invariant slope == slope_of(bends[..done], row)
      and -done * (1 << 31) <= slope <= done * (1 << 31)
    invariant covered == slope * x - moment_of(bends[..done], row)
    invariant -done * (1 << 63) <= moment_of(bends[..done], row) <= done * (1 << 63)
    invariant if best is some(spot) { spot.covered == ramps(bends, row, spot.rect.x) }
    invariant every passed in bends[..done] {
      if area.x <= passed.x <= area.right() - row.width {
        best is some(spot) and spot.covered <= ramps(bends, row, passed.x)
      }
    }

    prove covered + slope * (bend.x - x) == slope * bend.x - moment_of(bends[..done], row)
    proof straight_between_bends(bends, done, row, bend.x)
    proof product_fits(slope, bend.x)
    covered += slope * (bend.x - x)
    x = bend.x
    slope += bend.turn * shared_length(row.y, row.height, bend.window.y, bend.window.height)
    if x < area.x or x + row.width > area.right() { continue }
    if best is some(spot) and spot.covered <= covered { continue }
    best = Spot { rect: Rect { ..row, x }, covered }
  }

  best else panic("there is a bend at the area's left edge")
}
