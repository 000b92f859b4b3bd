// Finds the position in an area where a new window overlaps the others least.
//
// As a window slides along one axis, its overlap changes at a steady rate until one of its edges
// crosses an edge of another window. So the least overlap is always found at a position along
// existing edges. For n windows there are about 2n rows to try, and one sweep of 4n steps finds the
// best position in a row.
import ./geometry { Area, Coordinate, Length, Rect, shared_length }
import ./screens { Screens }

// `covered` is the sum of the rectangle's overlaps with the other windows.
data Spot { rect: Rect, covered: i128 }

// An x where the overlap with a window starts to grow faster, or stops doing so.
data Bend { x: Int, window: Rect, turn: Int where -1 <= it <= 1 }

// Returns the least covered spot on any screen, and prefers an earlier screen in a tie. A window
// that's too large for them all is shrunk, on the screen that keeps the most of it.
pub fn best_spot(screens: Screens, width: Length, height: Length, windows: [Rect]) -> Rect {
  spots = screens.displays.map(display => {
    area = display.work_area
    least_covered(area, min(width, area.width), min(height, area.height), windows)
  })

  best = spots.min_by(spot => (-spot.rect.width * spot.rect.height, spot.covered))
    else panic("there is always a display")

  best.rect
}

// Of the spots that cover least, returns the highest, and then the one that's furthest left.
fn least_covered(area: Area, width: Length, height: Length, windows: [Rect]) -> Spot {
  require width <= area.width and height <= area.height

  nearby = windows.filter(window => window.overlap(area) > 0)
  bends = bends_across(area, width, nearby)
  var best = best_in_row(area, Rect { ..area, width, height }, bends)
  for y in lower_rows(area, height, nearby) {
    if best.covered == 0 { break }
    spot = best_in_row(area, Rect { x: area.x, y, width, height }, bends)
    if spot.covered < best.covered { best = spot }
  }

  best
}

// Returns each y below the area's top where the new window rests against an edge, in order.
fn lower_rows(area: Area, height: Length, windows: [Rect]) -> List<Int> {
  lowest = area.bottom() - height
  var rows: List<Int> = [lowest]
  for window in windows {
    rows.push(window.y - height)
    rows.push(window.bottom())
  }

  rows.retain(y => area.y < y <= lowest)
  rows.sort()
  rows.dedup()
  rows
}

// Returns the bends from left to right. They're the same in every row.
fn bends_across(area: Area, width: Length, windows: [Rect]) -> List<Bend> {
  // These two change nothing, but make the sweep stop at both ends of the row.
  var bends: List<Bend> = [
    Bend { x: area.x, window: area, turn: 0 },
    Bend { x: area.right() - width, window: area, turn: 0 },
  ]

  for window in windows {
    bends.push(Bend { x: window.x - width, window, turn: 1 })
    bends.push(Bend { x: window.x, window, turn: -1 })
    bends.push(Bend { x: window.right() - width, window, turn: -1 })
    bends.push(Bend { x: window.right(), window, turn: 1 })
  }

  bends.sort_by(bend => bend.x)
  bends
}

// Slides a rectangle across the area, and returns the first place where it covers least.
fn best_in_row(area: Area, row: Rect, bends: [Bend]) -> Spot {
  var best: Spot? = none, x = 0, covered: i128 = 0, slope: i128 = 0
  for bend in bends {
    covered += slope * (bend.x - x)
    x = bend.x
    slope += bend.turn * shared_length(row.y, row.height, bend.window.y, bend.window.height)
    if x < area.x or x + row.width > area.right() { continue }
    if best is some(spot) and spot.covered <= covered { continue }
    best = Spot { rect: Rect { ..row, x }, covered }
  }

  best else panic("there is a bend at the area's left edge")
}
