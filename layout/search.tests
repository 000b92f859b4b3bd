import ./geometry { max_coordinate }

fn rect(x: Int, y: Int, width: Int, height: Int) -> Rect { Rect { x, y, width, height } }

const screen = rect(0, 0, 100, 80)

test "an empty area is filled from its top left corner" {
  expect least_covered(screen, 30, 20, []) == Spot { rect: rect(0, 0, 30, 20), covered: 0 }
}

test "a hole that's exactly large enough is found" {
  ring = [rect(0, 0, 100, 33), rect(0, 53, 100, 27), rect(0, 0, 41, 80), rect(71, 0, 29, 80)]
  expect least_covered(screen, 30, 20, ring) == Spot { rect: rect(41, 33, 30, 20), covered: 0 }
  expect least_covered(screen, 31, 20, ring) == Spot { rect: rect(40, 33, 31, 20), covered: 20 }
}

test "a stack of windows counts once for each of them" {
  windows = [rect(0, 0, 50, 80), rect(0, 0, 50, 80), rect(50, 0, 50, 80)]
  expect least_covered(screen, 50, 80, windows) == Spot { rect: rect(50, 0, 50, 80), covered: 4000 }
}

test "the largest windows don't overflow the total" {
  huge = rect(-max_coordinate - 1, -max_coordinate - 1, max_coordinate, max_coordinate)
  spot = least_covered(huge, huge.width, huge.height, List.filled(10, huge))
  expect spot == Spot { rect: huge, covered: i128(max_coordinate * max_coordinate) * 10 }
}

// The plain version tries every position, and counts the covered cells one by one.
fn least_covered_by_cells(area: Rect, width: Int, height: Int, windows: [Rect]) -> Spot? {
  var spots = List<Spot>()
  for y in area.y..=area.y + area.height - height {
    for x in area.x..=area.x + area.width - width {
      var covered = 0
      for row in y..y + height {
        for column in x..x + width {
          covered += windows.count(
            w => w.x <= column < w.x + w.width and w.y <= row < w.y + w.height
          )
        }
      }

      spots.push(Spot { rect: rect(x, y, width, height), covered })
    }
  }

  spots.min_by(spot => spot.covered)
}

type Near = Int where -8 <= it <= 10
type Short = Int where 1 <= it <= 9

test "it finds the same spot as trying every position" (
  width: Short,
  height: Short,
  others: List<(Near, Near, Short, Short)>,
) {
  area = rect(-4, -3, 13, 11)
  windows = others.map(((x, y, w, h)) => rect(x, y, w, h))
  expect least_covered(area, width, height, windows)
    == least_covered_by_cells(area, width, height, windows)
}
