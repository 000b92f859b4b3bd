fn rect(x: Int, y: Int, width: Int, height: Int) -> Rect { Rect { x, y, width, height } }

const odd = rect(-10, 20, 101, 51)

test "each dock has its own part of the area" {
  expect Dock.all.map(dock => (dock, rect_of(dock, odd))) == [
    (:full, odd),
    (:left, rect(-10, 20, 50, 51)),
    (:right, rect(40, 20, 51, 51)),
    (:top, rect(-10, 20, 101, 25)),
    (:bottom, rect(-10, 45, 101, 26)),
    (:top_left, rect(-10, 20, 50, 25)),
    (:top_right, rect(40, 20, 51, 25)),
    (:bottom_left, rect(-10, 45, 50, 26)),
    (:bottom_right, rect(40, 45, 51, 26)),
  ]
}

test "a dock is recognized from its rectangle" {
  dock = each(Dock.all)
  area = rect(-10, 20, each(2, 3, 100, 101), each(2, 3, 50, 51))
  expect dock_of(rect_of(dock, area), area) == dock
}

test "a half may be rounded either way, but no further" {
  expect dock_of(rect(-10, 20, 51, 51), odd) == :left
  expect dock_of(rect(41, 46, 50, 25), odd) == :bottom_right
  expect dock_of(rect(-10, 20, 52, 51), odd) is none
  expect dock_of(rect(-10, 20, 49, 51), odd) is none
  expect dock_of(rect(-9, 20, 50, 51), odd) is none
  expect dock_of(rect(-10, 20, 50, 50), odd) is none
}

expect rect_of(:top_left, rect(3, 4, 1, 1)) == rect(3, 4, 1, 1)
