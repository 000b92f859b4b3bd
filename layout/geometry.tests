const square = Rect { x: 0, y: 0, width: 10, height: 10 }

expect square.overlap(Rect { x: 7, y: -2, width: 10, height: 6 }) == 12
expect square.overlap(Rect { ..square, x: 10 }) == 0
expect square.overlap(Rect { ..square, x: 20, y: 20 }) == 0
expect square.contains(square) and not square.contains(Rect { ..square, y: 1 })
expect "{Rect { x: -5, y: 7, width: 30, height: 20 }}" == "30x20 at (-5, 7)"

test "the overlap is the same from either side, and is whole only inside" (a: Rect, b: Rect) {
  expect a.overlap(b) == b.overlap(a)
  expect (a.overlap(b) == b.width * b.height) == a.contains(b)
}
