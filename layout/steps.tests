import ./geometry { max_coordinate }
import ./screens { Screen, TitleBar }

fn at(x: Int, y: Int) -> Rect { Rect { x, y, width: 300, height: 200 } }

fn screen_at(x: Int, y: Int) -> Screen {
  Screen { id: "{x}, {y}", bounds: Rect { x, y, width: 1000, height: 800 } }
}

fn stepped(start: Rect, taken: [(Int, Int)], attached: [Screen] = [screen_at(0, 0)]) -> Rect {
  Corners(taken.map(((x, y)) => at(x, y))).step_off(start, Screens(attached, TitleBar {}))
}

test "a window steps to the first corner that's free" {
  expect stepped(at(10, 20), []) == at(10, 20)
  expect stepped(at(10, 20), [(11, 20), (10, 21), (20, 10), (42, 52)]) == at(10, 20)
  expect stepped(at(10, 20), [(10, 20), (74, 84)]) == at(42, 52)
  expect stepped(at(10, 20), [(42, 52), (10, 20)]) == at(74, 84)
}

test "a window stops at the last step that leaves its title bar in reach" {
  expect stepped(at(868, 20), [(868, 20)]) == at(900, 52)
  expect stepped(at(869, 20), [(869, 20)]) == at(869, 20)
  expect stepped(at(10, 736), [(10, 736)]) == at(42, 768)
  expect stepped(at(10, 737), [(10, 737)]) == at(10, 737)
  expect stepped(at(10, 736), [(10, 736), (42, 768)]) == at(42, 768)
}

test "only the step that a window ends on has to be in reach" {
  stacked = [screen_at(0, 0), screen_at(0, 800)]
  expect stepped(at(10, 750), [(10, 750), (42, 782)], stacked) == at(74, 814)
  expect stepped(at(10, 750), [(10, 750)], stacked) == at(10, 750)
}

test "a window doesn't step beyond the range of coordinates" {
  last = screen_at(max_coordinate - 1000, max_coordinate - 800)
  (x, y) = each((max_coordinate - 1, last.bounds.y), (last.bounds.x, max_coordinate - 1))
  dot = Rect { x, y, width: 1, height: 1 }
  expect stepped(dot, [(x, y)], [last]) == dot
}
