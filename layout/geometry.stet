// Rectangles on a desktop, where x grows to the right and y grows downward.
import json { Json }

// Window systems keep positions and sizes in 32 bits.
pub const max_coordinate = (1 << 31) - 1

pub type Coordinate = Int where -max_coordinate - 1 <= it <= max_coordinate
pub type Length = Int where 1 <= it <= max_coordinate

// A rectangle includes its left and top edges, but not its right and bottom ones.
pub data Rect { x: Coordinate, y: Coordinate, width: Length, height: Length }

// A rectangle that windows can be put in, since every point of it has a Coordinate.
pub type Area = Rect where it.right() <= max_coordinate and it.bottom() <= max_coordinate

pub Rect is Json

pub Rect is Shown {
  fn text(self) -> Text { "{@width}x{@height} at ({@x}, {@y})" }
}

pub fn Rect.right(self) -> Int { @x + @width }

pub fn Rect.bottom(self) -> Int { @y + @height }

pub fn Rect.contains(self, inner: Rect) -> Bool {
  @x <= inner.x and inner.right() <= @right() and @y <= inner.y and inner.bottom() <= @bottom()
}

// Returns the area that the two rectangles share. It's 0 if they only touch.
pub fn Rect.overlap(self, other: Rect) -> Int {
  claim (result > 0)
    == (@x < other.x + other.width
      and other.x < @x + @width
      and @y < other.y + other.height
      and other.y < @y + @height)

  shared_length(@x, @width, other.x, other.width)
    * shared_length(@y, @height, other.y, other.height)
}

// Returns what's left of a rectangle when an area is cut out of it, as up to four separate parts.
internal fn Rect.outside(self, area: Area) -> List<Rect> {
  height = Length.of(shared_length(@y, @height, area.y, area.height)) else return [self]
  if shared_length(@x, @width, area.x, area.width) == 0 { return [self] }

  var parts = List<Rect>()
  if @y < area.y { parts.push(Rect { ..self, height: area.y - @y }) }
  if area.bottom() < @bottom() {
    parts.push(Rect { ..self, y: area.bottom(), height: @bottom() - area.bottom() })
  }

  beside = Rect { ..self, y: max(@y, area.y), height }
  if @x < area.x { parts.push(Rect { ..beside, width: area.x - @x }) }
  if area.right() < @right() {
    parts.push(Rect { ..beside, x: area.right(), width: @right() - area.right() })
  }

  parts
}

// Returns how much two stretches of the same axis have in common.
pub fn shared_length(
  start: Coordinate,
  length: Length,
  other: Coordinate,
  other_length: Length,
) -> Int {
  max(min(start + length, other + other_length) - max(start, other), 0)
}
