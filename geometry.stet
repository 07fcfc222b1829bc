// Rectangles in whole pixels. x grows to the right, and y grows downward.

// Window systems use 32-bit coordinates, and the product of any two of those fits in an Int.
pub const max_coordinate = 0x7fff_ffff

pub type Coordinate = Int where -max_coordinate - 1 <= it <= max_coordinate
pub type Distance = Int where 0 <= it <= max_coordinate
pub type Length = Int where 1 <= it <= max_coordinate

pub data Dimensions { width: Length, height: Length }
pub data Rect { x: Coordinate, y: Coordinate, width: Distance, height: Distance }

pub type Edge = left | right | top | bottom

pub table Corner | side: Edge | end: Edge {
  top_left       | :left      | :top
  top_right      | :right     | :top
  bottom_left    | :left      | :bottom
  bottom_right   | :right     | :bottom
}

pub fn Dimensions.new(width: Length, height: Length) -> Dimensions { Dimensions { width, height } }

pub fn Rect.new(x: Coordinate, y: Coordinate, width: Distance, height: Distance) -> Rect {
  Rect { x, y, width, height }
}

// The first column that's past the rectangle.
pub fn Rect.right(self) -> Int { @x + @width }

// The first row that's below the rectangle.
pub fn Rect.bottom(self) -> Int { @y + @height }

pub fn Rect.contains(self, inner: Rect) -> Bool {
  @x <= inner.x and inner.right() <= @right() and @y <= inner.y and inner.bottom() <= @bottom()
}
