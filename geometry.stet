// Rectangles in whole pixels. x grows to the right, and y grows downward.

// Window systems use 32-bit coordinates, and the product of any two of those fits in an Int.
pub const max_coordinate = 0x7fff_ffff

pub type Coordinate = Int where -max_coordinate - 1 <= it <= max_coordinate
pub type Distance = Int where 0 <= it <= max_coordinate
pub type Length = Int where 1 <= it <= max_coordinate

// This has room for the fastest velocity over the longest glide.
pub type Travel = Int where -(1 << 53) <= it <= 1 << 53

pub data Vector { x: Coordinate, y: Coordinate }
pub data Dimensions { width: Length, height: Length }
pub data Rect { x: Coordinate, y: Coordinate, width: Distance, height: Distance }

pub table Edge | is_vertical: Bool {
  left         | true
  right        | true
  top          | false
  bottom       | false
}

pub table Corner | side: Edge | end: Edge {
  top_left       | :left      | :top
  top_right      | :right     | :top
  bottom_left    | :left      | :bottom
  bottom_right   | :right     | :bottom
}

// The part of a movement that's toward this edge.
internal fn Edge.outward(self, across: Travel, down: Travel) -> Int {
  match self {
    :left => -across
    :right => across
    :top => -down
    :bottom => down
  }
}

pub fn Vector.new(x: Coordinate, y: Coordinate) -> Vector { Vector { x, y } }

pub fn Dimensions.new(width: Length, height: Length) -> Dimensions { Dimensions { width, height } }

// How far something of this size extends from an edge that it's against.
internal fn Dimensions.depth(self, edge: Edge) -> Length {
  if edge.is_vertical { @width } else { @height }
}

internal fn Dimensions.longer_side(self) -> Length { max(@width, @height) }

internal fn Dimensions.fits_in(self, other: Dimensions) -> Bool {
  @width <= other.width and @height <= other.height
}

pub fn Rect.new(x: Coordinate, y: Coordinate, width: Distance, height: Distance) -> Rect {
  Rect { x, y, width, height }
}

// The first column that's past the rectangle.
pub fn Rect.right(self) -> Int { @x + @width }

// The first row that's below the rectangle.
pub fn Rect.bottom(self) -> Int { @y + @height }

pub fn Rect.contains(self, inner: Rect) -> Bool {
  @x <= inner.x and inner.right() <= @right() and @y <= inner.y and inner.bottom() <= @bottom()
}

// Whether they share a pixel. Rectangles that only touch don't, and nor does an empty one.
pub fn Rect.overlaps(self, other: Rect) -> Bool {
  @shared_width(other) > 0 and @shared_height(other) > 0
}

internal fn Rect.shared_pixels(self, other: Rect) -> Int {
  @shared_width(other) * @shared_height(other)
}

internal fn Rect.shared_width(self, other: Rect) -> Distance {
  max(min(@right(), other.right()) - max(@x, other.x), 0)
}

internal fn Rect.shared_height(self, other: Rect) -> Distance {
  max(min(@bottom(), other.bottom()) - max(@y, other.y), 0)
}

// How far `inner` is from one of this rectangle's edges. It's negative if `inner` sticks out there.
internal fn Rect.gap(self, edge: Edge, inner: Rect) -> Int {
  match edge {
    :left => inner.x - @x
    :right => @right() - inner.right()
    :top => inner.y - @y
    :bottom => @bottom() - inner.bottom()
  }
}

// How far `inner` is from each end of one of this rectangle's edges.
internal fn Rect.gaps_along(self, edge: Edge, inner: Rect) -> (Int, Int) {
  if edge.is_vertical {
    (@gap(:top, inner), @gap(:bottom, inner))
  } else {
    (@gap(:left, inner), @gap(:right, inner))
  }
}

internal fn Rect.has_room_for(self, size: Dimensions) -> Bool {
  size.width <= @width and size.height <= @height
}

internal fn Rect.has_size(self, size: Dimensions) -> Bool {
  @width == size.width and @height == size.height
}

// Whether all of it is within `limit` of the origin, across and down.
internal fn Rect.is_within(self, limit: Int) -> Bool {
  max(-@x, -@y) <= limit and max(@right(), @bottom()) <= limit
}

internal fn Rect.center(self) -> Vector {
  proved require @is_within(max_coordinate)

  Vector(@x + @width / 2, @y + @height / 2)
}

// The rectangle of this size that's inside this one, and starts as near to (x, y) as it can.
internal fn Rect.nearest_inside(self, x: Int, y: Int, size: Dimensions) -> Rect {
  proved require @is_within(max_coordinate), @has_room_for(size)

  Rect(
    x.clamp(@x, @right() - size.width),
    y.clamp(@y, @bottom() - size.height),
    size.width,
    size.height,
  )
}

internal fn Rect.grown(self, across: Distance, down: Distance) -> Rect {
  proved require @is_within(max_coordinate / 2 - max(across, down))

  Rect(@x - across, @y - down, @width + 2 * across, @height + 2 * down)
}

// The part that's inside `bounds`, which may be empty.
internal fn Rect.clipped(self, bounds: Rect) -> Rect {
  Rect(max(@x, bounds.x), max(@y, bounds.y), @shared_width(bounds), @shared_height(bounds))
}

// The part that's within `depth` pixels of an edge.
internal fn Rect.strip(self, edge: Edge, depth: Size) -> Rect {
  proved require @is_within(max_coordinate)

  width = min(depth, @width)
  height = min(depth, @height)
  match edge {
    :left => Rect { ..self, width }
    :right => Rect { ..self, x: @right() - width, width }
    :top => Rect { ..self, height }
    :bottom => Rect { ..self, y: @bottom() - height, height }
  }
}
