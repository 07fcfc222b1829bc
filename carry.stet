// Carries a held item through changes to the screen, or to its own size. Nothing is rounded until a
// frame is shown, so a change that comes in many steps doesn't drift.
import ./geometry { Dimensions, Edge, Length, Rect }
import ./rules
import ./screen { Screen }

// Where an item is along one axis, measured from the screen's left or top edge.
pub data Span {
  middle: F64,
  length: F64,
  // How far the middle is past the point that's kept in proportion, which starts on a whole pixel.
  lean: F64,
}

fn Span.new(start: Int, length: Length) -> Span {
  Span { middle: F64(start) + F64(length) / 2.0, length: F64(length), lean: F64(length % 2) / 2.0 }
}

fn Span.moved(self, distance: Int, length: F64) -> Span {
  Span { ..self, middle: @middle + F64(distance), length }
}

// Keeps the same place in proportion, but with no larger share hidden at either end than before.
fn Span.carried(self, from: Int, to: Int, length: F64, is_over: (Bool, Bool)) -> Span {
  middle = rescaled(@middle - @lean, F64(from), F64(to)) + @lean
  first = @nearest_to_end(@middle, length, is_over.0)
  last = F64(to) - @nearest_to_end(F64(from) - @middle, length, is_over.1)
  Span { ..self, middle: middle.clamp(first, last), length }
}

// Any part of the offset that's off the screen isn't scaled.
fn rescaled(offset: F64, from: F64, to: F64) -> F64 {
  if offset > from {
    to + offset - from
  } else if offset > 0.0 {
    offset * to / from
  } else {
    offset
  }
}

// How near to an end of the screen the middle may be at a new length, if it's now `gap` from there.
fn Span.nearest_to_end(self, gap: F64, length: F64, is_over: Bool) -> F64 {
  if is_over { min(gap * length / @length, length / 2.0) } else { length / 2.0 }
}

// The nearest pixel for an item of this length to start at, which is over no other ends than these.
fn Span.start(self, room: Length, length: Length, is_over: (Bool, Bool)) -> Int {
  proved require length <= room

  first = if is_over.0 { -length } else { 0 }
  last = if is_over.1 { Int(room) } else { room - length }
  (@middle - F64(length) / 2.0).round().to_int_clamped(first, last)
}

// A held item's frame, before it's rounded.
pub data Place { across: Span, down: Span }

pub fn Place.new(screen: Screen, frame: Rect) -> Place {
  proved require frame.overlaps(screen.bounds)

  Place {
    across: Span(frame.x - screen.bounds.x, frame.width),
    down: Span(frame.y - screen.bounds.y, frame.height),
  }
}

pub fn Place.moved(self, across: Int, down: Int, size: (F64, F64)) -> Place {
  Place { across: @across.moved(across, size.0), down: @down.moved(down, size.1) }
}

// How things were before a resize. Each of its steps is worked out from here, since being moved in
// from an edge partway would otherwise change where the item ends up.
pub data Anchor {
  screen: Dimensions,
  // The item's size before its zoom.
  size: Dimensions,
  place: Place,
  // The edges that the item was over, and those that it hadn't been pushed over.
  over: List<Edge>,
  unpushed: List<Edge>,
}

// Whether a change is another step of this resize, in which either the screen or the item only
// grows, or only shrinks. Each pair has a size before the change and after it.
pub fn Anchor.is_continued_by(
  self,
  screens: (Dimensions, Dimensions),
  sizes: (Dimensions, Dimensions),
) -> Bool {
  (@size == sizes.0 and @size == sizes.1 and is_one_way(@screen, screens.0, screens.1))
    or (@screen == screens.0 and @screen == screens.1 and is_one_way(@size, sizes.0, sizes.1))
}

fn is_one_way(first: Dimensions, next: Dimensions, last: Dimensions) -> Bool {
  (first.fits_in(next) and next.fits_in(last)) or (last.fits_in(next) and next.fits_in(first))
}

// Returns the item's place on this screen, and its frame. `size` is `exact_size` in whole pixels.
pub fn Anchor.carried_to(
  self,
  screen: Screen,
  exact_size: (F64, F64),
  size: Dimensions,
) -> (Place, Rect) {
  proved require screen.bounds.has_room_for(size)

  claim result.1.has_size(size) and result.1.is_within(1 << 30)
  claim every edge: Edge {
    if rules.is_over(screen, edge, result.1) { @over.has(edge) }
  }

  Rect { x, y, width, height } = screen.bounds
  sides = (@over.has(:left), @over.has(:right))
  ends = (@over.has(:top), @over.has(:bottom))
  across = @place.across.carried(@screen.width, width, exact_size.0, sides)
  down = @place.down.carried(@screen.height, height, exact_size.1, ends)
  left = x + across.start(width, size.width, sides)
  top = y + down.start(height, size.height, ends)
  (Place { across, down }, Rect(left, top, size.width, size.height))
}
