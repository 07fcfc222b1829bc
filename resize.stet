// Carries a held item through changes to the screen, or to its own size. Nothing is rounded until a
// frame is shown, so a change that comes in many steps doesn't drift.
part of gesture

// A change that may come in many steps. Each step is worked out from how things were before the
// first, since being moved in from an edge partway would otherwise change where the item ends up.
data Resize {
  // The item's size before the first step, without its zoom.
  size: Dimensions,
  across: Axis,
  down: Axis,
  // The size that the item was held at just after the latest step.
  latest_size: ExactSize,
  // A finger that moves ends a resize, and the next change starts a new one.
  is_under_way: Bool = true,
}

// How things were in one direction before a resize. `start` is the left or the top edge.
data Axis { screen_length: Length, extent: Extent, start: Overhang, end: Overhang }

// Whether an item is over an edge, and whether it has been pushed there. A pinch can make either
// true without the other.
data Overhang { is_over: Bool, is_pushed: Bool }

// Where an item is along one axis, measured from the screen's left or top edge.
data Extent {
  middle: F64,
  length: F64,
  // How far the middle is past the point that's kept in proportion, which starts on a whole pixel.
  lean: F64,
}

// Keeps the item at the same place in proportion when the screen or its own size has changed, but
// with no more of it over an edge than the person had pushed there.
pub fn Hold.carry_over(edit self, from: Screen, was: Item, to: Screen, item: Item) {
  proved require was.is_valid(), item.is_valid()

  claim @has_fingers_of(old self) and @form == old @form
  claim every edge: Edge {
    if (old self).is_sliding(from, was, edge) { @is_sliding(to, item, edge) }
  }

  claim every edge: Edge {
    if @counts_as_over(to, item, edge) { (old self).counts_as_over(from, was, edge) }
  }

  claim every edge: Edge {
    if @counts_as_pushed(to, item, edge) { (old self).counts_as_pushed(from, was, edge) }
  }

  var resize = if @resize is some(last) and last.is_continued_by(from, was, to, item) {
    last
  } else {
    @new_resize(from, was)
  }

  resize.latest_size = to.exact_size_of(@zoomed(to, item))
  @center = resize.frame_on(to, to.size_of(@pinched(to, item))).center()
  @since = @translation
  @resize = resize
}

fn Hold.end_resize(edit self) {
  if edit @resize is some(resize) { resize.is_under_way = false }
}

// A resize starts from just where the last one left the item, plus any drag since, and not from the
// frame that was rounded from that.
fn Hold.new_resize(self, screen: Screen, item: Item) -> Resize {
  proved require item.is_valid()

  Rect { x, y, width, height } = screen.bounds
  frame = @frame(screen, item)
  center = frame.center()
  size = screen.exact_size_of(@zoomed(screen, item))
  (across, down) = if @resize is some(last) {
    (
      last.across.carried(width, last.latest_size.width).moved(center.x - @center.x, size.width),
      last.down.carried(height, last.latest_size.height).moved(center.y - @center.y, size.height),
    )
  } else {
    (Extent(frame.x - x, frame.width), Extent(frame.y - y, frame.height))
  }

  left = @overhang(screen, item, frame, :left)
  right = @overhang(screen, item, frame, :right)
  top = @overhang(screen, item, frame, :top)
  bottom = @overhang(screen, item, frame, :bottom)
  Resize {
    size: item.size,
    across: Axis { screen_length: width, extent: across, start: left, end: right },
    down: Axis { screen_length: height, extent: down, start: top, end: bottom },
    latest_size: size,
  }
}

fn Hold.overhang(self, screen: Screen, item: Item, frame: Rect, edge: Edge) -> Overhang {
  Overhang {
    is_over: screen.bounds.gap(edge, frame) < 0,
    is_pushed: @is_pushed_over(screen, item, edge),
  }
}

// How the item was at an edge before the first step.
fn Resize.before(self, edge: Edge) -> Overhang {
  match edge {
    :left => @across.start
    :right => @across.end
    :top => @down.start
    :bottom => @down.end
  }
}

// Whether a change is another step of this resize, in which either the screen or the item only
// grows, or only shrinks.
fn Resize.is_continued_by(self, from: Screen, was: Item, to: Screen, item: Item) -> Bool {
  screen = Dimensions(@across.screen_length, @down.screen_length)
  keeps_size = @size == was.size and @size == item.size
  keeps_screen = screen == from.size() and screen == to.size()
  @is_under_way
    and ((keeps_size and is_one_way(screen, from.size(), to.size()))
      or (keeps_screen and is_one_way(@size, was.size, item.size)))
}

fn is_one_way(first: Dimensions, next: Dimensions, last: Dimensions) -> Bool {
  (first.fits_in(next) and next.fits_in(last)) or (last.fits_in(next) and next.fits_in(first))
}

// Where the latest step leaves the item. `size` is `latest_size` in whole pixels.
fn Resize.frame_on(self, screen: Screen, size: Dimensions) -> Rect {
  proved require screen.bounds.has_room_for(size)

  claim result.has_size(size) and result.is_within(max_frame_coordinate)
  claim every edge: Edge {
    if rules.is_over(screen, edge, result) { @before(edge).is_over }
  }

  Rect { x, y, width, height } = screen.bounds
  left = x + @across.first_pixel(width, @latest_size.width, size.width)
  top = y + @down.first_pixel(height, @latest_size.height, size.height)
  Rect(left, top, size.width, size.height)
}

// The nearest pixel for the item to start at, which takes it over no edge that it wasn't over.
fn Axis.first_pixel(self, screen_length: Length, exact_length: F64, length: Length) -> Int {
  proved require length <= screen_length

  lowest = if @start.is_over { -length } else { 0 }
  highest = if @end.is_over { Int(screen_length) } else { screen_length - length }
  middle = @carried(screen_length, exact_length).middle
  (middle - F64(length) / 2.0).round().to_int_clamped(lowest, highest)
}

// Keeps the same place in proportion, but with no larger share hidden at either edge than before.
fn Axis.carried(self, screen_length: Length, length: F64) -> Extent {
  (from, to) = (F64(@screen_length), F64(screen_length))
  middle = rescaled(@extent.middle - @extent.lean, from, to) + @extent.lean
  lowest = @extent.least_gap(@extent.middle, length, @start)
  highest = to - @extent.least_gap(from - @extent.middle, length, @end)
  Extent { ..@extent, middle: middle.clamp(lowest, highest), length }
}

// Any part of the offset that's off the screen isn't scaled.
fn rescaled(offset: F64, from: F64, to: F64) -> F64 {
  if offset > from {
    to + offset - from
  } else if offset > 0.0 {
    offset * to / from
  } else {
    offset
  }
}

fn Extent.new(start: Int, length: Length) -> Extent {
  half = F64(length) / 2.0
  Extent { middle: F64(start) + half, length: F64(length), lean: F64(length % 2) / 2.0 }
}

fn Extent.moved(self, distance: Int, length: F64) -> Extent {
  Extent { ..self, middle: @middle + F64(distance), length }
}

// How near to an edge the middle may be at a new length, if it's now `gap` from there.
fn Extent.least_gap(self, gap: F64, length: F64, overhang: Overhang) -> F64 {
  if overhang.is_over { min(gap * length / @length, length / 2.0) } else { length / 2.0 }
}

// The rest is only for the claims.

// Whether the item is over an edge, or was before a resize that's still under way.
pub spec fn Hold.counts_as_over(self, screen: Screen, item: Item, edge: Edge) -> Bool {
  rules.is_over(screen, edge, @frame(screen, item))
    or (@resize is some(resize) and resize.is_under_way and resize.before(edge).is_over)
}

// Whether the item has been pushed over an edge, or had been before a resize that's still under
// way.
pub spec fn Hold.counts_as_pushed(self, screen: Screen, item: Item, edge: Edge) -> Bool {
  @is_pushed_over(screen, item, edge)
    or (@resize is some(resize) and resize.is_under_way and resize.before(edge).is_pushed)
}

// Whether the last resize found the item, or left it, over an edge that it hadn't been pushed over.
// That can only happen after a pinch.
spec fn Hold.was_carried_past(self, screen: Screen, item: Item, edge: Edge) -> Bool {
  @resize is some(resize)
    and not resize.before(edge).is_pushed
    and (resize.before(edge).is_over
      or Hold { ..self, translation: @since }.is_over_unpinched(screen, item, edge))
}
