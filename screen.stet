// Turns an item's home and its allowed spots into rectangles on a particular screen.
import ./geometry { Dimensions, Distance, Edge, Length, Rect }
import ./item { Fraction, Item }
import ./search { Zone }
import ./spots

// This leaves room around the screen, within 32 bits, for items that hang off it.
pub const max_screen_coordinate = 1 << 28

// An item is no larger than the screen, so one that hangs off it reaches no further than this.
pub const max_frame_coordinate = 3 * max_screen_coordinate

// An item that just fits has a fitted zoom of 1, but the prover allows for a rounding error in the
// division. This leaves room for that, and is too near to 1 to take a pixel off any length.
const nearly_one = 0.999999999999

// Proofs about floats need a range. This is a round number above the zoom at which one pixel would
// fill the largest screen, which is 2^29 pixels wide.
const max_fitted_zoom = 1e9

pub fn is_usable(bounds: Rect) -> Bool {
  bounds.width > 0 and bounds.height > 0 and bounds.is_within(max_screen_coordinate)
}

pub data Settings {
  // The space that's left between a parked item and the screen's edges. Where there's room, a
  // displaced item also stays this far from what it avoids.
  margin: Distance = 16,
  // How many pixels of a tucked item stay on the screen.
  handle: Length = 24,
  // A throw carries an item as far as its speed would take it in this many milliseconds.
  glide_ms: Distance = 250,
  // A touch that moves no further than this, across or down, is a tap, however fast it lifts.
  slop: Distance = 8,
  // An item that lands on an edge within this distance of a corner takes the corner as its home.
  corner_pull: Distance = 24,
}

pub data Screen { bounds: Rect, settings: Settings } where is_usable(bounds)

pub fn Screen.size(self) -> Dimensions { Dimensions(@bounds.width, @bounds.height) }

pub fn Screen.is_within_slop(self, across: Int, down: Int) -> Bool {
  slop = @settings.slop
  -slop <= across <= slop and -slop <= down <= slop
}

// On a tiny screen the margin gives way, so that there's always some room inside it.
pub fn Screen.margin(self) -> Distance {
  min(@settings.margin, min(@bounds.width, @bounds.height) / 4)
}

// The part of the screen that parked items stay inside.
pub fn Screen.room(self) -> Rect {
  margin = @margin()
  Rect(
    @bounds.x + margin,
    @bounds.y + margin,
    @bounds.width - 2 * margin,
    @bounds.height - 2 * margin,
  )
}

// The size that an item is shown at. One that's too large for the room shrinks, and keeps its
// shape.
pub fn Screen.size_of(self, item: Item) -> Dimensions {
  claim @room().has_room_for(result)
  claim if item.zoom == 1.0 and spots.has_room_for(self, item.size) { result == item.size }

  zoom = @fitted_zoom(item, item.zoom)
  Dimensions {
    width: scaled(item.size.width, zoom, @room().width),
    height: scaled(item.size.height, zoom, @room().height),
  }
}

pub data ExactSize { width: F64, height: F64 }

// The size that an item is shown at, before it's rounded.
pub fn Screen.exact_size_of(self, item: Item) -> ExactSize {
  zoom = @fitted_zoom(item, item.zoom)
  ExactSize {
    width: max(F64(item.size.width) * zoom, 1.0),
    height: max(F64(item.size.height) * zoom, 1.0),
  }
}

fn scaled(length: Length, zoom: F64, limit: Length) -> Length {
  claim result <= limit
  claim if length <= limit and nearly_one <= zoom <= 1.0 { result == length }

  rounded = (F64(length) * zoom).round()
  prove if nearly_one <= zoom <= 1.0 { F64(length) - 1.0 < rounded < F64(length) + 1.0 }
  rounded.to_int_clamped(1, limit)
}

// Lowers a zoom until the item fits in the room.
pub fn Screen.fitted_zoom(self, item: Item, zoom: F64) -> F64 {
  claim if zoom >= 0.0 { 0.0 <= result <= max_fitted_zoom }
  claim if zoom == 1.0 and spots.has_room_for(self, item.size) { nearly_one <= result <= 1.0 }

  across = F64(@room().width) / F64(item.size.width)
  down = F64(@room().height) / F64(item.size.height)
  min(zoom, min(across, down))
}

pub fn Screen.home_frame(self, item: Item) -> Rect {
  claim result == spots.home_of(self, item)
  claim result.has_size(@size_of(item))
  claim if item.allows(item.home) { @is_allowed(item, result) }

  size = @size_of(item)
  match item.home {
    :corner(corner) => {
      @parked_frame(size, corner.side, Fraction(if corner.end is :top { 0 } else { 1 }, 1))
    }
    :edge(edge, along) => @parked_frame(size, edge, along)
    :tucked(edge, along) => @tucked(@parked_frame(size, edge, along), size, edge)
  }
}

// Whether a frame is one of the item's allowed spots.
pub fn Screen.is_allowed(self, item: Item, frame: Rect) -> Bool {
  claim result == spots.is_allowed_spot(self, item, frame)

  frame.has_size(@size_of(item)) and Edge.all.any(edge => @is_allowed_on(item, edge, frame))
}

fn Screen.is_allowed_on(self, item: Item, edge: Edge, frame: Rect) -> Bool {
  room = @room()
  if item.home is not :tucked(_, _) {
    return item.can_park(edge) and room.contains(frame) and room.gap(edge, frame) <= item.reach
  }

  size = @size_of(item)
  shown = size.depth(edge) + @bounds.gap(edge, frame)
  (before, after) = room.gaps_along(edge, frame)
  item.can_tuck(edge) and shown == @handle(size, edge) and before >= 0 and after >= 0
}

// The allowed spots, in the form that the search takes.
pub fn Screen.zones(self, item: Item) -> List<Zone> {
  spec size = @size_of(item)

  claim every zone in result { zone.rect.has_room_for(size) }

  claim every frame: Rect {
    if frame.has_size(size) {
      @is_allowed(item, frame) == any zone in result { zone.rect.contains(frame) }
    }
  }

  Edge.all.filter_map(edge => @zone(item, edge))
}

fn Screen.zone(self, item: Item, edge: Edge) -> Zone? {
  claim if result is some(zone) { zone.rect.has_room_for(@size_of(item)) }

  claim every frame: Rect {
    if frame.has_size(@size_of(item)) {
      @is_allowed_on(item, edge, frame) == (result is some(zone) and zone.rect.contains(frame))
    }
  }

  size = @size_of(item)
  if item.home is :tucked(_, _) {
    if not item.can_tuck(edge) { return none }
    return Zone { rect: @tucked(@room().strip(edge, size.depth(edge)), size, edge), edge }
  }

  if not item.can_park(edge) { return none }
  Zone { rect: @room().strip(edge, size.depth(edge) + item.reach), edge }
}

// A small item gets a thinner handle than the settings ask for, so that most of it is still hidden.
pub fn Screen.handle(self, size: Dimensions, edge: Edge) -> Length {
  ((size.depth(edge) - 1) / 2).clamp(1, @settings.handle)
}

// Pushes a rectangle that's as deep as an item of this size over an edge, as far as its handle.
fn Screen.tucked(self, rect: Rect, size: Dimensions, edge: Edge) -> Rect {
  proved require @room().has_room_for(size)

  handle = @handle(size, edge)
  match edge {
    :left => Rect { ..rect, x: @bounds.x + handle - size.width }
    :right => Rect { ..rect, x: @bounds.right() - handle }
    :top => Rect { ..rect, y: @bounds.y + handle - size.height }
    :bottom => Rect { ..rect, y: @bounds.bottom() - handle }
  }
}

// However an item of this size is dragged, it stays inside this, and so leaves a handle showing.
pub fn Screen.limits(self, size: Dimensions) -> Rect {
  proved require @room().has_room_for(size)

  across = size.width - @handle(size, :left)
  down = size.height - @handle(size, :top)
  @bounds.grown(across, down)
}

pub fn Screen.parked_frame(self, size: Dimensions, edge: Edge, along: Fraction) -> Rect {
  proved require @room().has_room_for(size)

  room = @room()
  spare_width = room.width - size.width
  spare_height = room.height - size.height
  (across, down) = match edge {
    :left => (0, share(spare_height, along))
    :right => (spare_width, share(spare_height, along))
    :top => (share(spare_width, along), 0)
    :bottom => (share(spare_width, along), spare_height)
  }

  Rect(room.x + across, room.y + down, size.width, size.height)
}

// How far along an edge a frame is.
pub fn Screen.fraction_along(self, edge: Edge, frame: Rect) -> Fraction {
  proved require @room().contains(frame)

  (before, after) = @room().gaps_along(edge, frame)
  if before == after { Fraction(1, 2) } else { Fraction(before, before + after) }
}

// A lower zoom never makes an item larger.
pub proof fn shrinks_with_zoom(screen: Screen, item: Item, low: F64, high: F64) {
  require 0.0 < low <= high

  spec small = screen.size_of(Item { ..item, zoom: low })
  spec large = screen.size_of(Item { ..item, zoom: high })
  claim small.width <= large.width and small.height <= large.height

  lower = screen.fitted_zoom(item, low)
  higher = screen.fitted_zoom(item, high)
  scales_in_order(item.size.width, lower, higher, screen.room().width)
  scales_in_order(item.size.height, lower, higher, screen.room().height)
}

proof fn scales_in_order(length: Length, low: F64, high: F64, limit: Length) {
  require 0.0 <= low <= high <= max_fitted_zoom

  claim scaled(length, low, limit) <= scaled(length, high, limit)

  // The prover needs some limit, and any length at `max_fitted_zoom` is well under this one.
  prove 0.0 <= (F64(length) * low).round() <= (F64(length) * high).round() <= 1e21
}

fn share(distance: Distance, fraction: Fraction) -> Int {
  claim 0 <= result <= distance

  distance * fraction.part / fraction.whole
}
