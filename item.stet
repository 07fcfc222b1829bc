// What the caller says about a floating item, and the homes that it can have.
import ./geometry { Corner, Dimensions, Distance, Edge, Length, max_coordinate }
import ./spots

// How far along an edge a home is, from its top or left end. A ratio keeps its meaning when the
// screen rotates, and unlike a float it gives back the very pixel that it was made from.
pub data Fraction { part: Distance, whole: Length } where part <= whole

pub fn Fraction.new(part: Distance, whole: Length) -> Fraction {
  require part <= whole

  Fraction { part, whole }
}

// A tucked item is mostly off the screen, with just a handle showing.
pub type Home = corner(Corner) | edge(Edge, Fraction) | tucked(Edge, Fraction)

internal fn Home.is_on(self, edge: Edge) -> Bool {
  match self {
    :corner(corner) => corner.side == edge or corner.end == edge
    :edge(own, _) | :tucked(own, _) => own == edge
  }
}

// Whether an item may have its home on an edge, and whether it may be tucked there.
pub type EdgeUse = closed | park | park_or_tuck

pub data Edges {
  left: EdgeUse = :park_or_tuck,
  right: EdgeUse = :park_or_tuck,
  top: EdgeUse = :park,
  bottom: EdgeUse = :park,
}

// Whether an item parks only in corners, as is usual for a video, or anywhere along its edges.
// Either kind can be tucked anywhere along an edge.
pub type Snap = corners | edges

pub data Item {
  size: Dimensions,
  home: Home = :corner(:bottom_right),
  snap: Snap = :corners,
  edges: Edges = Edges {},
  // How far in from its edges it may stand to keep something clear. With 0, it only slides.
  reach: Distance = max_coordinate,
  // It's shown at `size` times `zoom`, which a pinch changes within these limits.
  zoom: F64 = 1.0,
  min_zoom: F64 = 1.0,
  max_zoom: F64 = 1.0,
  // When no spot is free, it may be shown as small as `min_zoom` for the time being.
  may_shrink: Bool = false,
  // When it would still cover something, it may tuck itself away for the time being.
  may_hide: Bool = false,
}

// What an item has done for the time being to make room. `shrunk` has the zoom that it's shown at.
// A hidden item is tucked at its usual size, though its home isn't.
pub type Form = usual | shrunk(Zoom) | hidden

pub type Zoom = F64 where it.is_finite() and it > 0.0

// The item at the zoom that it's shown at in a form.
internal fn Item.sized_for(self, form: Form) -> Item {
  if form is :shrunk(zoom) { Item { ..self, zoom } } else { self }
}

// The item as if its home were tucked, or none if it can't tuck. Every tucked home gives it the
// same allowed spots.
internal fn Item.as_if_tucked(self) -> Item? {
  edge = try Edge.all.first_where(each => @can_tuck(each))
  Item { ..self, home: :tucked(edge, Fraction(0, 1)) }
}

// The zoom that gives the item's longer side this length, or the nearest that it may shrink to.
internal fn Item.zoom_for(self, length: Size) -> Zoom {
  proved require @is_valid()

  claim @min_zoom <= result <= @zoom

  (F64(length) / F64(@size.longer_side())).clamp(@min_zoom, @zoom)
}

internal fn Item.has_valid_zoom(self) -> Bool {
  0.0 < @min_zoom <= @zoom <= @max_zoom and @zoom.is_finite()
}

internal fn Item.use_of(self, edge: Edge) -> EdgeUse {
  match edge {
    :left => @edges.left
    :right => @edges.right
    :top => @edges.top
    :bottom => @edges.bottom
  }
}

internal fn Item.can_park(self, edge: Edge) -> Bool { @use_of(edge) is not :closed }
internal fn Item.can_tuck(self, edge: Edge) -> Bool { @use_of(edge) is :park_or_tuck }

pub fn Item.allows(self, home: Home) -> Bool {
  claim result == spots.is_allowed_home(self, home)

  match home {
    :corner(corner) => @can_park(corner.side) or @can_park(corner.end)
    :edge(edge, _) => @can_park(edge) and @snap is :edges
    :tucked(edge, _) => @can_tuck(edge)
  }
}

// What `Layout.add` accepts. Every later call keeps an item that way, so it can be added again.
internal spec fn Item.is_valid(self) -> Bool {
  spots.is_allowed_home(self, @home) and 0.0 < @min_zoom <= @zoom <= @max_zoom and @zoom.is_finite()
}
