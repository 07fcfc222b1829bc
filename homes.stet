// Picks an item's home when the person lets go of it, or taps its handle.
import ./geometry { Corner, Dimensions, Edge, Rect, Travel, Vector }
import ./gesture { Hold }
import ./item { Home, Item }
import ./rules
import ./screen { Screen }

// Returns the item as it is once it has been let go.
pub fn released(hold: Hold, screen: Screen, item: Item, velocity: Vector) -> Item {
  proved require item.is_valid()

  claim result.is_valid()
  claim if result.home is :tucked(edge, _) {
    (rules.is_over(screen, edge, hold.frame(screen, item))
        and hold.is_pushed_over(screen, item, edge))
      or (result.home == item.home
        and (not hold.is_dragged or rules.is_within_slop(screen, hold.translation)))
  }

  claim every edge: Edge {
    if hold.is_sliding(screen, item, edge)
        and hold.counts_as_tucked(item)
        and item.can_tuck(edge)
        and rules.is_over(screen, edge, hold.frame(screen, item))
        and velocity == Vector(0, 0) {
      result.home is :tucked(_, _)
        or (hold.form is :hidden
          and not picks_a_home(hold, screen, velocity)
          and result.home == item.home)
    }
  }

  claim if hold.is_dragged and not rules.is_within_slop(screen, hold.translation) {
    tucks_as_it_should(hold, screen, item, velocity, result.home)
  }

  zoom = hold.final_zoom(screen, item)
  if not picks_a_home(hold, screen, velocity) { return Item { ..item, zoom } }

  glide = Glide(screen, velocity)
  tucking = tucking_edges(hold, screen, item, glide)
  home = thrown_home(screen, hold.pinched(screen, item), hold.frame(screen, item), glide, tucking)
  Item { ..item, home, zoom }
}

// A tap, a pinch or a drag that's taken back mustn't make a home of a temporary spot. Fingers are
// still moving when they lift from a tap or a pinch, and that isn't a throw.
pub fn picks_a_home(hold: Hold, screen: Screen, velocity: Vector) -> Bool {
  glide = Glide(screen, velocity)
  is_put_back = screen.is_within_slop(hold.translation.x, hold.translation.y)
    and screen.is_within_slop(hold.translation.x + glide.x, hold.translation.y + glide.y)
  hold.is_dragged and not is_put_back
}

// Returns the home that a tucked item comes out to.
pub fn untucked_home(screen: Screen, item: Item) -> Home {
  proved require item.is_valid()

  frame = screen.home_frame(item)
  parked_home(screen, item, screen.room().nearest_inside(frame.x, frame.y, screen.size_of(item)))
}

// How far a throw would carry an item if the screen had no edges.
data Glide { x: Travel, y: Travel }

fn Glide.new(screen: Screen, velocity: Vector) -> Glide {
  Glide {
    x: velocity.x * screen.settings.glide_ms / 1000,
    y: velocity.y * screen.settings.glide_ms / 1000,
  }
}

fn Glide.toward(self, edge: Edge) -> Int { edge.outward(@x, @y) }

// `tucking` lists the edges that would tuck the item. It goes to the one that it's furthest over.
fn thrown_home(screen: Screen, item: Item, frame: Rect, glide: Glide, tucking: [Edge]) -> Home {
  proved require item.allows(item.home), tucking.all(edge => item.can_tuck(edge))

  claim item.allows(result)
  claim if result is :tucked(edge, _) { tucking.has(edge) } else { tucking.is_empty() }

  landing = screen.room().nearest_inside(frame.x + glide.x, frame.y + glide.y, screen.size_of(item))
  if tucking.min_by(edge => screen.bounds.gap(edge, frame) - glide.toward(edge)) is some(edge) {
    return :tucked(edge, screen.fraction_along(edge, landing))
  }

  parked_home(screen, item, landing)
}

// This is a loop because the prover can't follow `filter` through a test as long as `would_tuck`.
fn tucking_edges(hold: Hold, screen: Screen, item: Item, glide: Glide) -> List<Edge> {
  proved require item.is_valid()

  claim every edge: Edge {
    result.has(edge) == would_tuck(hold, screen, item, edge, glide)
  }

  var edges = List<Edge>()
  for at, edge in Edge.all {
    invariant every each: Edge {
      edges.has(each) == (Int(each) < at and would_tuck(hold, screen, item, each, glide))
    }

    if would_tuck(hold, screen, item, edge, glide) { edges.push(edge) }
  }

  edges
}

// An item has to be over the edge already when it's let go, so that a hard throw across the screen
// doesn't hide it. Nor does a throw that runs mostly along the edge, and drifts outward.
fn would_tuck(hold: Hold, screen: Screen, item: Item, edge: Edge, glide: Glide) -> Bool {
  proved require item.is_valid()

  claim if result {
    item.can_tuck(edge)
      and rules.is_over(screen, edge, hold.frame(screen, item))
      and hold.is_pushed_over(screen, item, edge)
  }

  claim if hold.is_sliding(screen, item, edge)
      and hold.counts_as_tucked(item)
      and item.can_tuck(edge)
      and rules.is_over(screen, edge, hold.frame(screen, item))
      and glide.x == 0
      and glide.y == 0 {
    result
  }

  frame = hold.frame(screen, item)
  overhang = -screen.bounds.gap(edge, frame)
  if not item.can_tuck(edge) or overhang <= 0 or not hold.is_pushed_over(screen, item, edge) {
    return false
  }

  size = Dimensions(frame.width, frame.height)
  was_tucked_here = hold.is_tucked(item) and hold.behind == edge
  sideways = (if edge.is_vertical { glide.y } else { glide.x }).abs()
  outward = glide.toward(edge)
  is_drift = 0 < outward < sideways or (was_tucked_here and 0 < -2 * outward < sideways)
  push = if is_drift { 0 } else { outward }
  hidden = overhang + push
  if 2 * hidden >= size.depth(edge) { return true }

  // No finger runs straight, so it takes a real pull to bring a tucked item out. A rotation or a
  // new shape can show more of an item that has only been slid, and that isn't a pull.
  is_near = size.depth(edge) - hidden <= screen.handle(size, edge) + screen.settings.slop
  is_only_slid = not hold.has_strayed and push >= 0 and size == hold.unpinched_size(screen, item)
  was_tucked_here and (is_near or is_only_slid)
}

// Picks the nearest allowed home. A tie goes to the edges that the item already has its home on, so
// that one which fills the screen's width keeps its side.
fn parked_home(screen: Screen, item: Item, landing: Rect) -> Home {
  proved require item.allows(item.home), screen.room().contains(landing)

  claim item.allows(result) and result is not :tucked(_, _)

  if item.snap is :corners { return :corner(nearest_corner(screen, item, landing)) }

  edges = Edge.all.filter(each => item.can_park(each))
  edge = edges.min_by(each => (screen.room().gap(each, landing), not item.home.is_on(each)))
    else panic("an item can park on the edge that its home is on")
  along = screen.fraction_along(edge, landing)
  parked = screen.parked_frame(screen.size_of(item), edge, along)
  corner = nearest_corner(screen, item, parked)
  if distance_to(screen, corner, parked) <= screen.settings.corner_pull { return :corner(corner) }
  :edge(edge, along)
}

fn nearest_corner(screen: Screen, item: Item, frame: Rect) -> Corner {
  proved require item.allows(item.home)

  corners = Corner.all.filter(corner => item.allows(:corner(corner)))
  corners.min_by(corner => {
    new_edges = [corner.side, corner.end].count(edge => not item.home.is_on(edge))
    (distance_to(screen, corner, frame), new_edges)
  }) else panic("an item can park at the ends of the edge that its home is on")
}

fn distance_to(screen: Screen, corner: Corner, frame: Rect) -> Int {
  screen.room().gap(corner.side, frame) + screen.room().gap(corner.end, frame)
}

// A throw tucks an item if enough of it is hidden at an edge that it has been pushed over. It
// doesn't otherwise, except at the edge that it has been slid along.
pub spec fn tucks_as_it_should(
  hold: Hold,
  screen: Screen,
  item: Item,
  velocity: Vector,
  home: Home,
) -> Bool {
  frame = hold.frame(screen, item)
  is_tucked = hold.counts_as_tucked(item)
  if home is :tucked(edge, _) {
    rules.is_hidden_enough(screen, edge, frame, velocity, is_tucked and hold.behind == edge)
      or (is_tucked and hold.behind == edge and not hold.has_strayed)
  } else {
    every edge: Edge {
      not (item.can_tuck(edge)
        and rules.is_over(screen, edge, frame)
        and hold.is_pushed_over(screen, item, edge)
        and rules.is_hidden_enough(
          screen,
          edge,
          frame,
          velocity,
          is_tucked and hold.behind == edge,
        ))
    }
  }
}
