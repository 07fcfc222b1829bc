// The part of the plain model that follows a gesture, and picks the home that it leads to.
import floating { Corner, Dimensions, Edge, Fraction, Home, Item, Placement, Rect, Vector }
import ./model { Model, depth, usage }

// A gesture that's under way. With no translation, the item's center would be at `start`.
// `path` has each translation so far, and `behind` the edges that hid it when it was picked up.
// `lines` has, for each edge that it hadn't been pushed over when the screen or its size last
// changed, how far the finger had then come toward that edge. `small_zoom` is the zoom that it had
// shrunk to when it was picked up, and `is_hidden` is whether it had hidden and hasn't been tapped.
// `has_pinched` is whether the scale has ever been other than 1, and `still` is the translation
// when the screen or the item's size last changed.
pub data Grip {
  start: (Int, Int),
  behind: List<Edge>,
  small_zoom: F64?,
  is_hidden: Bool,
  was_in_view: Bool,
  had_clear_home: Bool,
  path: List<Vector> = [],
  scale: F64 = 1.0,
  has_pinched: Bool = false,
  still: Vector = Vector(0, 0),
  lines: List<(Edge, Int)> = [],
}

pub fn grip_on(model: Model, shown: Placement) -> Grip {
  Grip {
    start: middle(shown.frame),
    behind: Edge.all.filter(edge => model.gap(shown.frame, edge) < 0),
    small_zoom: if shown.form is :shrunk(zoom) { zoom } else { none },
    is_hidden: shown.form is :hidden,
    was_in_view: not shown.is_tucked,
    had_clear_home: shown.status == :at_home and shown.covers == [],
  }
}

fn middle(frame: Rect) -> (Int, Int) { (frame.x + frame.width / 2, frame.y + frame.height / 2) }

fn Grip.moved(self) -> Vector { @path.last() else Vector(0, 0) }

fn Grip.moved_toward(self, edge: Edge) -> Int {
  [-@moved().x, Int(@moved().x), -@moved().y, Int(@moved().y)][Int(edge)]
}

// Whether the item would be over an edge with no pinch, and the finger is what put it there.
fn is_pushed_over(model: Model, item: Item, grip: Grip, edge: Edge) -> Bool {
  model.gap(held_frame(model, item, Grip { ..grip, scale: 1.0 }), edge) < 0
    and grip.lines.all(((at, line)) => at != edge or grip.moved_toward(edge) > line)
}

fn picked_up(item: Item, grip: Grip) -> Item {
  Item { ..item, zoom: grip.small_zoom else item.zoom }
}

fn pinched(model: Model, held: Item, grip: Grip) -> Item {
  item = picked_up(held, grip)
  shown = min(item.zoom, model.largest_zoom(item))
  zoom = min(shown * grip.scale, model.largest_zoom(item))
  zoomed = Item { ..item, zoom: zoom.clamp(item.min_zoom, item.max_zoom) }
  if model.size(zoomed) == model.size(item) { item } else { zoomed }
}

pub fn is_resting(model: Model, grip: Grip) -> Bool {
  not grip.has_pinched
    and grip.path.all(point => max(point.x.abs(), point.y.abs()) <= model.settings.slop)
}

// An item doesn't follow a resting finger.
pub fn shown_frame(model: Model, item: Item, grip: Grip) -> Rect {
  held_frame(
    model,
    item,
    if is_resting(model, grip) { Grip { ..grip, path: [grip.still] } } else { grip },
  )
}

fn held_frame(model: Model, item: Item, grip: Grip) -> Rect {
  Dimensions { width, height } = model.size(pinched(model, item, grip))
  bounds = model.bounds
  left = grip.start.0 + grip.moved().x - width / 2 - bounds.x
  top = grip.start.1 + grip.moved().y - height / 2 - bounds.y
  Rect(
    bounds.x + left.clamp(model.handle(width) - width, bounds.width - model.handle(width)),
    bounds.y + top.clamp(model.handle(height) - height, bounds.height - model.handle(height)),
    width,
    height,
  )
}

// The same grip, at the same place in proportion, once the screen or the item's size has changed.
// It's moved in from an edge where a larger share of the item would be hidden than before.
pub fn carried_over(before: Model, after: Model, id: Str, grip: Grip) -> Grip {
  (from, to) = (before.bounds, after.bounds)
  if from == to and before.items[id] == after.items[id] { return grip }
  was = held_frame(before, before.items[id], grip)
  Dimensions { width, height } = after.size(pinched(after, after.items[id], grip))
  (from_x, from_y) = middle(was)
  x = to.x + in_proportion(from_x - from.x, from.width, to.width)
  y = to.y + in_proportion(from_y - from.y, from.height, to.height)
  now = Rect(x - width / 2, y - height / 2, width, height)
  excess = Edge.all.map(edge => {
    allowed = (max(-before.gap(was, edge), 0) * depth(now, edge)).ceil_div(depth(was, edge))
    max(-after.gap(now, edge) - allowed, 0)
  })

  unpushed = Edge.all.filter(edge => not is_pushed_over(before, before.items[id], grip, edge))
  Grip {
    ..grip,
    still: grip.moved(),
    lines: unpushed.map(edge => (edge, grip.moved_toward(edge))),
    start: (x + excess[0] - excess[1] - grip.moved().x, y + excess[2] - excess[3] - grip.moved().y),
  }
}

fn in_proportion(offset: Int, from: Int, to: Int) -> Int {
  if offset < 0 { offset } else if offset > from { to + offset - from } else { offset * to / from }
}

pub fn released(model: Model, held: Item, grip: Grip, velocity: Vector) -> Item {
  shown = pinched(model, held, grip)
  item = Item { ..shown, home: new_home(model, held, grip, velocity) else held.home }
  is_resized = model.size(item) != model.size(picked_up(held, grip))
  is_lowered_by_spreading = grip.scale > 1.0 and item.zoom < held.zoom
  is_shown_small = grip.small_zoom is not none or held.zoom > model.largest_zoom(held)
  (before, after) = (model.size(picked_up(held, grip)), model.size(item))
  taken_off = max(before.width, before.height) - max(after.width, after.height)
  is_slight = is_shown_small and grip.scale < 1.0 and taken_off <= model.settings.slop
  has_new_zoom = is_resized and not is_lowered_by_spreading and not is_slight
  if has_new_zoom { item } else { Item { ..item, zoom: held.zoom } }
}

// Whether letting go is a drop or a throw that gives the item a parked home.
pub fn is_parked(model: Model, held: Item, grip: Grip, velocity: Vector) -> Bool {
  new_home(model, held, grip, velocity) is some(:corner(_) | :edge(_, _))
}

// Whether letting go raises the zoom of an item that was picked up in view.
pub fn is_spread(model: Model, held: Item, grip: Grip, velocity: Vector) -> Bool {
  grip.was_in_view and released(model, held, grip, velocity).zoom > held.zoom
}

// This is none for a tap, or for a drag that's put back.
fn new_home(model: Model, held: Item, grip: Grip, velocity: Vector) -> Home? {
  item = pinched(model, held, grip)
  slop = model.settings.slop
  if grip.path.all(point => point.x.abs() <= slop and point.y.abs() <= slop) { return none }

  translation = grip.moved()
  across = velocity.x * model.settings.glide_ms / 1000
  down = velocity.y * model.settings.glide_ms / 1000
  offsets = [translation.x, translation.y, translation.x + across, translation.y + down]
  if offsets.all(offset => offset.abs() <= slop) { return none }

  frame = held_frame(model, held, grip)
  landing = landed(model, frame, across, down)
  outward = [-across, across, -down, down]
  pushed = Edge.all.filter(edge => {
    needs_pull = (held.home is :tucked(_, _) or grip.is_hidden) and grip.behind.has(edge)
    glide = outward[Int(edge)]
    lengthwise = (if edge is :left | :right { down } else { across }).abs()
    is_drift = if glide > 0 {
      glide < lengthwise
    } else {
      needs_pull and 2 * glide.abs() < lengthwise
    }

    hidden = (if is_drift { 0 } else { glide }) - model.gap(frame, edge)
    showing = depth(frame, edge) - hidden
    is_slide = (is_drift or glide >= 0)
      and model.size(item) == model.size(picked_up(held, grip))
      and grip.path.all(
        point => (if edge is :left | :right { point.x } else { point.y }).abs() <= slop
      )
    stays = needs_pull and (is_slide or showing <= model.handle(depth(frame, edge)) + slop)
    usage(item, edge) is :park_or_tuck
      and model.gap(frame, edge) < 0
      and is_pushed_over(model, held, grip, edge)
      and (hidden >= showing or stays)
  })

  furthest = pushed.min_by(edge => model.gap(frame, edge) - outward[Int(edge)])
  if furthest is some(edge) { return :tucked(edge, along(model, landing, edge)) }
  nearest_home(model, item, landing)
}

pub fn untucked(model: Model, item: Item) -> Item {
  if item.home is not :tucked(_, _) { return item }
  Item { ..item, home: nearest_home(model, item, landed(model, model.home(item), 0, 0)) }
}

// Where a frame stops after a glide, if it has to end up inside the margin.
fn landed(model: Model, frame: Rect, across: Int, down: Int) -> Rect {
  spare = Edge.all.map(edge => model.gap(frame, edge) - model.margin())
  Rect {
    ..frame,
    x: frame.x + across.clamp(-spare[0], spare[1]),
    y: frame.y + down.clamp(-spare[2], spare[3]),
  }
}

fn along(model: Model, frame: Rect, edge: Edge) -> Fraction {
  ends: [Edge; 2] = if edge is :left | :right { [:top, :bottom] } else { [:left, :right] }
  before = model.gap(frame, ends[0]) - model.margin()
  after = model.gap(frame, ends[1]) - model.margin()
  if before == after { Fraction(1, 2) } else { Fraction(before, before + after) }
}

fn edges_of(home: Home) -> List<Edge> {
  match home {
    :corner(:top_left) => [:top, :left]
    :corner(:top_right) => [:top, :right]
    :corner(:bottom_left) => [:bottom, :left]
    :corner(:bottom_right) => [:bottom, :right]
    :edge(edge, _) | :tucked(edge, _) => [edge]
  }
}

fn distance(model: Model, item: Item, home: Home, frame: Rect) -> Int {
  there = model.home(Item { ..item, home })
  (there.x - frame.x).abs() + (there.y - frame.y).abs()
}

// Of those that are nearest to a frame, this is the one that keeps most of the item's edges.
fn nearest(model: Model, item: Item, homes: [Home], frame: Rect) -> Home {
  allowed = homes.filter(home => edges_of(home).any(edge => usage(item, edge) is not :closed))
  allowed.min_by(home => {
    new_edges = edges_of(home).count(edge => not edges_of(item.home).has(edge))
    (distance(model, item, home, frame), new_edges)
  }) else panic("an item has an open edge")
}

fn nearest_home(model: Model, item: Item, frame: Rect) -> Home {
  corners = Corner.all.map(corner => Home.corner(corner))
  if item.snap is :corners { return nearest(model, item, corners, frame) }

  home =
    nearest(model, item, Edge.all.map(edge => Home.edge(edge, along(model, frame, edge))), frame)
  parked = model.home(Item { ..item, home })
  corner = nearest(model, item, corners, parked)
  if distance(model, item, corner, parked) <= model.settings.corner_pull { corner } else { home }
}
