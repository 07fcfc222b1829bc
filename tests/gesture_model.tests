// The part of the plain model that follows a gesture, and picks the home that it leads to.
import floating { Corner, Dimensions, Edge, Fraction, Home, Item, Placement, Rect, Vector }
import ./model { Model, depth, usage }

// A gesture that's under way.
pub data Grip {
  // Where the item's center would be with no translation.
  start: (Int, Int),
  pickup: Pickup,
  // Whether the item had hidden itself, and its handle hasn't been tapped since.
  is_hidden: Bool,
  // Each translation so far.
  path: List<Vector> = [],
  scale: F64 = 1.0,
  // Whether the scale has ever been other than 1.
  has_pinched: Bool = false,
  last_change: Change? = none,
  // The steps of the resize that's under way. It ends when the fingers move.
  resize: List<Stage> = [],
}

// How an item was shown when it was picked up.
pub data Pickup {
  // The edges that hid some of it.
  behind: List<Edge>,
  // The zoom that it had shrunk to.
  small_zoom: F64?,
  was_in_view: Bool,
  had_clear_home: Bool,
}

// How a change to the screen or to the item's size left a gesture.
pub data Change {
  // The translation at the time.
  moved: Vector,
  // The edges that the item hadn't been pushed over.
  unpushed: List<Edge>,
  exact: Exact,
  // The center that the item was shown at.
  center: (Int, Int),
}

// An item's center before it's rounded, from the screen's top left corner. `odd` has the half pixel
// that an odd size first put between that and the point that's kept in proportion.
pub data Exact { center: [F64; 2], odd: [F64; 2] }

// How things were just before a change.
pub data Stage {
  screen: Dimensions,
  size: Dimensions,
  exact: Exact,
  // The width and the height that the item was held at.
  lengths: List<F64>,
  // How far inside each edge the center was, if the item was over that edge.
  gaps: List<F64?>,
  unpushed: List<Edge>,
}

pub fn grip_on(model: Model, shown: Placement) -> Grip {
  pickup = Pickup {
    behind: Edge.all.filter(edge => model.gap(shown.frame, edge) < 0),
    small_zoom: if shown.form is :shrunk(zoom) { zoom } else { none },
    was_in_view: not shown.is_tucked,
    had_clear_home: shown.status == :at_home and shown.covers == [],
  }

  Grip { start: middle(shown.frame), pickup, is_hidden: shown.form is :hidden }
}

fn middle(frame: Rect) -> (Int, Int) { (frame.x + frame.width / 2, frame.y + frame.height / 2) }

fn Grip.moved(self) -> Vector { @path.last() else Vector(0, 0) }

pub fn Grip.dragged_to(self, translation: Vector) -> Grip {
  resize: List<Stage> = if translation == @moved() { @resize } else { [] }
  Grip { ..self, path: @path + [translation], resize }
}

pub fn Grip.pinched_to(self, scale: F64) -> Grip {
  resize: List<Stage> = if scale == @scale { @resize } else { [] }
  Grip { ..self, scale, has_pinched: @has_pinched or scale != 1.0, resize }
}

fn toward(edge: Edge, moved: Vector) -> Int {
  [-moved.x, Int(moved.x), -moved.y, Int(moved.y)][Int(edge)]
}

// Whether the item would be over an edge with no pinch, and the finger is what put it there.
fn is_pushed_over(model: Model, item: Item, grip: Grip, edge: Edge) -> Bool {
  if model.gap(held_frame(model, item, Grip { ..grip, scale: 1.0 }), edge) >= 0 { return false }
  change = grip.last_change else return true
  not change.unpushed.has(edge) or toward(edge, grip.moved()) > toward(edge, change.moved)
}

fn picked_up(item: Item, grip: Grip) -> Item {
  Item { ..item, zoom: grip.pickup.small_zoom else item.zoom }
}

fn pinched_zoom(model: Model, item: Item, grip: Grip) -> F64 {
  shown = min(picked_up(item, grip).zoom, model.largest_zoom(item))
  min(shown * grip.scale, model.largest_zoom(item)).clamp(item.min_zoom, item.max_zoom)
}

fn unrounded_size(model: Model, item: Item, grip: Grip) -> List<F64> {
  zoom = min(pinched_zoom(model, item, grip), model.largest_zoom(item))
  sides(item.size).map(side => max(side * zoom, 1.0))
}

fn sides(size: Dimensions) -> [F64; 2] { [F64(size.width), F64(size.height)] }

fn pinched(model: Model, held: Item, grip: Grip) -> Item {
  item = picked_up(held, grip)
  zoomed = Item { ..item, zoom: pinched_zoom(model, held, grip) }
  if model.size(zoomed) == model.size(item) { item } else { zoomed }
}

pub fn is_resting(model: Model, grip: Grip) -> Bool {
  not grip.has_pinched
    and grip.path.all(point => max(point.x.abs(), point.y.abs()) <= model.settings.slop)
}

// An item doesn't follow a resting finger.
pub fn shown_frame(model: Model, item: Item, grip: Grip) -> Rect {
  if not is_resting(model, grip) { return held_frame(model, item, grip) }
  held_frame(model, item, Grip { ..grip, path: [grip.last_change?.moved else Vector(0, 0)] })
}

fn held_frame(model: Model, item: Item, grip: Grip) -> Rect {
  Dimensions { width, height } = model.size(pinched(model, item, grip))
  bounds = model.bounds
  left = grip.start.0 + grip.moved().x - width / 2 - bounds.x
  top = grip.start.1 + grip.moved().y - height / 2 - bounds.y
  Rect(
    bounds.x + left.clamp(model.handle(width) - width, bounds.width - model.handle(width)),
    bounds.y + top.clamp(model.handle(height) - height, bounds.height - model.handle(height)),
    width,
    height,
  )
}

// The same grip, at the same place in proportion, once the screen or the item's size has changed.
// It's moved in from an edge where a larger share of the item would be hidden than before.
pub fn carried_over(before: Model, after: Model, id: Str, grip: Grip) -> Grip {
  item = after.items[id]
  if before.bounds == after.bounds and before.items[id] == item { return grip }

  screen = Dimensions(after.bounds.width, after.bounds.height)
  last = stage_of(before, before.items[id], grip)
  stages = grip.resize + [last]
  screens = stages.map(stage => stage.screen) + [screen]
  sizes = stages.map(stage => stage.size) + [item.size]
  is_one_resize = (goes_one_way(screens) and sizes.all(size => size == item.size))
    or (goes_one_way(sizes) and screens.all(each => each == screen))
  resize: List<Stage> = if is_one_resize { stages } else { [last] }

  first = resize[0]
  lengths = unrounded_size(after, item, grip)
  var exact = first.exact
  for axis in 0..2 {
    (from, to) = (sides(first.screen)[axis], sides(screen)[axis])
    wanted = in_proportion(exact.center[axis] - exact.odd[axis], from, to) + exact.odd[axis]
    least = [2 * axis, 2 * axis + 1].map(side => {
      half = lengths[axis] / 2.0
      first.gaps[side].map(gap => min(gap * lengths[axis] / first.lengths[axis], half)) else half
    })

    exact.center[axis] = wanted.clamp(least[0], to - least[1])
  }

  Dimensions { width, height } = after.size(pinched(after, item, grip))
  center = (
    after.bounds.x + rounded(exact.center[0], width),
    after.bounds.y + rounded(exact.center[1], height),
  )
  Grip {
    ..grip,
    start: (center.0 - grip.moved().x, center.1 - grip.moved().y),
    last_change: Change { moved: grip.moved(), unpushed: first.unpushed, exact, center },
    resize,
  }
}

fn stage_of(model: Model, item: Item, grip: Grip) -> Stage {
  frame = held_frame(model, item, grip)
  screen = Dimensions(model.bounds.width, model.bounds.height)
  (x, y) = middle(frame)
  odd = [F64(frame.width % 2) / 2.0, F64(frame.height % 2) / 2.0]
  var lengths: List<F64> = [F64(frame.width), F64(frame.height)]
  var exact = Exact {
    center: [F64(x - model.bounds.x) + odd[0], F64(y - model.bounds.y) + odd[1]],
    odd,
  }

  if grip.last_change is some(Change { exact: earlier, center: (was_x, was_y), .. }) {
    lengths = unrounded_size(model, item, grip)
    center = [earlier.center[0] + F64(x - was_x), earlier.center[1] + F64(y - was_y)]
    exact = Exact { ..earlier, center }
  }

  gaps = Edge.all.map(edge => {
    axis = Int(edge) / 2
    gap = if edge is :left | :top {
      exact.center[axis]
    } else {
      sides(screen)[axis] - exact.center[axis]
    }

    if model.gap(frame, edge) < 0 { some(gap) } else { none }
  })

  unpushed = Edge.all.filter(edge => not is_pushed_over(model, item, grip, edge))
  Stage { screen, size: item.size, exact, lengths, gaps, unpushed }
}

fn goes_one_way(sizes: [Dimensions]) -> Bool {
  (widths, heights) = (sizes.map(size => size.width), sizes.map(size => size.height))
  (widths.is_sorted() and heights.is_sorted())
    or (widths.reversed().is_sorted() and heights.reversed().is_sorted())
}

fn in_proportion(offset: F64, from: F64, to: F64) -> F64 {
  if offset < 0.0 {
    offset
  } else if offset > from {
    to + offset - from
  } else {
    offset * to / from
  }
}

// The center of the nearest frame that starts on a whole pixel.
fn rounded(center: F64, length: Int) -> Int {
  (center - F64(length) / 2.0).round().to_int_clamped() + length / 2
}

pub fn released(model: Model, held: Item, grip: Grip, velocity: Vector) -> Item {
  shown = pinched(model, held, grip)
  item = Item { ..shown, home: new_home(model, held, grip, velocity) else held.home }
  is_resized = model.size(item) != model.size(picked_up(held, grip))
  is_lowered_by_spreading = grip.scale > 1.0 and item.zoom < held.zoom
  is_shown_small = grip.pickup.small_zoom is not none or held.zoom > model.largest_zoom(held)
  (before, after) = (model.size(picked_up(held, grip)), model.size(item))
  taken_off = max(before.width, before.height) - max(after.width, after.height)
  is_slight = is_shown_small and grip.scale < 1.0 and taken_off <= model.settings.slop
  has_new_zoom = is_resized and not is_lowered_by_spreading and not is_slight
  if has_new_zoom { item } else { Item { ..item, zoom: held.zoom } }
}

// Whether letting go is a drop or a throw that gives the item a parked home.
pub fn is_parked(model: Model, held: Item, grip: Grip, velocity: Vector) -> Bool {
  new_home(model, held, grip, velocity) is some(:corner(_) | :edge(_, _))
}

// Whether letting go raises the zoom of an item that was picked up in view.
pub fn is_spread(model: Model, held: Item, grip: Grip, velocity: Vector) -> Bool {
  grip.pickup.was_in_view and released(model, held, grip, velocity).zoom > held.zoom
}

// This is none for a tap, or for a drag that's put back.
fn new_home(model: Model, held: Item, grip: Grip, velocity: Vector) -> Home? {
  item = pinched(model, held, grip)
  slop = model.settings.slop
  if grip.path.all(point => point.x.abs() <= slop and point.y.abs() <= slop) { return none }

  translation = grip.moved()
  across = velocity.x * model.settings.glide_ms / 1000
  down = velocity.y * model.settings.glide_ms / 1000
  offsets = [translation.x, translation.y, translation.x + across, translation.y + down]
  if offsets.all(offset => offset.abs() <= slop) { return none }

  frame = held_frame(model, held, grip)
  landing = landed(model, frame, across, down)
  outward = [-across, across, -down, down]
  pushed = Edge.all.filter(edge => {
    needs_pull = (held.home is :tucked(_, _) or grip.is_hidden) and grip.pickup.behind.has(edge)
    glide = outward[Int(edge)]
    lengthwise = (if edge is :left | :right { down } else { across }).abs()
    is_drift = if glide > 0 {
      glide < lengthwise
    } else {
      needs_pull and 2 * glide.abs() < lengthwise
    }

    hidden = (if is_drift { 0 } else { glide }) - model.gap(frame, edge)
    showing = depth(frame, edge) - hidden
    is_slide = (is_drift or glide >= 0)
      and model.size(item) == model.size(picked_up(held, grip))
      and grip.path.all(
        point => (if edge is :left | :right { point.x } else { point.y }).abs() <= slop
      )
    stays = needs_pull and (is_slide or showing <= model.handle(depth(frame, edge)) + slop)
    usage(item, edge) is :park_or_tuck
      and model.gap(frame, edge) < 0
      and is_pushed_over(model, held, grip, edge)
      and (hidden >= showing or stays)
  })

  furthest = pushed.min_by(edge => model.gap(frame, edge) - outward[Int(edge)])
  if furthest is some(edge) { return :tucked(edge, along(model, landing, edge)) }
  nearest_home(model, item, landing)
}

pub fn untucked(model: Model, item: Item) -> Item {
  if item.home is not :tucked(_, _) { return item }
  Item { ..item, home: nearest_home(model, item, landed(model, model.home(item), 0, 0)) }
}

// Where a frame stops after a glide, if it has to end up inside the margin.
fn landed(model: Model, frame: Rect, across: Int, down: Int) -> Rect {
  spare = Edge.all.map(edge => model.gap(frame, edge) - model.margin())
  Rect {
    ..frame,
    x: frame.x + across.clamp(-spare[0], spare[1]),
    y: frame.y + down.clamp(-spare[2], spare[3]),
  }
}

fn along(model: Model, frame: Rect, edge: Edge) -> Fraction {
  ends: [Edge; 2] = if edge is :left | :right { [:top, :bottom] } else { [:left, :right] }
  before = model.gap(frame, ends[0]) - model.margin()
  after = model.gap(frame, ends[1]) - model.margin()
  if before == after { Fraction(1, 2) } else { Fraction(before, before + after) }
}

fn edges_of(home: Home) -> List<Edge> {
  match home {
    :corner(:top_left) => [:top, :left]
    :corner(:top_right) => [:top, :right]
    :corner(:bottom_left) => [:bottom, :left]
    :corner(:bottom_right) => [:bottom, :right]
    :edge(edge, _) | :tucked(edge, _) => [edge]
  }
}

fn distance(model: Model, item: Item, home: Home, frame: Rect) -> Int {
  there = model.home(Item { ..item, home })
  (there.x - frame.x).abs() + (there.y - frame.y).abs()
}

// Of those that are nearest to a frame, this is the one that keeps most of the item's edges.
fn nearest(model: Model, item: Item, homes: [Home], frame: Rect) -> Home {
  allowed = homes.filter(home => edges_of(home).any(edge => usage(item, edge) is not :closed))
  allowed.min_by(home => {
    new_edges = edges_of(home).count(edge => not edges_of(item.home).has(edge))
    (distance(model, item, home, frame), new_edges)
  }) else panic("an item has an open edge")
}

fn nearest_home(model: Model, item: Item, frame: Rect) -> Home {
  corners = Corner.all.map(corner => Home.corner(corner))
  if item.snap is :corners { return nearest(model, item, corners, frame) }

  home =
    nearest(model, item, Edge.all.map(edge => Home.edge(edge, along(model, frame, edge))), frame)
  parked = model.home(Item { ..item, home })
  corner = nearest(model, item, corners, parked)
  if distance(model, item, corner, parked) <= model.settings.corner_pull { corner } else { home }
}
