// Follows an item while a person holds it.
part proofs/resize_steps, resize

import ./arrange { Rest }
import ./geometry { Dimensions, Edge, Length, Rect, Vector, max_coordinate }
import ./item { Form, Item }
import ./rules
import ./screen { ExactSize, Screen, max_frame_coordinate }
import ./spots

type Scale = F64 where it.is_finite() and it >= 0.0

// A gesture that's under way. The item's center was at `center` when the drag had reached `since`.
pub type Hold {
  center: Vector,
  since: Vector,
  pub translation: Vector,
  // Whether the finger has ever been outside the slop. Until then, the touch is a tap.
  pub is_dragged: Bool = false,
  pub readonly scale: Scale = 1.0,
  // This is none once the finger has left the slop, or a pinch has had a scale other than 1.
  pub readonly rest: Rest?,
  // The edge that the item was tucked behind when it was picked up. If it was displaced, that may
  // not be its home's.
  pub readonly behind: Edge?,
  // What the item had done to make room when it was picked up.
  pub readonly form: Form,
  // Whether the finger has ever been more than the slop toward or away from that edge.
  pub readonly has_strayed: Bool = false,
  // The last change to the screen or to the item's size.
  resize: Resize? = none,
}

pub fn Hold.new(screen: Screen, frame: Rect, form: Form, rest: Rest) -> Hold {
  proved require frame.is_within(max_coordinate)

  claim if result.behind is some(edge) {
    rules.is_over(screen, edge, frame)
  } else {
    every edge: Edge { not rules.is_over(screen, edge, frame) }
  }

  behind = Edge.all.first_where(edge => screen.bounds.gap(edge, frame) < 0)
  Hold {
    center: frame.center(),
    since: Vector(0, 0),
    translation: Vector(0, 0),
    rest,
    behind,
    form,
  }
}

pub fn Hold.drag(edit self, screen: Screen, translation: Vector) {
  if translation != @translation { @end_resize() }
  @translation = translation
  if not screen.is_within_slop(translation.x, translation.y) {
    @is_dragged = true
    @rest = none
  }

  if @behind is some(edge)
      and edge.outward(translation.x, translation.y).abs() > screen.settings.slop {
    @has_strayed = true
  }
}

pub fn Hold.pinch(edit self, scale: Scale) {
  claim if @rest is not none and old @scale == 1.0 { identical(self, old self) }

  if scale != @scale { @end_resize() }
  @scale = scale
  if scale != 1.0 { @rest = none }
}

// A tap on a handle can be reported while the touch still holds the item, which from then on is
// dragged and let go like one that had never hidden.
pub fn Hold.clear_hidden_form(edit self) {
  if @form is :hidden { @form = :usual }
}

// For a drag, a hidden item is like one whose home is tucked.
pub fn Hold.is_tucked(self, item: Item) -> Bool { item.home is :tucked(_, _) or @form is :hidden }

// The others go on avoiding an item while the touch rests, so it doesn't follow the finger yet.
pub fn Hold.shown_frame(self, screen: Screen, item: Item) -> Rect {
  proved require item.is_valid()

  claim result.overlaps(screen.bounds)
  claim if @rest is none { result == @frame(screen, item) }

  translation = if @rest is none { @translation } else { @since }
  Hold { ..self, translation }.frame(screen, item)
}

// A held item follows the finger, until only a handle of it is left on the screen.
pub fn Hold.frame(self, screen: Screen, item: Item) -> Rect {
  proved require item.is_valid()

  claim result.overlaps(screen.bounds)
  claim result.width <= screen.bounds.width and result.height <= screen.bounds.height

  @frame_at_size(screen, screen.size_of(@pinched(screen, item)))
}

fn Hold.frame_at_size(self, screen: Screen, size: Dimensions) -> Rect {
  proved require screen.room().has_room_for(size)

  x = @center.x + @translation.x - @since.x - size.width / 2
  y = @center.y + @translation.y - @since.y - size.height / 2
  screen.limits(size).nearest_inside(x, y, size)
}

// Whether the item is over an edge that it has been moved over. Growing isn't pushing, and nor is
// being carried there by a resize.
pub fn Hold.is_pushed_over(self, screen: Screen, item: Item, edge: Edge) -> Bool {
  has_moved_out = edge.outward(@translation.x - @since.x, @translation.y - @since.y) > 0
  needs_a_push = @resize is some(resize) and not resize.before(edge).is_pushed
  @is_over_unpinched(screen, item, edge) and (has_moved_out or not needs_a_push)
}

fn Hold.is_over_unpinched(self, screen: Screen, item: Item, edge: Edge) -> Bool {
  screen.bounds.gap(edge, @frame_at_size(screen, @unpinched_size(screen, item))) < 0
}

// A shrunken item stays at the zoom that it was picked up at.
pub fn Hold.unpinched_size(self, screen: Screen, item: Item) -> Dimensions {
  screen.size_of(item.sized_for(@form))
}

// The item at the zoom that it's held at.
pub fn Hold.pinched(self, screen: Screen, item: Item) -> Item {
  proved require item.is_valid()

  claim identical(result, Item { ..item, zoom: result.zoom })
  claim result.is_valid() or identical(result, item.sized_for(@form))
  claim if @scale == 1.0 { identical(result, item.sized_for(@form)) }

  unpinched = item.sized_for(@form)
  zoomed = @zoomed(screen, item)
  if @scale == 1.0 or screen.size_of(zoomed) == screen.size_of(unpinched) {
    unpinched
  } else {
    zoomed
  }
}

// A pinch starts from the size that's shown and stops at what fits, so it has no slack to take up.
fn Hold.zoomed(self, screen: Screen, item: Item) -> Item {
  shown = screen.fitted_zoom(item, item.sized_for(@form).zoom)
  wanted = screen.fitted_zoom(item, shown * @scale)
  Item { ..item, zoom: wanted.clamp(item.min_zoom, item.max_zoom) }
}

// The zoom that the item is left with. One that was shown smaller than its zoom keeps the zoom that
// it will grow back to, unless it's pinched smaller by more than the slop, or spread past that.
pub fn Hold.final_zoom(self, screen: Screen, item: Item) -> F64 {
  proved require item.is_valid()

  claim item.min_zoom <= result <= item.max_zoom and result.is_finite()

  pinched = @pinched(screen, item)
  size = screen.size_of(pinched)
  unpinched = @unpinched_size(screen, item)
  if size == unpinched { return item.zoom }
  if @scale > 1.0 { return max(pinched.zoom, item.zoom) }

  is_shown_small = @form is :shrunk(_) or screen.fitted_zoom(item, item.zoom) < item.zoom
  is_slight = unpinched.longer_side() - size.longer_side() <= screen.settings.slop
  if is_shown_small and is_slight { item.zoom } else { pinched.zoom }
}

// The rest is only for the claims.

pub spec fn Hold.counts_as_tucked(self, item: Item) -> Bool {
  item.home is :tucked(_, _) or @form is :hidden
}

// Whether the item was picked up from behind this edge, and has only been slid along it since.
pub spec fn Hold.is_sliding(self, screen: Screen, item: Item, edge: Edge) -> Bool {
  @behind == edge
    and not @has_strayed
    and @scale == 1.0
    and every each: Edge { not @was_carried_past(screen, item, each) }
}

// Whether two holds agree on where they began, and on all that the caller has said about the
// fingers.
pub spec fn Hold.has_fingers_of(self, other: Hold) -> Bool {
  @translation == other.translation
    and @behind == other.behind
    and @is_dragged == other.is_dragged
    and @rest == other.rest
    and @has_strayed == other.has_strayed
    and identical(@scale, other.scale)
}

pub spec fn Hold.is_same_but_for_form(self, other: Hold) -> Bool {
  identical(self, Hold { ..other, form: @form })
}

// Whether this is a new hold on an item that's shown in `frame`. Only a tucked one is over an edge.
pub spec fn Hold.starts_from(self, screen: Screen, item: Item, frame: Rect) -> Bool {
  every edge: Edge {
    if rules.is_over(screen, edge, frame) {
      @is_sliding(screen, item, edge) and @counts_as_tucked(item) and item.can_tuck(edge)
    } else {
      @behind != edge and not @counts_as_pushed(screen, item, edge)
    }
  }
    and @translation == Vector(0, 0)
    and not @is_dragged
}

pub proof fn picks_up_as_shown(screen: Screen, item: Item, frame: Rect, form: Form, rest: Rest) {
  require spots.is_spot_in_form(screen, item, form, frame)

  claim frame.is_within(max_coordinate)
    and Hold(screen, frame, form, rest).starts_from(screen, item, frame)
  claim if item.is_valid() {
    Hold(screen, frame, form, rest).shown_frame(screen, item) == frame
  }
}
