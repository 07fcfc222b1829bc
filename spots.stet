// What the rules mean by an item's home and its allowed spots. Nothing here is compiled.
//
// This is written from README.md and NOTES.md, and reads only plain fields, so that a slip in the
// package's geometry can't be in the claims as well. The one thing that it takes from the code is
// the size that an item is shown at.
import ./geometry { Dimensions, Edge, Rect }
import ./item { EdgeUse, Form, Fraction, Home, Item }
import ./screen { Screen }

pub spec fn is_usable_screen(bounds: Rect) -> Bool {
  far = 1 << 28
  -far <= bounds.x < bounds.x + bounds.width <= far
    and -far <= bounds.y < bounds.y + bounds.height <= far
}

pub spec fn is_allowed_home(item: Item, home: Home) -> Bool {
  match home {
    :corner(:top_left) => is_open(item, :top) or is_open(item, :left)
    :corner(:top_right) => is_open(item, :top) or is_open(item, :right)
    :corner(:bottom_left) => is_open(item, :bottom) or is_open(item, :left)
    :corner(:bottom_right) => is_open(item, :bottom) or is_open(item, :right)
    :edge(edge, _) => item.snap is :edges and is_open(item, edge)
    :tucked(edge, _) => usage(item, edge) is :park_or_tuck
  }
}

// Where an item is when it's at home.
pub spec fn home_of(screen: Screen, item: Item) -> Rect {
  opaque

  bounds = screen.bounds
  size = screen.size_of(item)
  left = bounds.x + margin(screen)
  top = bounds.y + margin(screen)
  right = bounds.x + bounds.width - margin(screen) - size.width
  bottom = bounds.y + bounds.height - margin(screen) - size.height
  across = handle_depth(screen, size.width)
  down = handle_depth(screen, size.height)
  (x, y) = match item.home {
    :corner(:top_left) => (left, top)
    :corner(:top_right) => (right, top)
    :corner(:bottom_left) => (left, bottom)
    :corner(:bottom_right) => (right, bottom)
    :edge(:left, along) => (left, between(top, bottom, along))
    :edge(:right, along) => (right, between(top, bottom, along))
    :edge(:top, along) => (between(left, right, along), top)
    :edge(:bottom, along) => (between(left, right, along), bottom)
    :tucked(:left, along) => (bounds.x - size.width + across, between(top, bottom, along))
    :tucked(:right, along) => (bounds.x + bounds.width - across, between(top, bottom, along))
    :tucked(:top, along) => (between(left, right, along), bounds.y - size.height + down)
    :tucked(:bottom, along) => (between(left, right, along), bounds.y + bounds.height - down)
  }

  Rect { x, y, width: size.width, height: size.height }
}

// A parked item may be anywhere inside the margin that's within its reach of an open edge. A tucked
// one may be tucked anywhere between the margins, along an edge where it may tuck.
pub spec fn is_allowed_spot(screen: Screen, item: Item, frame: Rect) -> Bool {
  opaque

  size = screen.size_of(item)
  edges = item.edges
  left = frame.x - screen.bounds.x
  top = frame.y - screen.bounds.y
  right = screen.bounds.width - frame.width - left
  bottom = screen.bounds.height - frame.height - top
  is_inside_across = min(left, right) >= margin(screen)
  is_inside_down = min(top, bottom) >= margin(screen)
  frame.width == size.width
    and frame.height == size.height
    and if item.home is :tucked(_, _) {
      (is_inside_down and is_tucked_past(screen, edges.left, left, frame.width))
        or (is_inside_down and is_tucked_past(screen, edges.right, right, frame.width))
        or (is_inside_across and is_tucked_past(screen, edges.top, top, frame.height))
        or (is_inside_across and is_tucked_past(screen, edges.bottom, bottom, frame.height))
    } else {
      furthest = margin(screen) + item.reach
      is_inside_across
        and is_inside_down
        and ((is_open(item, :left) and left <= furthest)
          or (is_open(item, :right) and right <= furthest)
          or (is_open(item, :top) and top <= furthest)
          or (is_open(item, :bottom) and bottom <= furthest))
    }
}

// The spots that an item has in each form, if it may take that form. Any zoom in its range counts,
// which is more than the sizes that it shrinks to.
pub spec fn is_spot_in_form(screen: Screen, item: Item, form: Form, frame: Rect) -> Bool {
  is_parked = item.home is not :tucked(_, _)
  match form {
    :usual => is_allowed_spot(screen, item, frame)
    :shrunk(zoom) => item.may_shrink and is_parked and is_spot_at_zoom(screen, item, zoom, frame)
    :hidden => item.may_hide and is_parked and is_hidden_spot(screen, item, frame)
  }
}

pub spec fn is_spot_at_zoom(screen: Screen, item: Item, zoom: F64, frame: Rect) -> Bool {
  item.min_zoom <= zoom <= item.zoom and is_allowed_spot(screen, Item { ..item, zoom }, frame)
}

// It makes no difference which tucked home this names.
pub spec fn is_hidden_spot(screen: Screen, item: Item, frame: Rect) -> Bool {
  is_allowed_spot(
    screen,
    Item { ..item, home: :tucked(:left, Fraction { part: 0, whole: 1 }) },
    frame,
  )
}

pub spec fn has_room_for(screen: Screen, size: Dimensions) -> Bool {
  size.width + 2 * margin(screen) <= screen.bounds.width
    and size.height + 2 * margin(screen) <= screen.bounds.height
}

// It's as deep as the settings ask if that's under half of the item, and never less than a pixel.
pub spec fn handle_depth(screen: Screen, whole: Int) -> Int {
  max(1, min(screen.settings.handle, (whole - 1) / 2))
}

spec fn is_tucked_past(screen: Screen, edge: EdgeUse, gap: Int, depth: Int) -> Bool {
  edge is :park_or_tuck and depth + gap == handle_depth(screen, depth)
}

spec fn margin(screen: Screen) -> Int {
  min(screen.settings.margin, min(screen.bounds.width / 4, screen.bounds.height / 4))
}

spec fn between(first: Int, last: Int, along: Fraction) -> Int {
  claim if first <= last { first <= result <= last }

  first + (last - first) * along.part / along.whole
}

spec fn is_open(item: Item, edge: Edge) -> Bool { usage(item, edge) is :park | :park_or_tuck }

spec fn usage(item: Item, edge: Edge) -> EdgeUse {
  match edge {
    :left => item.edges.left
    :right => item.edges.right
    :top => item.edges.top
    :bottom => item.edges.bottom
  }
}
