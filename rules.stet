// The rules in NOTES.md, in the terms that the claims use. Nothing here is compiled.
import ./arrange { Area, Floater, Obstruction, Placement }
import ./geometry { Dimensions, Edge, Rect, Vector }
import ./item { Form, Item }
import ./screen { Screen }
import ./spots { handle_depth, home_of, is_spot_in_form }

pub spec fn is_well_placed(
  screen: Screen,
  floater: Floater,
  areas: [Area],
  placement: Placement,
) -> Bool {
  frame = placement.frame
  placement.id == floater.id
    and is_part_on_screen(screen, frame, placement.visible)
    and lists_every_area(screen, floater.item, areas, placement)
    and if floater.held is some(held) {
      placement.status is :held and frame == held and placement.form is :usual
    } else {
      placement.is_tucked == (floater.item.home is :tucked(_, _) or placement.form is :hidden)
        and is_home_or_says_why(screen, floater.item, placement)
        and may_use(screen, floater, placement.form, frame)
        and covers_only_what_it_must(screen, floater, areas, frame)
        and if placement.is_tucked {
          shows_a_handle(screen, placement)
        } else {
          placement.visible == frame
        }
    }
}

// One that the person has brought out may not hide.
pub spec fn may_use(screen: Screen, floater: Floater, form: Form, frame: Rect) -> Bool {
  is_spot_in_form(screen, floater.item, form, frame)
    and not (form is :hidden and floater.is_brought_out)
}

// An item's allowed spots include the smaller and hidden ones that it may use.
pub spec fn is_usable_spot(screen: Screen, floater: Floater, frame: Rect) -> Bool {
  opaque

  any form: Form { may_use(screen, floater, form, frame) }
}

// Whether the two share a pixel that's on the screen.
pub spec fn covers(screen: Screen, frame: Rect, rect: Rect) -> Bool {
  bounds = screen.bounds
  max(bounds.x, max(frame.x, rect.x)) < min(right(bounds), min(right(frame), right(rect)))
    and max(bounds.y, max(frame.y, rect.y)) < min(bottom(bounds), min(bottom(frame), bottom(rect)))
}

spec fn is_part_on_screen(screen: Screen, frame: Rect, part: Rect) -> Bool {
  bounds = screen.bounds
  part.x == max(frame.x, bounds.x)
    and part.y == max(frame.y, bounds.y)
    and part.width == max(0, min(right(frame), right(bounds)) - part.x)
    and part.height == max(0, min(bottom(frame), bottom(bounds)) - part.y)
}

// Rect has methods like these, but they're part of the code that the claims judge.
spec fn right(rect: Rect) -> Int { rect.x + rect.width }
spec fn bottom(rect: Rect) -> Int { rect.y + rect.height }

// An item covers an area only if each of its allowed spots would cover one that ranks as high. So
// if any of them is free, it covers none.
pub spec fn covers_only_what_it_must(
  screen: Screen,
  floater: Floater,
  areas: [Area],
  frame: Rect,
) -> Bool {
  every rival: Rect {
    if is_usable_spot(screen, floater, rival) {
      every area in areas {
        if covers(screen, frame, area.rect) {
          any other in areas {
            other.rank >= area.rank and covers(screen, rival, other.rect)
          }
        }
      }
    }
  }
}

// A handle runs the whole length of one of the item's sides.
pub spec fn shows_a_handle(screen: Screen, placement: Placement) -> Bool {
  frame = placement.frame
  visible = placement.visible
  (visible.height == frame.height and visible.width == handle_depth(screen, frame.width))
    or (visible.width == frame.width and visible.height == handle_depth(screen, frame.height))
}

pub spec fn is_home_or_says_why(screen: Screen, item: Item, placement: Placement) -> Bool {
  if placement.frame == home_of(screen, item) and placement.form is :usual {
    placement.status is :at_home
  } else {
    placement.status is :displaced(reasons) and reasons.size > 0
  }
}

// Each reason names something that's over the item's home. A displaced item has at least one
// reason, so an item whose home is clear is at home.
pub spec fn has_true_reasons(
  screen: Screen,
  floaters: [Floater],
  item: Item,
  areas: [Area],
  placements: [Placement],
  index: Int,
) -> Bool {
  if placements.get(index) is some(placement) and placement.status is :displaced(reasons) {
    every reason in reasons {
      is_in_way(screen, home_of(screen, item), floaters, areas, placements, index, reason)
    }
  } else {
    true
  }
}

// An item keeps its home, with nothing over it, unless an area is there, or an item that was added
// earlier is there and has a clear home of its own. So two items can't displace each other, and a
// displaced item can't take a home that's clear.
pub spec fn gives_way_only_if_it_must(
  screen: Screen,
  floaters: [Floater],
  item: Item,
  areas: [Area],
  placements: [Placement],
  index: Int,
) -> Bool {
  home = home_of(screen, item)
  placements.get(index) is some(placement)
    and (placement.status is :held
      or keeps_its_home(placement)
      or (any area in areas { covers(screen, home, area.rect) })
      or any at, other in placements {
        at < index and has_a_clear_home(floaters, at, other) and covers(screen, home, other.frame)
      })
}

pub spec fn keeps_its_home(placement: Placement) -> Bool {
  placement.status is :at_home and placement.covers.size == 0
}

// The item is at its clear home, or was when a touch that's still resting picked it up.
pub spec fn has_a_clear_home(floaters: [Floater], at: Int, placement: Placement) -> Bool {
  keeps_its_home(placement)
    or (floaters.get(at) is some(floater) and floater.rest is some(:at_clear_home))
}

// If two items overlap and neither is held, one of them lists the other.
pub spec fn lists_any_overlap(screen: Screen, one: Placement, other: Placement) -> Bool {
  one.status is :held
    or other.status is :held
    or not covers(screen, one.frame, other.frame)
    or one.covers.has(:item(other.id))
    or other.covers.has(:item(one.id))
}

// An item passes over a spot only if it's under an area or another item. So two items overlap only
// if one of them has nowhere else to go, and an item makes room only if it has to.
pub spec fn takes_a_free_spot_if_it_can(
  screen: Screen,
  floaters: [Floater],
  floater: Floater,
  areas: [Area],
  placements: [Placement],
  index: Int,
) -> Bool {
  placements.get(index) is some(placement) and every rival: Rect {
    if passes_over(screen, floater, placement, rival) {
      (any area in areas { covers(screen, rival, area.rect) }) or any at, other in placements {
        at != index and stands_on(screen, floaters, at, other, rival)
      }
    }
  }
}

// The spots that an item would rather have if they were free: any, if it covers something, those at
// its usual size if it has shrunk, and all that are in view if it has hidden.
pub spec fn passes_over(
  screen: Screen,
  floater: Floater,
  placement: Placement,
  rival: Rect,
) -> Bool {
  opaque

  (has_to_cover(placement) and is_usable_spot(screen, floater, rival)) or any form: Form {
    may_use(screen, floater, form, rival) and is_preferred(form, placement.form)
  }
}

pub spec fn is_preferred(form: Form, other: Form) -> Bool {
  (form is :usual and other is not :usual) or (form is :shrunk(_) and other is :hidden)
}

spec fn has_to_cover(placement: Placement) -> Bool {
  placement.status is not :held and placement.covers.size > 0
}

pub spec fn stands_on(
  screen: Screen,
  floaters: [Floater],
  at: Int,
  placement: Placement,
  frame: Rect,
) -> Bool {
  takes_up_room(floaters, at, placement) and covers(screen, frame, placement.frame)
}

// A held item is in nobody's way, unless the touch is resting.
pub spec fn takes_up_room(floaters: [Floater], at: Int, placement: Placement) -> Bool {
  placement.status is not :held or (floaters.get(at) is some(floater) and floater.rest is not none)
}

// An item's `covers` names only what it's over.
pub spec fn has_true_covers(
  screen: Screen,
  floaters: [Floater],
  areas: [Area],
  placements: [Placement],
  index: Int,
) -> Bool {
  placements.get(index) is some(placement) and every covered in placement.covers {
    is_in_way(screen, placement.frame, floaters, areas, placements, index, covered)
  }
}

// No area is left out of the reasons, or out of `covers`.
pub spec fn lists_every_area(
  screen: Screen,
  item: Item,
  areas: [Area],
  placement: Placement,
) -> Bool {
  lists_areas_at(screen, placement.frame, areas, placement.covers)
    and if placement.status is :displaced(reasons) {
      lists_areas_at(screen, home_of(screen, item), areas, reasons)
    } else {
      true
    }
}

spec fn lists_areas_at(screen: Screen, frame: Rect, areas: [Area], list: [Obstruction]) -> Bool {
  every area in areas {
    if covers(screen, frame, area.rect) { list.has(:area(area.name)) }
  }
}

// Whether `named` is an area that's over this frame, or any item there but the one at `index`.
spec fn is_in_way(
  screen: Screen,
  frame: Rect,
  floaters: [Floater],
  areas: [Area],
  placements: [Placement],
  index: Int,
  named: Obstruction,
) -> Bool {
  (any area in areas { is_area_in_way(screen, frame, area, named) })
    or any at, other in placements {
      at != index and is_item_in_way(screen, frame, floaters, at, other, named)
    }
}

pub spec fn is_area_in_way(screen: Screen, frame: Rect, area: Area, named: Obstruction) -> Bool {
  named == :area(area.name) and covers(screen, frame, area.rect)
}

pub spec fn is_item_in_way(
  screen: Screen,
  frame: Rect,
  floaters: [Floater],
  at: Int,
  other: Placement,
  named: Obstruction,
) -> Bool {
  named == :item(other.id) and stands_on(screen, floaters, at, other, frame)
}

// A touch that ends within the slop of where it began, and is still when it lifts.
pub spec fn is_put_back(screen: Screen, translation: Vector, velocity: Vector) -> Bool {
  is_within_slop(screen, translation) and velocity.x == 0 and velocity.y == 0
}

// A drag that's let go outside the slop, or that would glide out of it.
pub spec fn is_drop_or_throw(screen: Screen, translation: Vector, velocity: Vector) -> Bool {
  x = translation.x + glide(screen, velocity.x)
  y = translation.y + glide(screen, velocity.y)
  not is_within_slop(screen, translation) or max(max(x, -x), max(y, -y)) > screen.settings.slop
}

pub spec fn is_within_slop(screen: Screen, translation: Vector) -> Bool {
  slop = screen.settings.slop
  -slop <= translation.x <= slop and -slop <= translation.y <= slop
}

// Whether a frame's longer side is more than the slop shorter than this size's.
pub spec fn is_plainly_smaller(screen: Screen, frame: Rect, size: Dimensions) -> Bool {
  max(frame.width, frame.height) + screen.settings.slop < max(size.width, size.height)
}

// Whether some of a frame is past one of the screen's edges.
pub spec fn is_over(screen: Screen, edge: Edge, frame: Rect) -> Bool {
  match edge {
    :left => frame.x < screen.bounds.x
    :right => right(frame) > right(screen.bounds)
    :top => frame.y < screen.bounds.y
    :bottom => bottom(frame) > bottom(screen.bounds)
  }
}

// Whether a frame would be past an edge if it had this size, with its center in the same place.
pub spec fn is_over_at_size(screen: Screen, edge: Edge, frame: Rect, size: Dimensions) -> Bool {
  x = frame.x + frame.width / 2 - size.width / 2
  y = frame.y + frame.height / 2 - size.height / 2
  match edge {
    :left => x < screen.bounds.x
    :right => x + size.width > right(screen.bounds)
    :top => y < screen.bounds.y
    :bottom => y + size.height > bottom(screen.bounds)
  }
}

// The part of a translation or a velocity that's toward an edge.
pub spec fn outward(edge: Edge, vector: Vector) -> Int {
  match edge {
    :left => -vector.x
    :right => vector.x
    :top => -vector.y
    :bottom => vector.y
  }
}

// Whether a translation strays no more than the slop from a line along an edge.
pub spec fn is_in_line(screen: Screen, edge: Edge, translation: Vector) -> Bool {
  -screen.settings.slop <= outward(edge, translation) <= screen.settings.slop
}

// Whether enough of a frame is hidden behind an edge, once it has glided, for it to tuck there.
// It takes less at the edge that a tucked item was picked up from.
pub spec fn is_hidden_enough(
  screen: Screen,
  edge: Edge,
  frame: Rect,
  velocity: Vector,
  was_tucked_here: Bool,
) -> Bool {
  bounds = screen.bounds
  (depth, inside, lengthwise) = match edge {
    :left => (frame.width, right(frame) - bounds.x, velocity.y)
    :right => (frame.width, right(bounds) - frame.x, velocity.y)
    :top => (frame.height, bottom(frame) - bounds.y, velocity.x)
    :bottom => (frame.height, bottom(bounds) - frame.y, velocity.x)
  }

  out = glide(screen, outward(edge, velocity))
  along = max(glide(screen, lengthwise), -glide(screen, lengthwise))
  is_drift = if out > 0 { out < along } else { was_tucked_here and -2 * out < along }
  showing = if is_drift { inside } else { inside - out }
  2 * showing <= depth
    or (was_tucked_here and showing <= handle_depth(screen, depth) + screen.settings.slop)
}

spec fn glide(screen: Screen, speed: Int) -> Int { speed * screen.settings.glide_ms / 1000 }
