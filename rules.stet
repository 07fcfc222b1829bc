// The rules about placements in NOTES.md, in the terms that the claims use. Nothing here is
// compiled.
import ./arrange { Area, Floater, Obstruction, Placement }
import ./geometry { Rect }
import ./item { Item }
import ./screen { Screen }
import ./spots { handle_depth, home_of, is_allowed_spot }

pub spec fn is_well_placed(
  screen: Screen,
  floater: Floater,
  areas: [Area],
  placement: Placement,
) -> Bool {
  frame = placement.frame
  placement.id == floater.id
    and is_part_on_screen(screen, frame, placement.visible)
    and if floater.held is some(held) {
      placement.status is :held and frame == held
    } else {
      placement.is_tucked == (floater.item.home is :tucked(_, _))
        and is_home_or_says_why(screen, floater.item, placement)
        and is_allowed_spot(screen, floater.item, frame)
        and covers_only_what_it_must(screen, floater.item, areas, frame)
        and if placement.is_tucked {
          shows_a_handle(screen, placement)
        } else {
          placement.visible == frame
        }
    }
}

// Whether the two share a pixel that's on the screen.
pub spec fn covers(screen: Screen, frame: Rect, rect: Rect) -> Bool {
  bounds = screen.bounds
  max(bounds.x, max(frame.x, rect.x)) < min(right(bounds), min(right(frame), right(rect)))
    and max(bounds.y, max(frame.y, rect.y)) < min(bottom(bounds), min(bottom(frame), bottom(rect)))
}

spec fn is_part_on_screen(screen: Screen, frame: Rect, part: Rect) -> Bool {
  bounds = screen.bounds
  part.x == max(frame.x, bounds.x)
    and part.y == max(frame.y, bounds.y)
    and part.width == max(0, min(right(frame), right(bounds)) - part.x)
    and part.height == max(0, min(bottom(frame), bottom(bounds)) - part.y)
}

// Rect has methods like these, but they're part of the code that the claims judge.
spec fn right(rect: Rect) -> Int { rect.x + rect.width }
spec fn bottom(rect: Rect) -> Int { rect.y + rect.height }

// An item covers an area only if each of its allowed spots would cover one that ranks as high. So
// if any of them is free, it covers none.
pub spec fn covers_only_what_it_must(
  screen: Screen,
  item: Item,
  areas: [Area],
  frame: Rect,
) -> Bool {
  every rival: Rect {
    if is_allowed_spot(screen, item, rival) {
      every area in areas {
        if covers(screen, frame, area.rect) {
          any other in areas {
            other.rank >= area.rank and covers(screen, rival, other.rect)
          }
        }
      }
    }
  }
}

// A handle runs the whole length of one of the item's sides.
pub spec fn shows_a_handle(screen: Screen, placement: Placement) -> Bool {
  frame = placement.frame
  visible = placement.visible
  (visible.height == frame.height and visible.width == handle_depth(screen, frame.width))
    or (visible.width == frame.width and visible.height == handle_depth(screen, frame.height))
}

pub spec fn is_home_or_says_why(screen: Screen, item: Item, placement: Placement) -> Bool {
  if placement.frame == home_of(screen, item) {
    placement.status is :at_home
  } else {
    placement.status is :displaced(reasons) and reasons.size > 0
  }
}

// Each reason names something that's over the item's home. A displaced item has at least one
// reason, so an item whose home is clear is at home.
pub spec fn has_true_reasons(
  screen: Screen,
  item: Item,
  areas: [Area],
  placements: [Placement],
  index: Int,
) -> Bool {
  if placements.get(index) is some(placement) and placement.status is :displaced(reasons) {
    every reason in reasons {
      (any area in areas { is_area_in_way(screen, item, area, reason) })
        or any at, other in placements {
          at != index and is_item_in_way(screen, item, other, reason)
        }
    }
  } else {
    true
  }
}

pub spec fn is_area_in_way(screen: Screen, item: Item, area: Area, reason: Obstruction) -> Bool {
  reason == :area(area.name) and covers(screen, home_of(screen, item), area.rect)
}

pub spec fn is_item_in_way(
  screen: Screen,
  item: Item,
  other: Placement,
  reason: Obstruction,
) -> Bool {
  reason == :item(other.id)
    and other.status is not :held
    and covers(screen, home_of(screen, item), other.frame)
}
