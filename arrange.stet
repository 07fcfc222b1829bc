// Decides where every item goes, and why. The answer depends only on how things are now, so an item
// has no temporary spot to forget when its way home clears.
import ./geometry { Rect }
import ./item { Item }
import ./screen { Screen }
import ./search { Obstacle }

// An area with a higher rank matters more.
pub type Rank = Int where it >= 0

// Covering another item is better than covering any area.
const item_rank = -1

pub data Area { name: Text, rect: Rect, rank: Rank }

// `held` is the frame that a person is holding the item in.
pub data Floater { id: Text, item: Item, held: Rect? }

// An area by its name, or another item by its id.
pub type Obstruction = area(Text) | item(Text)

// `displaced` lists what's in the way at the item's home, starting with the highest rank.
pub type Status = at_home | held | displaced(List<Obstruction>)

pub data Placement {
  id: Text,
  frame: Rect,
  // The part of the frame that's on the screen. For a tucked item, that's its handle.
  visible: Rect,
  is_tucked: Bool,
  status: Status,
  // What the item couldn't avoid. When two items overlap, the one that gave way lists the other.
  covers: List<Obstruction>,
}

data Blocker { source: Obstruction, obstacle: Obstacle }

pub fn arrange(screen: Screen, floaters: [Floater], areas: [Area]) -> List<Placement> {
  var blockers = areas.map(area => blocker(screen, :area(area.name), area.rect, area.rank))

  // Items whose homes are clear go first, so that a displaced item never takes one of those.
  var settled = List<Placement?>()
  for floater in floaters {
    is_blocked = is_blocked_at(screen.home_frame(floater.item), blockers)
    settled.push(if is_blocked { none } else { settle(screen, floater, edit blockers) })
  }

  var placements = List<Placement>()
  for index, floater in floaters {
    placements.push(settled[index] else settle(screen, floater, edit blockers))
  }

  placements
}

// Places one item, which then blocks those that are placed after it. One that's held blocks
// nothing, or the others would scatter as it passed.
fn settle(screen: Screen, floater: Floater, edit blockers: List<Blocker>) -> Placement {
  home = screen.home_frame(floater.item)
  frame = floater.held else target_frame(screen, floater.item, blockers)
  status: Status = if floater.held is not none {
    :held
  } else if frame == home {
    :at_home
  } else {
    :displaced(obstructions_at(home, blockers))
  }

  placement = Placement {
    id: floater.id,
    frame,
    visible: frame.clipped(screen.bounds),
    is_tucked: floater.held is none and floater.item.home is :tucked(_, _),
    status,
    covers: obstructions_at(frame, blockers),
  }

  if floater.held is none {
    blockers.push(blocker(screen, :item(floater.id), frame, item_rank))
  }

  placement
}

fn target_frame(screen: Screen, item: Item, blockers: [Blocker]) -> Rect {
  home = screen.home_frame(item)
  if not is_blocked_at(home, blockers) { return home }
  best = search.best_frame(home, screen.zones(item), blockers.map(each => each.obstacle))
  spaced_out(screen, item, best, blockers) else best
}

const steps = [(0, 0), (0, -1), (0, 1), (-1, 0), (1, 0), (-1, -1), (1, -1), (-1, 1), (1, 1)]

// Steps back by the margin from whatever the frame touches, if there's room. Padding the obstacles
// before the search would be simpler, but would miss a free spot that's only just large enough.
fn spaced_out(screen: Screen, item: Item, frame: Rect, blockers: [Blocker]) -> Rect? {
  margin = screen.margin()
  for (across, down) in steps {
    moved = Rect { ..frame, x: frame.x + across * margin, y: frame.y + down * margin }
    if screen.is_allowed(item, moved) and not is_blocked_at(moved.grown(margin, margin), blockers) {
      return moved
    }
  }

  none
}

// Only what's on the screen can be covered.
fn blocker(screen: Screen, take source: Obstruction, rect: Rect, rank: Int) -> Blocker {
  Blocker { source, obstacle: Obstacle { rect: rect.clipped(screen.bounds), rank } }
}

fn is_blocked_at(frame: Rect, blockers: [Blocker]) -> Bool {
  blockers.any(each => frame.overlaps(each.obstacle.rect))
}

fn obstructions_at(frame: Rect, blockers: [Blocker]) -> List<Obstruction> {
  var found = blockers.filter(each => frame.overlaps(each.obstacle.rect))
  found.sort_with((a, b) => a.obstacle.rank > b.obstacle.rank)
  found.map(each => each.source)
}
