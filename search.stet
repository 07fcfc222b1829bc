// Finds the best temporary spot for one item.
//
// The search is exact without trying every pixel. A best spot can always be slid sideways, and then
// up or down, at no cost, until it lines up with its home, a side of its zone or the outside of an
// obstacle. So only those positions are tried.
import ./geometry { Edge, Rect }

// An item would rather slide along its edge than stand out in the screen. So each pixel between it
// and the edge counts as this many more pixels of travel.
const lift_penalty = 2

pub data Obstacle { rect: Rect, rank: Int }

// A strip along one of the screen's edges. An item may be anywhere inside it.
pub data Zone { rect: Rect, edge: Edge }

// How much is covered of the obstacles that have one rank.
data Cover { rank: Int, pixels: i128 }

Cover is Ordered

// `covered` starts with the highest rank, and is empty for a free spot.
data Spot { frame: Rect, covered: List<Cover>, detour: Int }

// The spot that covers least of the highest rank is best, and so on down the ranks. Then it's the
// nearest to home, the highest and the leftmost.
fn Spot.is_better_than(self, other: Spot) -> Bool {
  if @covered != other.covered { return @covered < other.covered }
  (@detour, @frame.y, @frame.x) < (other.detour, other.frame.y, other.frame.x)
}

// Returns the best rectangle that's inside one of the zones and has the size of `home`.
pub fn best_frame(home: Rect, zones: [Zone], obstacles: [Obstacle]) -> Rect {
  require zones.size > 0, every zone in zones { fits(home, zone) }

  var best = spot_at(nearest_in(zones[0], home), home, zones[0], obstacles)
  for zone in zones { search_zone(edit best, home, zone, obstacles) }
  best.frame
}

fn fits(frame: Rect, zone: Zone) -> Bool {
  frame.width <= zone.rect.width and frame.height <= zone.rect.height
}

fn nearest_in(zone: Zone, home: Rect) -> Rect {
  Rect {
    ..home,
    x: home.x.clamp(zone.rect.x, zone.rect.right() - home.width),
    y: home.y.clamp(zone.rect.y, zone.rect.bottom() - home.height),
  }
}

fn search_zone(edit best: Spot, home: Rect, zone: Zone, obstacles: [Obstacle]) {
  spans = obstacles.map(obstacle => across(obstacle.rect))
  for x in stops(across(home), across(zone.rect), spans) {
    is_too_far = best.covered.is_empty() and (x - home.x).abs() > best.detour
    if not is_too_far { search_column(edit best, x, home, zone, obstacles) }
  }
}

fn search_column(edit best: Spot, x: Int, home: Rect, zone: Zone, obstacles: [Obstacle]) {
  column = Rect { ..home, x }
  in_column = obstacles.filter(obstacle => column.shared_width(obstacle.rect) > 0)
  spans = in_column.map(obstacle => down(obstacle.rect))
  for y in stops(down(home), down(zone.rect), spans) {
    spot = spot_at(Rect { ..column, y }, home, zone, in_column)
    if spot.is_better_than(best) { best = spot }
  }
}

fn spot_at(frame: Rect, home: Rect, zone: Zone, obstacles: [Obstacle]) -> Spot {
  travel = (frame.x - home.x).abs() + (frame.y - home.y).abs()
  lift = zone.rect.gap(zone.edge, frame)
  Spot { frame, covered: covered_by(frame, obstacles), detour: travel + lift_penalty * lift }
}

fn covered_by(frame: Rect, obstacles: [Obstacle]) -> List<Cover> {
  var covered = List<Cover>()
  for obstacle in obstacles {
    if not frame.overlaps(obstacle.rect) { continue }
    pixels = frame.shared_width(obstacle.rect) * frame.shared_height(obstacle.rect)
    at = covered.find_where(cover => cover.rank <= obstacle.rank) else covered.size
    if at < covered.size and covered[at].rank == obstacle.rank {
      covered[at].pixels += pixels
    } else {
      covered.insert(at, Cover { rank: obstacle.rank, pixels })
    }
  }

  covered
}

// A rectangle's extent on one axis. It includes `start`, and not `end`.
data Span { start: Int, end: Int }

fn across(rect: Rect) -> Span { Span { start: rect.x, end: rect.right() } }
fn down(rect: Rect) -> Span { Span { start: rect.y, end: rect.bottom() } }

// The positions on one axis that are worth trying for an item that has to stay within `track`.
fn stops(home: Span, track: Span, obstacles: [Span]) -> Set<Int> {
  length = home.end - home.start
  last = track.end - length
  var found = Set.of([home.start.clamp(track.start, last), track.start, last])
  for obstacle in obstacles {
    before = obstacle.start - length
    if track.start <= before <= last { found.add(before) }
    if track.start <= obstacle.end <= last { found.add(obstacle.end) }
  }

  found
}
