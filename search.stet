// Finds the best temporary spot for one item.
//
// The search is exact without trying every pixel. A best spot can always be slid sideways, and then
// up or down, at no cost, until it lines up with its home, a side of its zone or the outside of an
// obstacle. So only those positions are tried.
import ./geometry { Coordinate, Edge, Rect, max_coordinate }

// An item would rather slide along its edge than stand out in the screen. So each pixel between it
// and the edge counts as this many more pixels of travel.
const lift_penalty = 2

pub data Obstacle { rect: Rect, rank: Int }

// A strip along one of the screen's edges. An item may be anywhere inside it.
pub data Zone { rect: Rect, edge: Edge } where rect.is_within(max_coordinate)

// How much is covered of the obstacles that have one rank.
data Cover { rank: Int, pixels: i128 }

Cover is Ordered

// `covered` starts with the highest rank, and is empty for a free spot.
data Spot { frame: Rect, covered: List<Cover>, detour: Int }

// The spot that covers least of the highest rank is best, and so on down the ranks. Then it's the
// nearest to home, the highest and the leftmost.
fn Spot.is_better_than(self, other: Spot) -> Bool {
  claim if top_rank(@covered) != top_rank(other.covered) {
    result == (top_rank(@covered) < top_rank(other.covered))
  }

  if @covered != other.covered { return @covered < other.covered }
  (@detour, @frame.y, @frame.x) < (other.detour, other.frame.y, other.frame.x)
}

// Whether a frame covers less than its rival does, starting with the highest rank.
pub fn covers_less(frame: Rect, rival: Rect, obstacles: [Obstacle]) -> Bool {
  claim if result {
    is_no_worse(frame, rival, obstacles)
  } else {
    is_no_worse(rival, frame, obstacles)
  }

  covered_by(frame, obstacles) < covered_by(rival, obstacles)
}

// Returns the best rectangle that's inside one of the zones and has the size of `home`.
pub fn best_frame(home: Rect, zones: [Zone], obstacles: [Obstacle]) -> Rect {
  proved require zones.size > 0, every zone in zones { fits(home, zone) }

  claim any zone in zones { is_spot_in(zone, home, result) }
  claim every zone in zones { is_unbeaten_in(zone, result, obstacles) }

  first = zones[0]
  var best = spot_at(Rect { ..home, x: first.rect.x, y: first.rect.y }, home, first, obstacles)
  for zone in zones { search_zone(edit best, home, zone, obstacles) }
  best.frame
}

fn search_zone(edit best: Spot, home: Rect, zone: Zone, obstacles: [Obstacle]) {
  proved require fits(home, zone), best.is_measured(obstacles)

  claim best.improves_on(old best, zone, home, obstacles)
  claim every rival: Rect {
    if is_spot_in(zone, home, rival) { is_no_worse(best.frame, rival, obstacles) }
  }

  spans = obstacles.map(obstacle => across(obstacle.rect))
  xs = stops(across(home), across(zone.rect), spans)
  for at, x in xs {
    invariant best.improves_on(old best, zone, home, obstacles)
    invariant every rival: Rect {
      if is_spot_in(zone, home, rival) and xs[..at].has(rival.x) {
        is_no_worse(best.frame, rival, obstacles)
      }
    }

    is_too_far = best.covered.is_empty() and (x - home.x).abs() > best.detour
    if not is_too_far { search_column(edit best, x, home, zone, obstacles) }
  }

  prove every rival: Rect {
    if is_spot_in(zone, home, rival) { is_no_worse(best.frame, rival, obstacles) }
  } by {
    slid = Rect { ..rival, x: slid_back(rival.x, zone.rect.x, spans) }
    prove xs.has(slid.x) and is_spot_in(zone, home, slid)
    prove is_no_worse(slid, rival, obstacles)
  }
}

fn search_column(edit best: Spot, x: Int, home: Rect, zone: Zone, obstacles: [Obstacle]) {
  proved require fits(home, zone), best.is_measured(obstacles)
  proved require zone.rect.x <= x <= zone.rect.right() - home.width

  claim best.improves_on(old best, zone, home, obstacles)
  claim every rival: Rect {
    if is_spot_in(zone, home, rival) and rival.x == x { is_no_worse(best.frame, rival, obstacles) }
  }

  column = Rect { ..home, x }
  in_column = obstacles.filter(obstacle => column.shared_width(obstacle.rect) > 0)
  spans = in_column.map(obstacle => down(obstacle.rect))
  ys = stops(down(home), down(zone.rect), spans)
  for at, y in ys {
    invariant best.improves_on(old best, zone, home, obstacles)
    invariant every rival: Rect {
      if is_spot_in(zone, home, rival) and rival.x == x and ys[..at].has(rival.y) {
        is_no_worse(best.frame, rival, obstacles)
      }
    }

    frame = Rect { ..column, y }
    if plainly_covers_more(frame, best, in_column) { continue }
    spot = spot_at(frame, home, zone, in_column)
    prove spot.is_measured(obstacles)
    if spot.is_better_than(best) { best = spot }
  }

  prove every rival: Rect {
    if is_spot_in(zone, home, rival) and rival.x == x { is_no_worse(best.frame, rival, obstacles) }
  } by {
    slid = Rect { ..rival, y: slid_back(rival.y, zone.rect.y, spans) }
    prove ys.has(slid.y) and is_spot_in(zone, home, slid)
    prove is_no_worse(slid, rival, obstacles)
  }
}

// Returns any free rectangle that's inside one of the zones and has the size of `home`. That's much
// quicker than finding the best one. The obstacles have to be in order of their tops.
pub fn free_frame(home: Rect, zones: [Zone], obstacles: [Obstacle]) -> Rect? {
  proved require is_top_down(obstacles), every zone in zones { fits(home, zone) }

  claim if result is some(frame) {
    is_free(frame, obstacles) and any zone in zones { is_spot_in(zone, home, frame) }
  }

  spans = obstacles.map(obstacle => across(obstacle.rect))
  for zone in zones {
    for x in stops(across(home), across(zone.rect), spans) {
      if first_gap(Rect { ..home, x, y: zone.rect.y }, zone, obstacles) is some(frame) {
        return frame
      }
    }
  }

  none
}

// Drops a frame past each obstacle that it meets, until it's free or has left the zone.
fn first_gap(start: Rect, zone: Zone, obstacles: [Obstacle]) -> Rect? {
  proved require is_top_down(obstacles), zone.rect.contains(start)

  claim if result is some(found) { is_free(found, obstacles) and is_spot_in(zone, start, found) }

  var frame = start
  for at, obstacle in obstacles {
    // The earlier obstacles start no lower than this one, so a drop can't land on any of them.
    invariant is_free(frame, obstacles[..at]) and is_spot_in(zone, start, frame)

    if not frame.overlaps(obstacle.rect) { continue }
    if obstacle.rect.bottom() + frame.height > zone.rect.bottom() { return none }
    frame.y = obstacle.rect.bottom()
  }

  frame
}

// A quick test that rules out most frames on a crowded screen, by looking only at the highest rank
// that `best` covers and those above it.
fn plainly_covers_more(frame: Rect, best: Spot, obstacles: [Obstacle]) -> Bool {
  claim if result { worst_rank(frame, obstacles) >= top_rank(best.covered) }

  top = best.covered.first() else return obstacles.any(obstacle => frame.overlaps(obstacle.rect))
  var allowance = top.pixels
  for obstacle in obstacles {
    if obstacle.rank < top.rank or not frame.overlaps(obstacle.rect) { continue }
    pixels = frame.shared_pixels(obstacle.rect)
    if obstacle.rank > top.rank or pixels > allowance { return true }
    allowance -= pixels
  }

  false
}

fn spot_at(frame: Rect, home: Rect, zone: Zone, obstacles: [Obstacle]) -> Spot {
  claim result.frame == frame and result.is_measured(obstacles)

  travel = (frame.x - home.x).abs() + (frame.y - home.y).abs()
  lift = zone.rect.gap(zone.edge, frame)
  Spot { frame, covered: covered_by(frame, obstacles), detour: travel + lift_penalty * lift }
}

fn covered_by(frame: Rect, obstacles: [Obstacle]) -> List<Cover> {
  claim top_rank(result) == worst_rank(frame, obstacles)

  var covered = List<Cover>()
  for done, obstacle in obstacles {
    invariant top_rank(covered) == worst_rank(frame, obstacles[..done])
    invariant every cover in covered { cover.pixels <= done * max_coordinate * max_coordinate }

    if not frame.overlaps(obstacle.rect) { continue }
    pixels = frame.shared_pixels(obstacle.rect)
    at = covered.find_where(cover => cover.rank <= obstacle.rank) else covered.size
    if at < covered.size and covered[at].rank == obstacle.rank {
      covered[at].pixels += pixels
    } else {
      covered.insert(at, Cover { rank: obstacle.rank, pixels })
    }
  }

  covered
}

// A rectangle's extent on one axis. It includes `start`, and not `end`.
data Span { start: Coordinate, end: Int } where start <= end <= start + max_coordinate

fn across(rect: Rect) -> Span { Span { start: rect.x, end: rect.right() } }
fn down(rect: Rect) -> Span { Span { start: rect.y, end: rect.bottom() } }

// The positions on one axis that are worth trying for an item that has to stay within `track`.
fn stops(home: Span, track: Span, obstacles: [Span]) -> List<Int> {
  spec limit = track.end - (home.end - home.start)
  proved require track.start <= limit

  claim every stop in result { track.start <= stop <= limit }
  claim result.has(track.start)
  claim every obstacle in obstacles {
    if track.start <= obstacle.end <= limit { result.has(obstacle.end) }
  }

  length = home.end - home.start
  last = track.end - length
  var found = Set.of([home.start.clamp(track.start, last), track.start, last])
  for at, obstacle in obstacles {
    invariant found.has(track.start), every stop in found { track.start <= stop <= last }
    invariant every done in obstacles[..at] {
      if track.start <= done.end <= last { found.has(done.end) }
    }

    before = obstacle.start - length
    if track.start <= before <= last { found.add(before) }
    if track.start <= obstacle.end <= last { found.add(obstacle.end) }
  }

  found.keys()
}

// The rest is only for the claims.

// Below every rank that an obstacle can have.
spec fn no_rank() -> Int { Int.min_value() - 1 }

// The highest rank that a frame covers.
pub spec fn worst_rank(frame: Rect, obstacles: [Obstacle]) -> Int {
  claim result >= no_rank()
  claim every each in obstacles {
    if frame.overlaps(each.rect) { each.rank <= result }
  }

  claim result == no_rank()
    or any each in obstacles { frame.overlaps(each.rect) and each.rank == result }

  last = obstacles.last() else return no_rank()
  rest = worst_rank(frame, obstacles[..obstacles.size - 1])
  if frame.overlaps(last.rect) { max(rest, last.rank) } else { rest }
}

pub spec fn is_no_worse(frame: Rect, rival: Rect, obstacles: [Obstacle]) -> Bool {
  worst_rank(frame, obstacles) <= worst_rank(rival, obstacles)
}

pub spec fn is_free(frame: Rect, obstacles: [Obstacle]) -> Bool {
  every each in obstacles { not frame.overlaps(each.rect) }
}

pub spec fn is_top_down(obstacles: [Obstacle]) -> Bool {
  every at in 0..obstacles.size {
    every earlier in 0..at { obstacles[earlier].rect.y <= obstacles[at].rect.y }
  }
}

pub spec fn fits(frame: Rect, zone: Zone) -> Bool {
  frame.width <= zone.rect.width and frame.height <= zone.rect.height
}

pub spec fn is_spot_in(zone: Zone, home: Rect, frame: Rect) -> Bool {
  frame.width == home.width and frame.height == home.height and zone.rect.contains(frame)
}

pub spec fn is_unbeaten_in(zone: Zone, frame: Rect, obstacles: [Obstacle]) -> Bool {
  every rival: Rect {
    if is_spot_in(zone, frame, rival) { is_no_worse(frame, rival, obstacles) }
  }
}

spec fn top_rank(covered: [Cover]) -> Int {
  if covered.size == 0 { no_rank() } else { covered[0].rank }
}

spec fn Spot.is_measured(self, obstacles: [Obstacle]) -> Bool {
  top_rank(@covered) == worst_rank(@frame, obstacles)
}

spec fn Spot.improves_on(
  self,
  before: Spot,
  zone: Zone,
  home: Rect,
  obstacles: [Obstacle],
) -> Bool {
  @is_measured(obstacles)
    and is_no_worse(@frame, before.frame, obstacles)
    and (@frame == before.frame or is_spot_in(zone, home, @frame))
}

// Where an item stops if it slides back toward `start` until it reaches the end of any obstacle.
spec fn slid_back(position: Int, start: Int, obstacles: [Span]) -> Int {
  claim start <= result <= max(start, position)
  claim result == start or any each in obstacles { each.end == result }
  claim every each in obstacles { each.end <= result or each.end > position }

  last = obstacles.last() else return start
  rest = slid_back(position, start, obstacles[..obstacles.size - 1])
  if rest < last.end <= position { last.end } else { rest }
}
