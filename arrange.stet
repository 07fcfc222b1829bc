// Decides where every item goes, and why. The answer depends only on how things are now, so an item
// has no temporary spot to forget when its way home clears.
part stillness

import ./geometry { Dimensions, Rect }
import ./item { Form, Item, Zoom }
import ./rules
import ./screen as screens { Screen }
import ./search { Obstacle }
import ./spots { home_of, is_allowed_spot, is_hidden_spot, is_spot_at_zoom }

// An area with a higher rank matters more.
pub type Rank = Int where it >= 0

// Covering another item is better than covering any area.
const item_rank = -1

pub data Area { name: Text, rect: Rect, rank: Rank }

// Where a resting touch found its item, which decides the item's turn to be placed.
pub type Rest = at_clear_home | elsewhere

// `held` is the frame that a person is holding the item in, and `rest` is none unless that touch is
// resting. An item that they've brought out doesn't hide.
pub data Floater { id: Text, item: Item, held: Rect?, rest: Rest?, is_brought_out: Bool }
  where item.allows(item.home) and item.has_valid_zoom()

// A held item is in nobody's way once its touch stops resting, or the others would scatter as it
// passed.
fn Floater.is_ignored(self) -> Bool { @held is not none and @rest is none }

// An area by its name, or another item by its id.
pub type Obstruction = area(Text) | item(Text)

// `displaced` lists what's in the way at the item's home, starting with the highest rank.
pub type Status = at_home | held | displaced(List<Obstruction>)

pub data Placement {
  id: Text,
  frame: Rect,
  // The part of the frame that's on the screen. For a tucked item, that's its handle.
  visible: Rect,
  is_tucked: Bool,
  status: Status,
  // What the item couldn't avoid. When two items overlap, the one that gave way lists the other.
  covers: List<Obstruction>,
  // Whether it has made room because no spot was free. It's `usual` for a held item.
  form: Form = :usual,
}

// The rest that a touch begins with, if it picks an item up from here.
internal fn Placement.rest(self) -> Rest {
  if @status is :at_home and @covers.is_empty() { :at_clear_home } else { :elsewhere }
}

// Where an item goes, and what it does to fit there.
data Target { frame: Rect, form: Form = :usual }

data Blocker { source: Obstruction, obstacle: Obstacle }

pub fn arrange(screen: Screen, floaters: [Floater], areas: [Area]) -> List<Placement> {
  claim result.size == floaters.size
  claim every index, floater in floaters {
    rules.is_well_placed(screen, floater, areas, result[index])
  }

  claim every index, floater in floaters {
    rules.has_true_reasons(screen, floaters, floater.item, areas, result, index)
  }

  claim every index, floater in floaters {
    rules.gives_way_only_if_it_must(screen, floaters, floater.item, areas, result, index)
  }

  claim every index, floater in floaters {
    rules.takes_a_free_spot_if_it_can(screen, floaters, floater, areas, result, index)
  }

  claim every at in 0..result.size {
    every earlier in 0..at { rules.lists_any_overlap(screen, result[earlier], result[at]) }
  }

  claim every index in 0..result.size {
    rules.has_true_covers(screen, floaters, areas, result, index)
  }

  claim is_arrangement(screen, floaters, areas, result)

  board = settled_board(screen, floaters, areas)
  placements = board.settled.map(entry => {
    with_all_covers(entry else panic("every item has been settled"), board.blockers)
  })

  prove every index, placement in placements {
    every covered in placement.covers {
      is_blocking(screen, placement.frame, floaters, areas, board.settled, index, covered)
    }
  } by {
    if placement.status is :held { blocks_all_it_overlaps(board, index, placement.frame) }
  }

  prove is_outcome(board.settled, board.blockers, placements)
  placements
}

fn settled_board(screen: Screen, floaters: [Floater], areas: [Area]) -> Board {
  claim result.screen == screen
    and identical(result.floaters, floaters)
    and identical(result.areas, areas)
  claim every entry in result.settled { entry is not none }
  claim every index, floater in floaters {
    has_had_its_turn(screen, floaters, floater, areas, result.settled, index)
  }

  claim is_played_out(screen, floaters, areas, result.settled, result.blockers)

  var board = Board {
    screen,
    floaters,
    areas,
    blockers: areas.map(area => blocker(screen, :area(area.name), area.rect, area.rank)),
    settled: List.filled(floaters.size, none),
  }

  spec var early: List<List<Blocker>> = [board.blockers]

  // Items whose homes are clear go first, so that a displaced item never takes one of those.
  for index, floater in floaters {
    invariant every at, entry in board.settled {
      if entry is some(placement) {
        at < index and rules.has_a_clear_home(floaters, at, placement)
      }
    }

    invariant every done in 0..index {
      has_had_its_turn(screen, floaters, floaters[done], areas, board.settled, done)
    }

    invariant early.size == index + 1 and identical(early[index], board.blockers)
    invariant is_first_pass(screen, floaters, areas, early, board.settled)
    invariant every at in 0..index {
      (board.settled[at] is not none) == goes_first(screen, floaters[at], early[at])
    }

    if goes_first(screen, floater, board.blockers) { board.settle(index) }
    spec early = early + [board.blockers]
  }

  spec var late: List<List<Blocker>> = [board.blockers]
  for index in 0..floaters.size {
    invariant every done in 0..index { board.settled[done] is not none }
    invariant every done in 0..floaters.size {
      has_had_its_turn(screen, floaters, floaters[done], areas, board.settled, done)
    }

    invariant late.size == index + 1 and identical(late[index], board.blockers)
    invariant is_first_pass(screen, floaters, areas, early, board.settled)
    invariant is_second_pass(screen, floaters, areas, early, late, board.settled)
    invariant every at in index..floaters.size {
      (board.settled[at] is not none) == goes_first(screen, floaters[at], early[at])
    }

    board.settle(index)
    spec late = late + [board.blockers]
  }

  prove is_run(screen, floaters, areas, Run {
    early,
    late,
    settled: board.settled,
    blockers: board.blockers,
  })

  board
}

// An item under a resting touch keeps the turn that it had, so that the others stay as they were.
fn goes_first(screen: Screen, floater: Floater, blockers: [Blocker]) -> Bool {
  if floater.held is not none { return floater.rest is some(:at_clear_home) }
  not is_blocked_at(screen.home_frame(floater.item), blockers)
}

// A held item also lists the items that it's over which were placed after it.
fn with_all_covers(placement: Placement, blockers: [Blocker]) -> Placement {
  claim identical(result, Placement { ..placement, covers: result.covers })
  claim if placement.status is not :held { identical(result, placement) }
  claim if placement.status is :held {
    every covered in result.covers {
      covered != :item(placement.id) and is_source_at(placement.frame, blockers, covered)
    }
  }

  claim every each in blockers {
    if placement.status is :held and placement.frame.overlaps(each.obstacle.rect) {
      each.source == :item(placement.id) or result.covers.has(each.source)
    }
  }

  if placement.status is not :held { return placement }
  covers = obstructions_at(placement.frame, blockers).filter(each => each != :item(placement.id))
  Placement { ..placement, covers }
}

// An arrangement that's under way. `settled` has an entry for each floater.
type Board {
  screen: Screen,
  floaters: [Floater],
  areas: [Area],
  blockers: List<Blocker>,
  settled: List<Placement?>,
} where settled.size == floaters.size
  claim starts_with_areas(@screen, @blockers, @areas)
  claim every at in @areas.size..@blockers.size {
    any index in 0..@settled.size {
      stands_for(@screen, @blockers[at], @floaters, index, @settled[index])
    }
  }
  claim every index, entry in @settled {
    if entry is some(placement) {
      rules.is_well_placed(@screen, @floaters[index], @areas, placement)
    }
  }
  claim every index, entry in @settled {
    if entry is some(placement) and placement.status is :displaced(reasons) {
      every reason in reasons {
        is_blocking(
          @screen,
          home_of(@screen, @floaters[index].item),
          @floaters,
          @areas,
          @settled,
          index,
          reason,
        )
      }
    }
  }
  claim every index, entry in @settled {
    if entry is some(placement) {
      every covered in placement.covers {
        is_blocking(@screen, placement.frame, @floaters, @areas, @settled, index, covered)
      }
    }
  }
  claim every index, entry in @settled {
    if entry is some(placement) and placement.status is not :held {
      any each in @blockers { stands_for(@screen, each, @floaters, index, entry) }
    }
  }
  claim every at in 0..@settled.size {
    every earlier in 0..at {
      if @settled[earlier] is some(one) and @settled[at] is some(other) {
        rules.lists_any_overlap(@screen, one, other)
      }
    }
  }
  claim every index, entry in @settled {
    if entry is some(placement) {
      every rival: Rect {
        if rules.passes_over(@screen, @floaters[index], placement, rival) {
          is_taken(@screen, rival, @floaters, @areas, @settled, index)
        }
      }
    }
  }

// Places an item unless that's been done. It then blocks those that are placed after it.
fn Board.settle(edit self, index: Size) {
  require index < @settled.size

  claim @settled[index] is not none
  claim every at, entry in old @settled {
    if at != index or entry is not none { identical(@settled[at], entry) }
  }

  claim is_turn(
    @screen,
    @floaters[index],
    @areas,
    (old @settled)[index] is none,
    old @blockers,
    @blockers,
    @settled[index],
  )

  claim if (old @settled)[index] is none
      and @floaters[index].held is none
      and not is_blocked_at(home_of(@screen, @floaters[index].item), old @blockers) {
    @settled[index] is some(placed) and rules.keeps_its_home(placed)
  }

  if @settled[index] is not none { return }
  placement = place(@screen, @floaters[index], @blockers, proof_only(@areas))
  if not @floaters[index].is_ignored() {
    @blockers.push(blocker(@screen, :item(placement.id), placement.frame, item_rank))
  }

  @settled[index] = placement
}

fn place(
  screen: Screen,
  floater: Floater,
  blockers: [Blocker],
  areas: ProofOnly<[Area]>,
) -> Placement {
  proved require starts_with_areas(screen, blockers, areas)

  claim rules.is_well_placed(screen, floater, areas, result)
  claim if result.status is :displaced(reasons) {
    every reason in reasons {
      is_source_at(home_of(screen, floater.item), blockers, reason)
    }
  }

  claim every covered in result.covers { is_source_at(result.frame, blockers, covered) }
  claim every each in blockers {
    if result.frame.overlaps(each.obstacle.rect) { result.covers.has(each.source) }
  }

  claim every rival: Rect {
    if rules.passes_over(screen, floater, result, rival) { is_blocked_at(rival, blockers) }
  }

  claim if floater.held is none and not is_blocked_at(home_of(screen, floater.item), blockers) {
    rules.keeps_its_home(result)
  }

  home = screen.home_frame(floater.item)
  Target { frame, form } = if floater.held is some(held) {
    Target { frame: held }
  } else {
    target(screen, floater, blockers)
  }

  // The search ranks blockers, and the rule speaks of areas.
  prove if floater.held is none {
    rules.covers_only_what_it_must(screen, floater, areas, frame)
  }

  status: Status = if floater.held is not none {
    :held
  } else if frame == home and form is :usual {
    :at_home
  } else {
    :displaced(obstructions_at(home, blockers))
  }

  Placement {
    id: floater.id,
    frame,
    visible: frame.clipped(screen.bounds),
    is_tucked: floater.held is none and (floater.item.home is :tucked(_, _) or form is :hidden),
    status,
    covers: obstructions_at(frame, blockers),
    form,
  }
}

// An item that has no free spot first shrinks, and then hides, as far as it may.
fn target(screen: Screen, floater: Floater, blockers: [Blocker]) -> Target {
  claim rules.may_use(screen, floater, result.form, result.frame)
  claim if not is_blocked_at(screen.home_frame(floater.item), blockers) {
    result.frame == screen.home_frame(floater.item) and result.form is :usual
  }

  claim every rival: Rect {
    if rules.is_usable_spot(screen, floater, rival) { is_no_worse(result.frame, rival, blockers) }
  }

  claim every form: Form {
    every rival: Rect {
      if rules.may_use(screen, floater, form, rival) and rules.is_preferred(form, result.form) {
        is_blocked_at(rival, blockers)
      }
    }
  }

  item = floater.item
  var best = Target { frame: target_frame(screen, item, blockers) }
  if item.home is :tucked(_, _) { return best }

  if item.may_shrink and is_blocked_at(best.frame, blockers) {
    best = shrunken_target(screen, item, blockers)
  }

  if item.may_hide
      and not floater.is_brought_out
      and is_blocked_at(best.frame, blockers)
      and hidden_frame(screen, item, blockers) is some(frame)
      and search.covers_less(frame, best.frame, obstacles_of(blockers)) {
    best = Target { frame, form: :hidden }
  }

  best
}

// An item that has no smaller size stays in its usual form.
fn shrunken_target(screen: Screen, item: Item, blockers: [Blocker]) -> Target {
  proved require item.is_valid(), item.may_shrink, item.home is not :tucked(_, _)

  claim result.form is not :hidden
    and spots.is_spot_in_form(screen, item, result.form, result.frame)
  claim is_best_at_any_zoom(screen, item, result.frame, blockers)

  zoom = largest_free_zoom(screen, item, blockers)
  frame = target_frame(screen, Item { ..item, zoom }, blockers)
  proof if zoom == item.min_zoom { smallest_is_best(screen, item, frame, blockers) }
  Target { frame, form: if frame.has_size(screen.size_of(item)) { :usual } else { :shrunk(zoom) } }
}

// This is none if the item can't tuck at any edge.
fn hidden_frame(screen: Screen, item: Item, blockers: [Blocker]) -> Rect? {
  claim if result is some(frame) { is_hidden_spot(screen, item, frame) }
  claim every rival: Rect {
    if is_hidden_spot(screen, item, rival) {
      result is some(frame) and is_no_worse(frame, rival, blockers)
    }
  }

  temporary_frame(screen, try item.as_if_tucked(), screen.home_frame(item), blockers)
}

// The zoom of the largest size that has a free spot, or `min_zoom` if none has. A free spot has one
// for each smaller size inside it, so this can bisect the lengths of the item's longer side.
fn largest_free_zoom(screen: Screen, item: Item, blockers: [Blocker]) -> Zoom {
  proved require item.is_valid()

  claim item.min_zoom <= result <= item.zoom
  claim result == item.min_zoom
    or has_unblocked_spot(screen, Item { ..item, zoom: result }, blockers)

  var obstacles = obstacles_of(blockers)
  obstacles.sort_with((a, b) => a.rect.y < b.rect.y)
  var zoom = item.min_zoom
  if not has_free_spot(screen, Item { ..item, zoom }, obstacles) { return zoom }

  var fitting = 0, too_long = screen.size_of(item).longer_side() + 1
  while too_long - fitting > 1 {
    // The zoom only ever rises to one that has a free spot.
    invariant zoom == item.min_zoom or has_unblocked_spot(screen, Item { ..item, zoom }, blockers)
    decreases too_long - fitting

    length = (fitting + too_long) / 2
    if has_free_spot(screen, Item { ..item, zoom: item.zoom_for(length) }, obstacles) {
      fitting = length
      zoom = item.zoom_for(length)
    } else {
      too_long = length
    }
  }

  zoom
}

fn has_free_spot(screen: Screen, item: Item, obstacles: [Obstacle]) -> Bool {
  proved require search.is_top_down(obstacles)

  claim if result {
    any frame: Rect {
      is_allowed_spot(screen, item, frame) and search.is_free(frame, obstacles)
    }
  }

  search.free_frame(screen.home_frame(item), screen.zones(item), obstacles) is not none
}

fn target_frame(screen: Screen, item: Item, blockers: [Blocker]) -> Rect {
  proved require item.allows(item.home)

  claim screen.is_allowed(item, result)
  claim if not is_blocked_at(screen.home_frame(item), blockers) {
    result == screen.home_frame(item)
  }

  claim every rival: Rect {
    if is_allowed_spot(screen, item, rival) { is_no_worse(result, rival, blockers) }
  }

  home = screen.home_frame(item)
  if not is_blocked_at(home, blockers) { return home }
  temporary_frame(screen, item, home, blockers)
}

// The best of the item's allowed spots, measured from `home`.
fn temporary_frame(screen: Screen, item: Item, home: Rect, blockers: [Blocker]) -> Rect {
  proved require item.allows(item.home), home.has_size(screen.size_of(item))

  claim screen.is_allowed(item, result)
  claim every rival: Rect {
    if is_allowed_spot(screen, item, rival) { is_no_worse(result, rival, blockers) }
  }

  best = search.best_frame(home, screen.zones(item), obstacles_of(blockers))
  spaced_out(screen, item, best, blockers) else best
}

const steps = [(0, 0), (0, -1), (0, 1), (-1, 0), (1, 0), (-1, -1), (1, -1), (-1, 1), (1, 1)]

// Steps back by the margin from whatever the frame touches, if there's room. Padding the obstacles
// before the search would be simpler, but would miss a free spot that's only just large enough.
fn spaced_out(screen: Screen, item: Item, frame: Rect, blockers: [Blocker]) -> Rect? {
  proved require screen.is_allowed(item, frame)

  claim if result is some(moved) {
    screen.is_allowed(item, moved) and not is_blocked_at(moved, blockers)
  }

  margin = screen.margin()
  for (across, down) in steps {
    moved = Rect { ..frame, x: frame.x + across * margin, y: frame.y + down * margin }
    if screen.is_allowed(item, moved) and not is_blocked_at(moved.grown(margin, margin), blockers) {
      return moved
    }
  }

  none
}

// Only what's on the screen can be covered.
fn blocker(screen: Screen, take source: Obstruction, rect: Rect, rank: Int) -> Blocker {
  claim result.source == old source and result.obstacle.rank == rank
  claim result.obstacle.rect == rect.clipped(screen.bounds)

  Blocker { source, obstacle: Obstacle { rect: rect.clipped(screen.bounds), rank } }
}

fn obstacles_of(blockers: [Blocker]) -> List<Obstacle> { blockers.map(each => each.obstacle) }

fn is_blocked_at(frame: Rect, blockers: [Blocker]) -> Bool {
  blockers.any(each => frame.overlaps(each.obstacle.rect))
}

fn obstructions_at(frame: Rect, blockers: [Blocker]) -> List<Obstruction> {
  claim (result.size > 0) == is_blocked_at(frame, blockers)
  claim every source in result { is_source_at(frame, blockers, source) }
  claim every each in blockers {
    if frame.overlaps(each.obstacle.rect) { result.has(each.source) }
  }

  var found = blockers.filter(each => frame.overlaps(each.obstacle.rect))
  found.sort_with((a, b) => a.obstacle.rank > b.obstacle.rank)
  found.map(each => each.source)
}

// The rest is only for the claims.

spec fn starts_with_areas(screen: Screen, blockers: [Blocker], areas: [Area]) -> Bool {
  blockers.size >= areas.size and every at, each in blockers {
    if at < areas.size {
      each.source == :area(areas[at].name)
        and each.obstacle.rank == areas[at].rank
        and each.obstacle.rect == areas[at].rect.clipped(screen.bounds)
    } else {
      each.obstacle.rank == item_rank
    }
  }
}

spec fn stands_for(
  screen: Screen,
  each: Blocker,
  floaters: [Floater],
  at: Int,
  entry: Placement?,
) -> Bool {
  entry is some(placement)
    and rules.takes_up_room(floaters, at, placement)
    and each.source == :item(placement.id)
    and each.obstacle.rect == placement.frame.clipped(screen.bounds)
}

spec fn is_source_at(frame: Rect, blockers: [Blocker], source: Obstruction) -> Bool {
  any each in blockers { each.source == source and frame.overlaps(each.obstacle.rect) }
}

spec fn is_no_worse(frame: Rect, rival: Rect, blockers: [Blocker]) -> Bool {
  every each in blockers {
    if frame.overlaps(each.obstacle.rect) {
      any other in blockers {
        rival.overlaps(other.obstacle.rect) and other.obstacle.rank >= each.obstacle.rank
      }
    }
  }
}

spec fn has_unblocked_spot(screen: Screen, item: Item, blockers: [Blocker]) -> Bool {
  any frame: Rect {
    is_allowed_spot(screen, item, frame) and not is_blocked_at(frame, blockers)
  }
}

spec fn is_best_at_any_zoom(screen: Screen, item: Item, frame: Rect, blockers: [Blocker]) -> Bool {
  every zoom: F64 {
    every rival: Rect {
      if is_spot_at_zoom(screen, item, zoom, rival) { is_no_worse(frame, rival, blockers) }
    }
  }
}

spec fn is_blocking(
  screen: Screen,
  frame: Rect,
  floaters: [Floater],
  areas: [Area],
  settled: [Placement?],
  index: Int,
  reason: Obstruction,
) -> Bool {
  (any area in areas { rules.is_area_in_way(screen, frame, area, reason) })
    or any at, entry in settled {
      at != index
        and entry is some(other)
        and rules.is_item_in_way(screen, frame, floaters, at, other, reason)
    }
}

spec fn is_taken(
  screen: Screen,
  frame: Rect,
  floaters: [Floater],
  areas: [Area],
  settled: [Placement?],
  index: Int,
) -> Bool {
  (any area in areas { rules.covers(screen, frame, area.rect) }) or any at, entry in settled {
    at != index and entry is some(other) and rules.stands_on(screen, floaters, at, other, frame)
  }
}

// What the first pass leaves true of an item: it has its home, or something with a better right to
// that place is there.
spec fn has_had_its_turn(
  screen: Screen,
  floaters: [Floater],
  floater: Floater,
  areas: [Area],
  settled: [Placement?],
  index: Int,
) -> Bool {
  home = home_of(screen, floater.item)
  floater.held is not none
    or (settled.get(index) is some(some(own)) and rules.keeps_its_home(own))
    or (any area in areas { rules.covers(screen, home, area.rect) })
    or any at, entry in settled {
      at < index
        and entry is some(other)
        and rules.has_a_clear_home(floaters, at, other)
        and rules.covers(screen, home, other.frame)
    }
}

// Each blocker but an item's own stands for an area or for another item.
proof fn blocks_all_it_overlaps(board: Board, index: Int, frame: Rect) {
  claim if board.settled.get(index) is some(some(own)) {
    every each in board.blockers {
      if each.source != :item(own.id) and frame.overlaps(each.obstacle.rect) {
        is_blocking(
          board.screen, frame, board.floaters, board.areas, board.settled, index, each.source,
        )
      }
    }
  }
}

// Each larger spot has one of the smallest size inside it, which covers no more.
proof fn smallest_is_best(screen: Screen, item: Item, frame: Rect, blockers: [Blocker]) {
  spec smallest = Item { ..item, zoom: item.min_zoom }

  require item.is_valid(), item.home is not :tucked(_, _)
  require every rival: Rect {
    if is_allowed_spot(screen, smallest, rival) { is_no_worse(frame, rival, blockers) }
  }

  claim is_best_at_any_zoom(screen, item, frame, blockers)

  prove every zoom: F64 {
    every rival: Rect {
      if is_spot_at_zoom(screen, item, zoom, rival) { is_no_worse(frame, rival, blockers) }
    }
  } by {
    screens.shrinks_with_zoom(screen, item, item.min_zoom, zoom)
    Dimensions { width, height } = screen.size_of(smallest)
    first = Rect { ..rival, width, height }
    last = Rect { ..first, x: rival.right() - width, y: rival.bottom() - height }
    prove is_allowed_spot(screen, smallest, first) or is_allowed_spot(screen, smallest, last)
  }
}
