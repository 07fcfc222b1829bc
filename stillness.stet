// Proves that a resting touch changes no other placement. It follows two arrangements turn by turn,
// one with the touch and one without, and shows that they have the same blockers all the way.
// Nothing here is compiled.
part of arrange

pub proof fn keeps_others_still(
  screen: Screen,
  before: [Floater],
  after: [Floater],
  areas: [Area],
  was: [Placement],
  now: [Placement],
) {
  require is_arrangement(screen, before, areas, was), is_arrangement(screen, after, areas, now)
  require is_only_rested_on(before, was, after)

  claim every at in 0..before.size {
    if after[at].held == before[at].held { identical(now[at], was[at]) }
  }

  prove every one: Run {
    every other: Run {
      if is_run(screen, before, areas, one)
          and is_outcome(one.settled, one.blockers, was)
          and is_run(screen, after, areas, other)
          and is_outcome(other.settled, other.blockers, now) {
        every at in 0..before.size {
          if after[at].held == before[at].held { identical(now[at], was[at]) }
        }
      }
    }
  } by {
    second_passes_agree(screen, before, after, areas, was, one, other, before.size)
  }
}

// Whether the items differ only by touches that rest on them just where they were placed, and by
// items that covered nothing no longer counting as brought out.
pub spec fn is_only_rested_on(
  before: [Floater],
  placements: [Placement],
  after: [Floater],
) -> Bool {
  placements.size == before.size
    and after.size == before.size
    and every at in 0..before.size { is_as_placed(before[at], placements[at], after[at]) }
}

pub spec fn is_as_placed(was: Floater, placement: Placement, now: Floater) -> Bool {
  now.id == was.id
    and identical(now.item, was.item)
    and if was.held is none and now.held is some(frame) {
      frame == placement.frame and now.rest == placement.rest()
    } else {
      now.held == was.held
        and now.rest == was.rest
        and (now.is_brought_out == was.is_brought_out
          or (was.is_brought_out and placement.covers.size == 0))
    }
}

// A record of an arrangement. `early` and `late` have the blockers before each item's turn in each
// of the two passes, and then after the last. The other fields are the Board's, at the end.
spec data Run {
  early: List<List<Blocker>>,
  late: List<List<Blocker>>,
  settled: List<Placement?>,
  blockers: List<Blocker>,
}

pub spec fn is_arrangement(
  screen: Screen,
  floaters: [Floater],
  areas: [Area],
  placements: [Placement],
) -> Bool {
  opaque

  any run: Run {
    is_run(screen, floaters, areas, run) and is_outcome(run.settled, run.blockers, placements)
  }
}

spec fn is_played_out(
  screen: Screen,
  floaters: [Floater],
  areas: [Area],
  settled: List<Placement?>,
  blockers: List<Blocker>,
) -> Bool {
  opaque

  any run: Run {
    is_run(screen, floaters, areas, run)
      and identical(run.settled, settled)
      and identical(run.blockers, blockers)
  }
}

spec fn is_outcome(
  settled: List<Placement?>,
  blockers: List<Blocker>,
  placements: [Placement],
) -> Bool {
  opaque

  blockers.size <= Size.max_items()
    and placements.size == settled.size
    and every at, entry in settled {
      entry is some(placed)
        and with_all_covers(placed, blockers) returns _
        and identical(placements[at], with_all_covers(placed, blockers))
    }
}

spec fn is_run(screen: Screen, floaters: [Floater], areas: [Area], run: Run) -> Bool {
  opaque

  run.late.size == floaters.size + 1
    and is_first_pass(screen, floaters, areas, run.early, run.settled)
    and is_second_pass(screen, floaters, areas, run.early, run.late, run.settled)
    and identical(run.blockers, run.late[floaters.size])
}

// This and the next describe a pass as far as it has got.
spec fn is_first_pass(
  screen: Screen,
  floaters: [Floater],
  areas: [Area],
  early: [List<Blocker>],
  settled: [Placement?],
) -> Bool {
  1 <= early.size <= floaters.size + 1
    and settled.size == floaters.size
    and fit_in_lists(early)
    and early[0].size == areas.size
    and starts_with_areas(screen, early[0], areas)
    and every at in 0..early.size - 1 {
      is_turn(
        screen,
        floaters[at],
        areas,
        goes_first(screen, floaters[at], early[at]),
        early[at],
        early[at + 1],
        settled[at],
      )
    }
}

spec fn is_second_pass(
  screen: Screen,
  floaters: [Floater],
  areas: [Area],
  early: [List<Blocker>],
  late: [List<Blocker>],
  settled: [Placement?],
) -> Bool {
  1 <= late.size <= early.size
    and early.size == floaters.size + 1
    and settled.size == floaters.size
    and fit_in_lists(early)
    and fit_in_lists(late)
    and identical(late[0], early[floaters.size])
    and every at in 0..late.size - 1 {
      is_turn(
        screen,
        floaters[at],
        areas,
        not goes_first(screen, floaters[at], early[at]),
        late[at],
        late[at + 1],
        settled[at],
      )
    }
}

spec fn fit_in_lists(stages: [List<Blocker>]) -> Bool {
  every stage in stages { stage.size <= Size.max_items() }
}

// What `Board.settle` does to the blockers, and to an item's entry.
spec fn is_turn(
  screen: Screen,
  floater: Floater,
  areas: [Area],
  is_due: Bool,
  before: List<Blocker>,
  after: List<Blocker>,
  entry: Placement?,
) -> Bool {
  opaque

  if not is_due { return identical(after, before) }
  before.size <= Size.max_items()
    and starts_with_areas(screen, before, areas)
    and place(screen, floater, before, proof_only(areas)) returns _
    and entry is some(placed)
    and identical(placed, place(screen, floater, before, proof_only(areas)))
    and if floater.is_ignored() {
      identical(after, before)
    } else {
      identical(after, before + [blocker(screen, :item(floater.id), placed.frame, item_rank)])
    }
}

proof fn first_passes_agree(
  screen: Screen,
  before: [Floater],
  after: [Floater],
  areas: [Area],
  was: [Placement],
  one: Run,
  other: Run,
  count: Int,
) {
  require is_run(screen, before, areas, one), is_run(screen, after, areas, other)
  require is_outcome(one.settled, one.blockers, was), is_only_rested_on(before, was, after)
  require 0 <= count <= before.size

  claim identical(one.early[count], other.early[count])
  claim every at in 0..count {
    goes_first(screen, before[at], one.early[at]) == goes_first(screen, after[at], other.early[at])
  }

  claim every at in 0..count {
    if goes_first(screen, before[at], one.early[at]) and after[at].held == before[at].held {
      identical(one.settled[at], other.settled[at])
    }
  }

  if count > 0 {
    at = count - 1
    first_passes_agree(screen, before, after, areas, was, one, other, at)
    is_first = goes_first(screen, before[at], one.early[at])
    shows_its_turn(screen, before, areas, one, was, at)
    turns_agree(
      screen,
      before[at],
      after[at],
      areas,
      is_first,
      one.early[at],
      one.early[at + 1],
      other.early[at + 1],
      one.settled[at],
      other.settled[at],
      was[at],
    )
  }
}

proof fn second_passes_agree(
  screen: Screen,
  before: [Floater],
  after: [Floater],
  areas: [Area],
  was: [Placement],
  one: Run,
  other: Run,
  count: Int,
) {
  require is_run(screen, before, areas, one), is_run(screen, after, areas, other)
  require is_outcome(one.settled, one.blockers, was), is_only_rested_on(before, was, after)
  require 0 <= count <= before.size

  claim identical(one.late[count], other.late[count])
  claim every at in 0..count {
    if after[at].held == before[at].held { identical(one.settled[at], other.settled[at]) }
  }

  first_passes_agree(screen, before, after, areas, was, one, other, before.size)
  if count > 0 {
    at = count - 1
    second_passes_agree(screen, before, after, areas, was, one, other, at)
    is_first = goes_first(screen, before[at], one.early[at])
    turns_agree(
      screen,
      before[at],
      after[at],
      areas,
      not is_first,
      one.late[at],
      one.late[at + 1],
      other.late[at + 1],
      one.settled[at],
      other.settled[at],
      was[at],
    )
  }
}

// A touch can tell from an item's placement which pass it was placed in.
proof fn shows_its_turn(
  screen: Screen,
  floaters: [Floater],
  areas: [Area],
  run: Run,
  placements: [Placement],
  index: Int,
) {
  require is_run(screen, floaters, areas, run), is_outcome(run.settled, run.blockers, placements)
  require 0 <= index < floaters.size

  claim if floaters[index].held is none {
    goes_first(screen, floaters[index], run.early[index]) == rules.keeps_its_home(placements[index])
  }

  home = screen.home_frame(floaters[index].item)
  stays_blocked(home, run.early, index, floaters.size)
  stays_blocked(home, run.late, 0, index)
}

proof fn stays_blocked(frame: Rect, stages: [List<Blocker>], from: Int, to: Int) {
  require 0 <= from <= to < stages.size, fit_in_lists(stages)
  require every at in from..to { stages[at].is_prefix_of(stages[at + 1]) }

  claim if is_blocked_at(frame, stages[from]) { is_blocked_at(frame, stages[to]) }

  if from < to { stays_blocked(frame, stages, from, to - 1) }
}

// An item that covers nothing is in the same place whether or not it counts as brought out.
proof fn turns_agree(
  screen: Screen,
  was: Floater,
  now: Floater,
  areas: [Area],
  is_due: Bool,
  blockers: List<Blocker>,
  one: List<Blocker>,
  other: List<Blocker>,
  one_entry: Placement?,
  other_entry: Placement?,
  shown: Placement,
) {
  require is_turn(screen, was, areas, is_due, blockers, one, one_entry)
  require is_turn(screen, now, areas, is_due, blockers, other, other_entry)
  require one_entry is some(placed) and (placed.status is :held or identical(shown, placed))
  require is_as_placed(was, shown, now)

  claim identical(one, other)
  claim if is_due and now.held == was.held { identical(one_entry, other_entry) }
}
