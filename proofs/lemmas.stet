// Steps in the proofs of the calls' claims. Nothing here is compiled.
part of floating

// Whether the list of items that were brought out has just those that still counted as that before.
spec fn Layout.lists_what_is_out_in(self, before: Layout) -> Bool {
  every id: Text { @brought_out.has(id) == before.is_brought_out(id) }
}

// Whether this is a resting touch that has the item just where it's shown now.
spec fn Layout.leaves_in_place(self, id: Str, hold: Hold) -> Bool {
  @items.get(id) is some(item)
    and hold.rest is not none
    and if @holds.get(id) is some(was) {
      hold.rest == was.rest and hold.shown_frame(@screen, item) == was.shown_frame(@screen, item)
    } else {
      every shown in @placements() {
        if shown.id == id {
          hold.rest == shown.rest() and hold.shown_frame(@screen, item) == shown.frame
        }
      }
    }
}

proof fn is_in_sight(screen: Screen, floater: Floater, areas: [Area], placement: Placement) {
  require rules.is_well_placed(screen, floater, areas, placement)
  require if floater.held is some(frame) { frame.overlaps(screen.bounds) }

  claim rules.covers(screen, placement.frame, screen.bounds)
}

proof fn rests_quietly(before: Layout, after: Layout, id: Str) {
  require identical(after, Layout { ..before, holds: after.holds, brought_out: after.brought_out })
  require after.leaves_others_alone(before, id)
  require after.holds.get(id) is some(hold) and before.leaves_in_place(id, hold)
  require after.lists_what_is_out_in(before)

  claim after.places_others_as(before, id)

  if before.placements() returns _ and after.placements() returns _ {
    was = before.placements()
    now = after.placements()
    prove every at, entry in before.items.entry_list() { was[at].id == entry.key }
    prove every at, entry in before.items.entry_list() {
      if before.is_clear(entry.key) { was[at].covers.size == 0 }
    }

    prove every at, entry in before.items.entry_list() {
      arrange.is_as_placed(
        before.floater(entry.key, entry.value),
        was[at],
        after.floater(entry.key, entry.value),
      )
    }

    arrange.keeps_others_still(
      before.screen,
      before.floaters(),
      after.floaters(),
      before.areas,
      was,
      now,
    )
  }
}
