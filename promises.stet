// The terms that the calls' claims are written in. Nothing here is compiled.
part of floating

// Whether every item but one is as it was, along with any gesture that's holding it.
spec fn Layout.leaves_others_alone(self, before: Layout, id: Str) -> Bool {
  every other: Text {
    if other != id {
      identical(@items.get(other), before.items.get(other))
        and identical(@holds.get(other), before.holds.get(other))
    }
  }
}

// Whether every other item has the same frame, form, status, reasons and covers as before, and this
// one has the same frame.
spec fn Layout.places_others_as(self, before: Layout, id: Str) -> Bool {
  opaque

  if @placements() returns now {
    if before.placements() returns earlier {
      now.size == earlier.size and every at, was in earlier {
        if was.id == id { now[at].frame == was.frame } else { identical(now[at], was) }
      }
    }
  }
}

spec fn Layout.is_clear(self, id: Str) -> Bool {
  @holds.is_empty()
    and any placement in @placements() { placement.id == id and placement.covers.size == 0 }
}

spec fn Layout.is_dragged(self, id: Str) -> Bool {
  @holds.get(id) is some(hold) and hold.is_dragged
}

spec fn Layout.is_resting(self, id: Str) -> Bool {
  @holds.get(id) is some(hold) and hold.rest is not none
}

spec fn Layout.is_sliding(self, id: Str, edge: Edge) -> Bool {
  @holds.get(id) is some(hold)
    and @items.get(id) is some(item)
    and hold.is_sliding(@screen, item, edge)
    and hold.counts_as_tucked(item)
    and item.can_tuck(edge)
}

spec fn Layout.counts_as_pushed(self, id: Str, edge: Edge) -> Bool {
  @holds.get(id) is some(hold)
    and @items.get(id) is some(item)
    and hold.counts_as_pushed(@screen, item, edge)
}

spec fn Layout.is_held_over(self, id: Str, edge: Edge) -> Bool {
  @holds.get(id) is some(hold)
    and @items.get(id) is some(item)
    and rules.is_over(@screen, edge, hold.frame(@screen, item))
}
