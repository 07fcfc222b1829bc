// The terms that the calls' claims are written in. Nothing here is compiled.
part of floating

// Whether every item but one is as it was, along with any gesture that's holding it.
spec fn Layout.leaves_others_alone(self, before: Layout, id: Str) -> Bool {
  every other: Text {
    if other != id {
      identical(@items.get(other), before.items.get(other))
        and identical(@holds.get(other), before.holds.get(other))
    }
  }
}

// Whether every other item has the same frame, form, status, reasons and covers as before, and this
// one has the same frame.
spec fn Layout.places_others_as(self, before: Layout, id: Str) -> Bool {
  opaque

  if @placements() returns now {
    if before.placements() returns earlier {
      now.size == earlier.size and every at, was in earlier {
        if was.id == id { now[at].frame == was.frame } else { identical(now[at], was) }
      }
    }
  }
}

// An item is picked up in the form that it's shown in, and from behind any edge that it's over.
// It's pushed over no other edge, unless the finger moves toward that.
spec fn Layout.picks_up(self, id: Str, shown: Placement) -> Bool {
  @holds.get(id) is some(now) and now.form == shown.form and every edge: Edge {
    is_over = rules.is_over(@screen, edge, shown.frame)
    (now.behind == edge) == is_over
      and if @counts_as_pushed(id, edge) { is_over or rules.outward(edge, now.translation) > 0 }
  }
}

// A gesture that had begun keeps the edge that it began behind, and pushes its item only over an
// edge that the finger moves toward.
spec fn Layout.continues_gesture(self, before: Layout, id: Str) -> Bool {
  if before.holds.get(id) is some(was) {
    @holds.get(id) is some(now) and now.behind == was.behind and every edge: Edge {
      if @counts_as_pushed(id, edge) {
        before.counts_as_pushed(id, edge)
          or rules.outward(edge, now.translation) > rules.outward(edge, was.translation)
      }
    }
  }
}

// The totals of an item's gesture so far.
spec fn Layout.translation(self, id: Str) -> Vector {
  @holds.get(id)?.translation else Vector(0, 0)
}

spec fn Layout.scale(self, id: Str) -> F64 { @holds.get(id)?.scale else 1.0 }

// An item that the person has brought out counts as that until a call leaves it clear.
spec fn Layout.is_brought_out(self, id: Str) -> Bool { @brought_out.has(id) and not @is_clear(id) }

// Whether an item covers nothing while no item is held.
spec fn Layout.is_clear(self, id: Str) -> Bool {
  @holds.is_empty()
    and any placement in @placements() { placement.id == id and placement.covers.size == 0 }
}

spec fn Layout.is_dragged(self, id: Str) -> Bool {
  @holds.get(id) is some(hold) and hold.is_dragged
}

spec fn Layout.is_resting(self, id: Str) -> Bool {
  @holds.get(id) is some(hold) and hold.rest is not none
}

spec fn Layout.is_sliding(self, id: Str, edge: Edge) -> Bool {
  @holds.get(id) is some(hold)
    and @items.get(id) is some(item)
    and is_slide(@screen, item, hold, edge)
}

// Whether a tucked or hidden item has only been slid along an edge where it may tuck.
spec fn is_slide(screen: Screen, item: Item, hold: Hold, edge: Edge) -> Bool {
  hold.is_sliding(screen, item, edge) and hold.counts_as_tucked(item) and item.can_tuck(edge)
}

spec fn Layout.counts_as_pushed(self, id: Str, edge: Edge) -> Bool {
  @holds.get(id) is some(hold)
    and @items.get(id) is some(item)
    and hold.counts_as_pushed(@screen, item, edge)
}

// An item that was let go, as it was before and as it is now.
spec data Release {
  screen: Screen,
  hold: Hold,
  velocity: Vector,
  was: Item,
  now: Item,
  was_brought_out: Bool,
  is_brought_out: Bool,
} where was.is_valid()

// This is none if the item wasn't held.
spec fn Layout.release_since(self, before: Layout, id: Str, velocity: Vector) -> Release? {
  hold = try before.holds.get(id)
  Release {
    screen: @screen,
    hold,
    velocity,
    was: before.items[id],
    now: try @items.get(id),
    was_brought_out: before.brought_out.has(id),
    is_brought_out: @brought_out.has(id),
  }
}

// Where the item was as it was let go.
spec fn Release.frame(self) -> Rect { @hold.frame(@screen, @was) }

spec fn Release.unpinched_size(self) -> Dimensions { @hold.unpinched_size(@screen, @was) }

// Whether it ends a drag, with the finger outside the slop.
spec fn Release.is_drop(self) -> Bool {
  @hold.is_dragged and not rules.is_within_slop(@screen, @hold.translation)
}

spec fn Release.changes_only_home_and_zoom(self) -> Bool {
  identical(@now, Item { ..@was, home: @now.home, zoom: @now.zoom })
}

spec fn Release.keeps_home_after_tap_or_put_back(self) -> Bool {
  if not @hold.is_dragged or rules.is_put_back(@screen, @hold.translation, @velocity) {
    @now.home == @was.home
  }
}

// An item tucks only behind an edge that it was over when it was let go, and not just because of a
// pinch, unless it was tucked already and has hardly been moved.
spec fn Release.tucks_only_where_pushed(self) -> Bool {
  if @now.home is :tucked(edge, _) {
    (rules.is_over(@screen, edge, @frame())
        and rules.is_over_at_size(@screen, edge, @frame(), @unpinched_size())
        and @hold.is_pushed_over(@screen, @was, edge))
      or (@now.home == @was.home and not @is_drop())
  }
}

spec fn Release.tucks_if_hidden_enough(self) -> Bool {
  if @is_drop() {
    homes.tucks_as_it_should(@hold, @screen, @was, @velocity, @now.home)
  }
}

// A tucked item that has only been slid stays tucked, unless it's thrown or is wholly in view. A
// hidden one that's put back is left as it was.
spec fn Release.leaves_a_slide_tucked(self) -> Bool {
  every edge: Edge {
    if is_slide(@screen, @was, @hold, edge)
        and rules.is_over(@screen, edge, @frame())
        and @velocity == Vector(0, 0) {
      @now.home is :tucked(_, _)
        or (@hold.form is :hidden
          and not @is_drop()
          and @now.home == @was.home
          and (not @is_brought_out or @was_brought_out))
    }
  }
}

// An item never hides itself as a drop or a throw parks it.
spec fn Release.stays_in_view_if_parked(self, shown: Placement) -> Bool {
  if @hold.is_dragged
      and rules.is_drop_or_throw(@screen, @hold.translation, @velocity)
      and @now.home is not :tucked(_, _) {
    not shown.is_tucked and (not @now.may_hide or @is_brought_out)
  }
}

// An item that was picked up in view never hides itself as it's left with a higher zoom.
spec fn Release.stays_in_view_if_spread(self, shown: Placement) -> Bool {
  if not @hold.counts_as_tucked(@was) and @now.zoom > @was.zoom {
    shown.form is not :hidden and (not @was.may_hide or @is_brought_out)
  }
}

// A new zoom takes a pinch that changed the size that the item was held at. It changes the item's
// usual size too, unless the item had shrunk. Spreading never lowers it.
spec fn Release.zooms_only_by_a_visible_pinch(self) -> Bool {
  if @now.zoom != @was.zoom {
    not @frame().has_size(@unpinched_size())
      and (@screen.size_of(@now) != @screen.size_of(@was) or @hold.form is :shrunk(_))
      and (@hold.scale < 1.0 or (@hold.scale > 1.0 and @now.zoom > @was.zoom))
  }
}

// An item that's shown smaller than its zoom loses that zoom only to a pinch that's plainly meant.
spec fn Release.keeps_zoom_after_slight_pinch(self) -> Bool {
  is_shown_small = @hold.form is :shrunk(_) or @screen.fitted_zoom(@was, @was.zoom) < @was.zoom
  if is_shown_small and @now.zoom < @was.zoom {
    rules.is_plainly_smaller(@screen, @frame(), @unpinched_size())
  }
}
