// What a Layout holds, and what every call keeps true of it.
part of floating

// One screen, the items that float on it, and the areas that they keep clear.
pub type Layout {
  screen: Screen,
  items: Map<Text, Item>,
  holds: Map<Text, Hold>,
  areas: List<Area>,
  // The items that may hide, but that the person has brought out. See `is_brought_out`.
  brought_out: Set<Text> = Set(),
}
  claim every _, item in @items { item.is_valid() }
  claim every id, _ in @holds { @items.has(id) }
  claim every _, hold in @holds { hold.rest is none or hold.scale == 1.0 }
  claim every at in 0..@areas.size {
    every earlier in 0..at { @areas[earlier].name != @areas[at].name }
  }
  // Only the person's own gesture changes a home.
  claim every pub method except [release, untuck] {
    every id, item in @items {
      if (old @items).get(id) is some(was) { item.home == was.home }
    }
  }
  claim every pub method except [remove] {
    every id, _ in old @items { @items.has(id) }
  }
  // The order of the items decides which of them gives way.
  claim every pub method except [add, remove] { @items.keys() == (old @items).keys() }
  claim every pub method except [add, remove, set_size, release, untuck] {
    identical(@items, old @items)
  }
  claim every pub method except [keep_clear, remove_area] { @areas == old @areas }
  claim every pub method except [set_screen] { @screen.bounds == old @screen.bounds }
  claim every pub method { @screen.settings == old @screen.settings }
  claim every pub method except [release, cancel, remove] {
    every id, _ in old @holds { @holds.has(id) }
  }
  claim every pub method except [
    drag,
    pinch,
    release,
    cancel,
    remove,
    set_screen,
    set_size,
    untuck,
  ] { identical(@holds, old @holds) }
  // A held item keeps the form that it was picked up in, unless a tap brings it out.
  claim every pub method except [untuck] {
    every id, hold in @holds {
      if (old @holds).get(id) is some(was) { hold.form == was.form }
    }
  }
  // Only the person brings an item out, and one that a call left clear may hide at the next change.
  // A new call that fails this has probably changed a field without going through `apply`.
  claim every pub method except [release, untuck] {
    identical(self, old self) or every id in @brought_out { (old self).is_brought_out(id) }
  }
  // An item stays out until then, unless it's removed.
  claim every pub method {
    every id in old @brought_out {
      if (old self).is_brought_out(id) {
        @brought_out.has(id) or ((old @items).has(id) and not @items.has(id))
      }
    }
  }
  claim every pub method except [drag, pinch] {
    every id, hold in @holds {
      (old @holds).get(id) is some(was) and hold.has_fingers_of(was)
    }
  }
  claim every pub method except [drag] {
    every id, _ in @holds {
      if @is_dragged(id) { (old self).is_dragged(id) }
    }
  }
  // Only fingers take a held item over an edge, which is where it can be tucked. A resize that has
  // brought it in may take it back over, if that's where one call would have left it.
  claim every pub method except [drag, pinch] {
    every id, hold in @holds {
      every edge: Edge {
        if hold.counts_as_over(@screen, @items[id], edge) {
          (old @holds)[id].counts_as_over(old @screen, (old @items)[id], edge)
        }
      }
    }
  }
  // Only a drag pushes an item over an edge, and `release` tucks it nowhere else. `picks_up`
  // covers a pinch that picks an item up.
  claim every pub method except [drag] {
    every id, _ in old @holds {
      every edge: Edge {
        if @counts_as_pushed(id, edge) { (old self).counts_as_pushed(id, edge) }
      }
    }
  }
  // A slide that `drag` has begun goes on until `release`, which leaves the item tucked.
  claim every pub method except [drag, pinch, release, cancel, remove, untuck] {
    every id, _ in old @holds {
      every edge: Edge {
        if (old self).is_sliding(id, edge) { @is_sliding(id, edge) }
      }
    }
  }
  claim every pub method {
    if fails { identical(self, old self) }
  }

// Whether an item has hidden itself, or had when it was picked up.
fn Layout.is_hiding(self, id: Str) -> Bool fails Problem {
  if @holds.get(id) is some(hold) { return hold.form is :hidden }
  @item(id) is some(item) and item.may_hide and @placement(id).form is :hidden
}

// A gesture starts from where the item is shown, which may not be its home.
fn Layout.hold_of(self, id: Str) -> Hold fails Problem {
  claim if succeeds and not @holds.has(id) {
    @items.get(id) is some(item) and result.starts_from(@screen, item, @placement(id).frame)
  }

  claim if succeeds and not @holds.has(id) {
    result.form == @placement(id).form
      and result.scale == 1.0
      and @placement(id).frame.has_size(result.unpinched_size(@screen, @items[id]))
  }

  claim if succeeds and not @holds.has(id) { @leaves_in_place(id, result) }

  if @holds.get(id) is some(hold) { return hold }
  shown = @placement(id)
  proof gesture.picks_up_as_shown(@screen, @items[id], shown.frame, shown.form, shown.rest())
  Hold(@screen, shown.frame, shown.form, shown.rest())
}

fn Layout.floaters(self) -> List<Floater> {
  claim result.size == @items.size
  claim every index, entry in @items.entry_list() {
    identical(result[index], @floater(entry.key, entry.value))
  }

  @items.map((id, item) => @floater(id, item))
}

fn Layout.floater(self, id: Str, item: Item) -> Floater {
  proved require item.is_valid()

  claim result.id == id and identical(result.item, item)
  claim result.is_brought_out == @brought_out.has(id)
  claim result.rest == @holds.get(id)?.rest
  claim if result.held is some(frame) {
    @holds.get(id) is some(hold)
      and frame == hold.shown_frame(@screen, item)
      and frame.overlaps(@screen.bounds)
  } else {
    not @holds.has(id)
  }

  held = @holds.get(id).map(hold => hold.shown_frame(@screen, item))
  Floater { id, item, held, rest: @holds.get(id)?.rest, is_brought_out: @brought_out.has(id) }
}
