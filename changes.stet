// The one path by which a Layout changes. A call checks its arguments, works out one Change, and
// passes it to `apply`, which keeps track of the items that have been brought out.
part of floating

type Change =
  | screen(Screen)
  | area(Area)
  | area_removed(Str)
  | item_added(Str, Item)
  | item_resized(Str, Dimensions)
  | item_removed(Str)
  | held(Str, Hold)
  | released(id: Str, item: Item, is_brought_out: Bool)
  | canceled(Str)
  | untucked(Str, Home)

// This is inline so that each call's copy has only its own case.
inline fn Layout.apply(edit self, take change: Change) {
  proved require @can_apply(change)

  claim if old change is :held(id, hold) and (old self).leaves_in_place(id, hold) {
    @places_others_as(old self, id)
  }

  spec before = self
  @forget_clear_items()
  match take change {
    :screen(screen) => @carry_holds_to(screen)
    :area(area) => if @areas.find_where(other => other.name == area.name) is some(at) {
      @areas[at] = area
    } else {
      @areas.push(area)
    }
    :area_removed(name) => @areas.retain(area => area.name != name)
    :item_added(id, item) => @items[id] = item
    :item_resized(id, size) => {
      was = @items[id]
      item = Item { ..was, size }
      if edit @holds.get(id) is some(hold) { hold.carry_over(@screen, was, @screen, item) }
      @items[id] = item
    }
    :item_removed(id) => {
      @items.retain((other, _) => other != id)
      _ = @holds.swap_remove(id)
      _ = @brought_out.swap_remove(id)
    }
    :held(id, hold) => {
      @holds[id] = hold
      proof if before.leaves_in_place(id, @holds[id]) { rests_quietly(before, self, id) }
    }
    :released(id, item, is_brought_out) => {
      _ = @holds.swap_remove(id)
      @items[id] = item
      if is_brought_out { @bring_out(id) }
    }
    :canceled(id) => _ = @holds.swap_remove(id)
    :untucked(id, home) => {
      @items[id].home = home
      if edit @holds.get(id) is some(hold) { hold.clear_hidden_form() }
      @bring_out(id)
    }
  }
}

fn Layout.bring_out(edit self, id: Str) {
  proved require @items.has(id)

  if @items[id].may_hide { @brought_out.add(id) }
}

// An item that covers nothing has no need to hide, so it can stay on the list until the layout next
// changes. Waiting until then saves `release` and `cancel` from working out the placements.
fn Layout.forget_clear_items(edit self) {
  claim identical(self, Layout { ..old self, brought_out: @brought_out })
  claim @lists_what_is_out_in(old self)

  if @brought_out.is_empty() or not @holds.is_empty() { return }
  for placement in @placements() {
    if placement.covers.is_empty() { _ = @brought_out.swap_remove(placement.id) }
  }
}

fn Layout.carry_holds_to(edit self, screen: Screen) {
  for id, item in @items {
    invariant every other, hold in @holds {
      (old @holds).get(other) is some(was)
        and hold.has_fingers_of(was)
        and hold.form == was.form
        and if _rest.has(other) {
          identical(hold, was)
        } else {
          @items.get(other) is some(done)
            and every edge: Edge {
              if was.is_sliding(@screen, done, edge) { hold.is_sliding(screen, done, edge) }
            }
            and every edge: Edge {
              if hold.counts_as_over(screen, done, edge) { was.counts_as_over(@screen, done, edge) }
            }
            and every edge: Edge {
              if hold.counts_as_pushed(screen, done, edge) {
                was.counts_as_pushed(@screen, done, edge)
              }
            }
        }
    }

    if edit @holds.get(id) is some(hold) { hold.carry_over(@screen, item, screen, item) }
  }

  @screen = screen
}

// What a call has to check before it applies a change.
spec fn Layout.can_apply(self, change: Change) -> Bool {
  match change {
    :screen(_) | :area(_) | :area_removed(_) | :item_removed(_) | :canceled(_) => true
    :item_added(_, item) => item.is_valid()
    :item_resized(id, _) => @items.has(id)
    :held(id, hold) => @items.has(id) and (hold.rest is none or hold.scale == 1.0)
    :released(_, item, _) => item.is_valid()
    :untucked(id, home) => @items.get(id) is some(item) and spots.is_allowed_home(item, home)
  }
}
