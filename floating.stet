// Parks small floating videos and buttons along the edges of a screen, and moves them clear of
// keyboards and toolbars for as long as those are in the way. If no spot is free, an item can
// shrink or hide for the time being.
//
// Tell a Layout what happens, and then ask it for `placements()`. It draws nothing and keeps no
// time, so animating an item toward its rectangle is up to you.
//
// This file has the calls, and what each one promises. layout.stet has what all of them keep true,
// promises.stet defines the terms, and changes.stet carries the calls out.

pub module

part changes, layout, promises, proofs/lemmas

must not panic

import ./arrange { Area, Floater }
import ./geometry
import ./gesture { Hold }
import ./homes
import ./item as items
import ./rules
import ./screen as screens { Screen }
import ./spots

pub type Coordinate = geometry.Coordinate
pub type Corner = geometry.Corner
pub type Dimensions = geometry.Dimensions
pub type Distance = geometry.Distance
pub type Edge = geometry.Edge
pub type Length = geometry.Length
pub type Rect = geometry.Rect
pub type Vector = geometry.Vector

pub type EdgeUse = items.EdgeUse
pub type Edges = items.Edges
pub type Form = items.Form
pub type Fraction = items.Fraction
pub type Home = items.Home
pub type Item = items.Item
pub type Snap = items.Snap
pub type Zoom = items.Zoom
pub type Settings = screens.Settings

pub type Obstruction = arrange.Obstruction
pub type Placement = arrange.Placement
pub type Rank = arrange.Rank
pub type Status = arrange.Status

// A call that fails changes nothing.
pub type Problem =
  | unusable_screen(Rect)
  | unknown_item(Text)
  | duplicate_item(Text)
  | home_not_allowed(Text)
  | invalid_zoom(Text)
  | invalid_scale(F64)

Problem is Shown {
  fn text(self) -> Text {
    match self {
      :unusable_screen(bounds) => {
        "the screen {bounds} is empty, or reaches past ±{screens.max_screen_coordinate}"
      }
      :unknown_item(id) => "there's no item called {id}"
      :duplicate_item(id) => "there's already an item called {id}"
      :home_not_allowed(id) => "the home of {id} isn't one that its edges and snap allow"
      :invalid_zoom(id) => "{id} needs a finite zoom, with 0 < min_zoom <= zoom <= max_zoom"
      :invalid_scale(scale) => "a pinch can't have a scale of {scale}"
    }
  }
}

pub fn Layout.new(bounds: Rect, settings: Settings = Settings {}) -> Layout fails Problem {
  claim succeeds == spots.is_usable_screen(bounds)
  claim if succeeds {
    result.screen.bounds == bounds
      and result.screen.settings == settings
      and result.items.is_empty()
      and result.areas.is_empty()
  }

  if not screens.is_usable(bounds) { fail :unusable_screen(bounds) }
  Layout { screen: Screen { bounds, settings }, items: Map(), holds: Map(), areas: [] }
}

// Call this when the screen rotates or is resized.
pub fn Layout.set_screen(edit self, bounds: Rect) fails Problem {
  claim if spots.is_usable_screen(bounds) { succeeds and @screen.bounds == bounds } else { fails }

  if not screens.is_usable(bounds) { fail :unusable_screen(bounds) }
  if bounds != @screen.bounds { @apply(:screen(Screen { ..@screen, bounds })) }
}

// Adds an area for items to avoid, or replaces the one that has this name.
pub fn Layout.keep_clear(edit self, name: Str, rect: Rect, rank: Rank = 0) {
  claim any kept in @areas {
    kept.name == name and kept.rect == rect and kept.rank == rank
  }

  // Nothing is left of the area that it replaces, or an item would never go home.
  claim every kept in @areas {
    if kept.name == name { kept.rect == rect and kept.rank == rank } else { (old @areas).has(kept) }
  }

  claim every kept in old @areas { kept.name == name or @areas.has(kept) }

  @apply(:area(Area { name, rect, rank }))
}

// It's fine if there's no such area, since a system may say twice that its keyboard has gone.
pub fn Layout.remove_area(edit self, name: Str) {
  claim @areas == (old @areas).filter(area => area.name != name)

  @apply(:area_removed(name))
}

// When two items want the same place, the one that was added first gets it.
pub fn Layout.add(edit self, id: Str, item: Item) fails Problem {
  claim succeeds == (not (old @items).has(id) and item.is_valid())
  claim if succeeds { identical(@item(id), some(item)) and not @holds.has(id) }
  claim if succeeds { @items.keys() == (old @items).keys() + [id] }
  claim @leaves_others_alone(old self, id)

  if @items.has(id) { fail :duplicate_item(id) }
  if not item.allows(item.home) { fail :home_not_allowed(id) }
  if not item.has_valid_zoom() { fail :invalid_zoom(id) }
  @apply(:item_added(id, item))
}

// Changes an item's size before its zoom, as when the other end of a call turns their camera.
pub fn Layout.set_size(edit self, id: Str, size: Dimensions) fails Problem {
  claim succeeds == (old @items).has(id)
  claim if (old self).item(id) is some(was) { identical(@item(id), some(Item { ..was, size })) }
  claim @leaves_others_alone(old self, id)

  item = @item(id) else fail :unknown_item(id)
  if size != item.size { @apply(:item_resized(id, size)) }
}

pub fn Layout.remove(edit self, id: Str) fails Problem {
  claim succeeds == (old @items).has(id)
  claim @items.keys() == (old @items).keys().filter(other => other != id)
  claim @leaves_others_alone(old self, id)

  if not @items.has(id) { fail :unknown_item(id) }
  @apply(:item_removed(id))
}

// Picks an item up if it isn't held yet, and moves it. `translation` is how far the finger has come
// since the gesture began. Nothing moves until that leaves the slop, or a pinch changes the scale.
pub fn Layout.drag(edit self, id: Str, translation: Vector) fails Problem {
  claim succeeds == (old @items).has(id)
  claim if succeeds and not (old @holds).has(id) { @picks_up(id, (old self).placement(id)) }
  claim @continues_gesture(old self, id)
  claim if @is_resting(id) { @places_others_as(old self, id) }
  claim if succeeds {
    @holds[id].translation == translation and identical(@holds[id].scale, (old self).scale(id))
  }

  // A touch is a tap until it first leaves the slop, and a drag from then on. Only a drag lets
  // `release` change a home.
  claim if succeeds {
    @is_dragged(id) == ((old self).is_dragged(id) or not rules.is_within_slop(@screen, translation))
  }

  // It rests until then too, unless a pinch has ended that.
  claim if succeeds {
    @is_resting(id)
      == (rules.is_within_slop(@screen, translation)
        and ((old self).is_resting(id) or not (old @holds).has(id)))
  }

  // A tucked item is being slid for as long as the finger strays no more than the slop.
  claim every edge: Edge {
    if succeeds
        and rules.is_in_line(@screen, edge, translation)
        and ((old self).is_sliding(id, edge)
          or (not (old @holds).has(id)
            and rules.is_over(@screen, edge, (old self).placement(id).frame))) {
      @is_sliding(id, edge)
    }
  }

  claim @leaves_others_alone(old self, id)

  var hold = @hold_of(id)
  hold.drag(@screen, translation)
  @apply(:held(id, hold))
}

// Picks an item up if it isn't held yet, and resizes it about its center. `scale` is how much the
// fingers have spread since the gesture began. One gesture may both drag and pinch.
pub fn Layout.pinch(edit self, id: Str, scale: F64) fails Problem {
  claim succeeds == ((old @items).has(id) and scale.is_finite() and scale >= 0.0)
  claim if succeeds and not (old @holds).has(id) { @picks_up(id, (old self).placement(id)) }
  claim @continues_gesture(old self, id)
  claim if @is_resting(id) { @places_others_as(old self, id) }
  claim if succeeds {
    identical(@holds[id].scale, scale) and @holds[id].translation == (old self).translation(id)
  }

  // A touch rests until a pinch first has a scale other than 1, unless a drag has ended that.
  claim if succeeds {
    @is_resting(id) == (scale == 1.0 and ((old self).is_resting(id) or not (old @holds).has(id)))
  }

  claim @leaves_others_alone(old self, id)

  if not scale.is_finite() or scale < 0.0 { fail :invalid_scale(scale) }
  var hold = @hold_of(id)
  hold.pinch(scale)
  @apply(:held(id, hold))
}

// Ends a gesture, and gives the item the home that it was dropped or thrown toward. `velocity` is
// in pixels a second, and counts only if the finger has been further than `slop` from where it
// began. It does nothing to an item that isn't held.
pub fn Layout.release(edit self, id: Str, velocity: Vector = Vector(0, 0)) fails Problem {
  claim succeeds == (old @items).has(id)
  claim not @holds.has(id)
  claim if not (old @holds).has(id) { identical(@item(id), (old self).item(id)) }
  claim if @release_since(old self, id, velocity) is some(release) {
    release.keeps_home_after_tap_or_put_back()
      and release.tucks_only_where_pushed()
      and release.tucks_if_hidden_enough()
      and release.leaves_a_slide_tucked()
  }

  claim if @release_since(old self, id, velocity) is some(release) {
    release.stays_in_view_if_parked(@placement(id))
      and release.stays_in_view_if_spread(@placement(id))
  }

  claim if @release_since(old self, id, velocity) is some(release) {
    release.changes_only_home_and_zoom()
      and release.zooms_only_by_a_visible_pinch()
      and release.keeps_zoom_after_slight_pinch()
  }

  claim @leaves_others_alone(old self, id)

  item = @item(id) else fail :unknown_item(id)
  hold = @holds.get(id) else return
  released = homes.released(hold, @screen, item, velocity)
  is_parked = homes.picks_a_home(hold, @screen, velocity) and released.home is not :tucked(_, _)
  is_spread = not hold.is_tucked(item) and released.zoom > item.zoom
  @apply(:released(id, released, is_brought_out: is_parked or is_spread))

  // Without this, the proof that the item stays in view takes a long search.
  prove identical(@items.get(id), some(released)) and not @holds.has(id)
}

// Ends a gesture as if it had never begun, as when the system takes the touch away.
pub fn Layout.cancel(edit self, id: Str) fails Problem {
  claim succeeds == (old @items).has(id)
  claim not @holds.has(id)
  claim @leaves_others_alone(old self, id)

  if not @items.has(id) { fail :unknown_item(id) }
  if @holds.has(id) { @apply(:canceled(id)) }
}

// Brings a tucked item out. Call it when the person taps the handle. One that had hidden itself
// keeps its home.
pub fn Layout.untuck(edit self, id: Str) fails Problem {
  claim succeeds == (old @items).has(id)
  claim if (old self).item(id) is some(was) {
    @item(id) is some(now)
      and now.home is not :tucked(_, _)
      and identical(
        now,
        if was.home is :tucked(_, _) { Item { ..was, home: now.home } } else { was },
      )
  }

  // A tap on a handle always brings all of the item into view, as soon as no finger is holding it.
  claim if succeeds and not @holds.has(id) and (old self).placement(id).is_tucked {
    not @placement(id).is_tucked and @placement(id).visible == @placement(id).frame
  }

  // It then counts as brought out, so it doesn't hide again at once.
  claim if succeeds
      and (old @items).get(id) is some(was)
      and was.may_hide
      and (was.home is :tucked(_, _)
        or (not (old @holds).has(id) and (old self).placement(id).form is :hidden)) {
    @brought_out.has(id)
  }

  // A touch that's still holding the item goes on, and a hidden item comes out when that ends.
  claim if (old @holds).get(id) is some(was) {
    @holds.get(id) is some(now)
      and now.is_same_but_for_form(was)
      and now.form == if was.form is :hidden { :usual } else { was.form }
      and (was.form is not :hidden or not @items[id].may_hide or @brought_out.has(id))
  }

  claim @leaves_others_alone(old self, id)

  item = @item(id) else fail :unknown_item(id)
  if item.home is :tucked(_, _) {
    @apply(:untucked(id, homes.untucked_home(@screen, item)))
  } else if @is_hiding(id) {
    @apply(:untucked(id, item.home))
  }
}

// Returns the item as it is now. Adding that to a later Layout puts it back where it was left.
pub fn Layout.item(self, id: Str) -> Item? {
  claim identical(result, @items.get(id))

  @items.get(id)
}

// Returns where each item belongs now, in the order that they were added.
pub fn Layout.placements(self) -> List<Placement> {
  claim result.size == @items.size
  claim arrange.is_arrangement(@screen, @floaters(), @areas, result)
  claim every index, entry in @items.entry_list() {
    rules.is_well_placed(@screen, @floater(entry.key, entry.value), @areas, result[index])
      and rules.has_true_reasons(@screen, @floaters(), entry.value, @areas, result, index)
      and rules.gives_way_only_if_it_must(@screen, @floaters(), entry.value, @areas, result, index)
      and rules.takes_a_free_spot_if_it_can(
        @screen,
        @floaters(),
        @floater(entry.key, entry.value),
        @areas,
        result,
        index,
      )
      and rules.has_true_covers(@screen, @floaters(), @areas, result, index)
      and (result[index].status is :held) == @holds.has(entry.key)
  }

  claim every at in 0..result.size {
    every earlier in 0..at {
      rules.lists_any_overlap(@screen, result[earlier], result[at])
    }
  }

  // Whatever has been done to an item, there's some of it on the screen to take hold of.
  claim every placement in result { rules.covers(@screen, placement.frame, @screen.bounds) }

  floaters = @floaters()
  placements = arrange.arrange(@screen, floaters, @areas)
  prove every index, placement in placements {
    rules.covers(@screen, placement.frame, @screen.bounds)
  } by {
    is_in_sight(@screen, floaters[index], @areas, placement)
  }

  placements
}

// Returns one of `placements()`, at the cost of working out all of them.
pub fn Layout.placement(self, id: Str) -> Placement fails Problem {
  claim succeeds == @items.has(id)
  claim if succeeds { result.id == id and @placements().has(result) }
  claim if succeeds {
    @items.get(id) is some(item)
      and rules.is_well_placed(@screen, @floater(id, item), @areas, result)
  }

  @placements().first_where(placement => placement.id == id) else fail :unknown_item(id)
}
