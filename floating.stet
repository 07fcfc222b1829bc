// Parks small floating videos and buttons along the edges of a screen.
//
// Tell a Layout what happens, and then ask it for `placements()`. It draws nothing and keeps no
// time, so animating an item toward its rectangle is up to you.

pub module

import ./geometry
import ./item as items
import ./screen as screens { Screen }

pub type Distance = geometry.Distance

pub type Coordinate = geometry.Coordinate

pub type Length = geometry.Length

pub type Corner = geometry.Corner
pub type Dimensions = geometry.Dimensions
pub type Edge = geometry.Edge
pub type Rect = geometry.Rect
pub type EdgeUse = items.EdgeUse
pub type Edges = items.Edges
pub type Fraction = items.Fraction
pub type Home = items.Home
pub type Item = items.Item
pub type Snap = items.Snap
pub type Settings = screens.Settings

pub data Placement { id: Text, frame: Rect }

// A call that fails changes nothing.
pub type Problem =
  | unusable_screen(Rect)
  | unknown_item(Text)
  | duplicate_item(Text)
  | home_not_allowed(Text)

Problem is Shown {
  fn text(self) -> Text {
    match self {
      :unusable_screen(bounds) => {
        "the screen {bounds} is empty, or reaches past ±{screens.max_screen_coordinate}"
      }
      :unknown_item(id) => "there's no item called {id}"
      :duplicate_item(id) => "there's already an item called {id}"
      :home_not_allowed(id) => "the home of {id} isn't one that its edges and snap allow"
    }
  }
}

// One screen, and the items that float on it.
pub type Layout { screen: Screen, items: Map<Text, Item> }

pub fn Layout.new(bounds: Rect, settings: Settings = Settings {}) -> Layout fails Problem {
  if not screens.is_usable(bounds) { fail :unusable_screen(bounds) }
  Layout { screen: Screen { bounds, settings }, items: Map() }
}

// Call this when the screen rotates or is resized.
pub fn Layout.set_screen(edit self, bounds: Rect) fails Problem {
  if not screens.is_usable(bounds) { fail :unusable_screen(bounds) }
  @screen = Screen { ..@screen, bounds }
}

pub fn Layout.add(edit self, id: Str, item: Item) fails Problem {
  if @items.has(id) { fail :duplicate_item(id) }
  if not item.allows(item.home) { fail :home_not_allowed(id) }
  @items[id] = item
}

pub fn Layout.remove(edit self, id: Str) fails Problem {
  if not @items.has(id) { fail :unknown_item(id) }
  @items.retain((other, _) => other != id)
}

// Returns the item as it is now. Adding that to a later Layout puts it back where it was left.
pub fn Layout.item(self, id: Str) -> Item? { @items.get(id) }

// Returns where each item belongs now, in the order that they were added.
pub fn Layout.placements(self) -> List<Placement> {
  @items.map((id, item) => Placement { id, frame: @screen.home_frame(item) })
}

// Returns one of `placements()`, at the cost of working out all of them.
pub fn Layout.placement(self, id: Str) -> Placement fails Problem {
  @placements().first_where(placement => placement.id == id) else fail :unknown_item(id)
}
