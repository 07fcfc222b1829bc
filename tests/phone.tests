// The screens, the items and the helpers that the examples share.
import floating {
  Dimensions, Distance, Edges, Fraction, Home, Item, Layout, Rect, Settings, Vector,
}

pub const portrait = Rect(0, 0, 400, 800)
pub const landscape = Rect(0, 0, 800, 400)

pub const keyboard = Rect(0, 500, 400, 300)

pub const halfway = Fraction(1, 2)
pub const tucks_everywhere = Edges { top: :park_or_tuck, bottom: :park_or_tuck }

pub const video = Item { size: Dimensions(160, 90) }
pub const zoomable = Item { ..video, min_zoom: 0.5, max_zoom: 2.0 }
pub const very_zoomable = Item { ..zoomable, max_zoom: 4.0 }

pub const button = Item { size: Dimensions(48, 48) }
pub const edge_button = Item { size: Dimensions(60, 60), home: :edge(:left, halfway), snap: :edges }

pub const tucked_button = Item {
  size: Dimensions(40, 40),
  home: :tucked(:right, halfway),
  snap: :edges,
}

// Where `video` and `edge_button` are at home on an upright phone, with a margin of 10.
pub const video_home = Rect(230, 700, 160, 90)
pub const edge_button_home = Rect(10, 370, 60, 60)

// A screen with one item. The settings are the defaults, unless a test gives a margin.
pub fn phone_with(id: Str, item: Item, bounds: Rect = portrait, margin: Distance = 16) -> Layout {
  var layout = Layout(bounds, Settings { margin })
  layout.add(id, item)
  layout
}

// Drags the item that's called "it", and lets it go.
fn after_drop(take layout: Layout, drag: Vector, velocity: Vector) -> Layout {
  layout.drag("it", drag)
  layout.release("it", velocity)
  layout
}

pub fn home_after(layout: Layout, drag: Vector, velocity: Vector = Vector(0, 0)) -> Home? {
  after_drop(layout, drag, velocity).item("it")?.home
}

// Whether the item is tucked after a drop, and its top left corner.
pub fn place_after(
  layout: Layout,
  drag: Vector,
  velocity: Vector = Vector(0, 0),
) -> (Bool, Int, Int) {
  placed = after_drop(layout, drag, velocity).placement("it")
  (placed.is_tucked, placed.frame.x, placed.frame.y)
}

// The strip between the toolbar and the field is thinner than the video.
pub fn typing_sideways(item: Item) -> Layout {
  var layout = Layout(landscape)
  layout.keep_clear("toolbar", Rect(0, 0, 800, 56), rank: 1)
  move_field(edit layout, 130)
  open_keyboard(edit layout)
  layout.add("call", item)
  layout
}

pub fn move_field(edit layout: Layout, top: Int) {
  layout.keep_clear("field", Rect(0, top, 800, 180 - top), rank: 3)
}

pub fn open_keyboard(edit layout: Layout) {
  layout.keep_clear("keyboard", Rect(0, 180, 800, 220), rank: 2)
}
