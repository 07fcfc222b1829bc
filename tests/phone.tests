// The screen and the items that most of the examples use.
import floating { Dimensions, Fraction, Item, Layout, Rect, Settings }

pub const portrait = Rect(0, 0, 400, 800)
pub const landscape = Rect(0, 0, 800, 400)

pub const keyboard = Rect(0, 500, 400, 300)

pub const video = Item { size: Dimensions(160, 90) }
pub const video_home = Rect(230, 700, 160, 90)

pub const button = Item {
  size: Dimensions(60, 60),
  home: :edge(:left, Fraction(1, 2)),
  snap: :edges,
}

pub const button_home = Rect(10, 370, 60, 60)

// A video that's given neither way to make room.
pub const rigid = Item { ..video, min_zoom: 0.5, max_zoom: 2.0 }

// The strip between the toolbar and the field is thinner than the video.
pub fn typing_sideways(item: Item) -> Layout {
  var layout = Layout(landscape)
  layout.keep_clear("toolbar", Rect(0, 0, 800, 56), rank: 1)
  move_field(edit layout, 130)
  open_keyboard(edit layout)
  layout.add("call", item)
  layout
}

pub fn move_field(edit layout: Layout, top: Int) {
  layout.keep_clear("field", Rect(0, top, 800, 180 - top), rank: 3)
}

pub fn open_keyboard(edit layout: Layout) {
  layout.keep_clear("keyboard", Rect(0, 180, 800, 220), rank: 2)
}

pub fn phone_with(id: Str, item: Item) -> Layout {
  var layout = Layout(portrait, Settings { margin: 10 })
  layout.add(id, item)
  layout
}
