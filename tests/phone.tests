// The screen and the items that most of the examples use.
import floating { Dimensions, Fraction, Item, Layout, Rect, Settings }

pub const portrait = Rect(0, 0, 400, 800)
pub const landscape = Rect(0, 0, 800, 400)

pub const keyboard = Rect(0, 500, 400, 300)

pub const video = Item { size: Dimensions(160, 90) }
pub const video_home = Rect(230, 700, 160, 90)

pub const button = Item {
  size: Dimensions(60, 60),
  home: :edge(:left, Fraction(1, 2)),
  snap: :edges,
}

pub const button_home = Rect(10, 370, 60, 60)

pub fn phone_with(id: Str, item: Item) -> Layout {
  var layout = Layout(portrait, Settings { margin: 10 })
  layout.add(id, item)
  layout
}
