// An item that may shrink and hide, on a phone that's held sideways.
import floating { Dimensions, Fraction, Item, Layout, Rect, Vector }
import ./phone { button, landscape, move_field, portrait, typing_sideways, zoomable }

const flexible = Item { ..zoomable, may_shrink: true, may_hide: true }

test "an item that may not make room covers the toolbar" {
  call = typing_sideways(zoomable).placement("call")
  expect call.frame == Rect(624, 40, 160, 90) and call.covers == [:area("toolbar")]
  expect call.form == :usual
}

test "an item shrinks into the strip that's left, and grows when the keyboard goes" {
  var layout = typing_sideways(flexible)
  call = layout.placement("call")
  expect call.frame == Rect(652, 56, 132, 74) and call.form == :shrunk(0.825)
  expect call.covers.is_empty() and call.status == :displaced([:area("keyboard")])
  expect layout.item("call") == flexible

  layout.remove_area("keyboard")
  grown = layout.placement("call")
  expect grown.frame == Rect(624, 294, 160, 90) and grown.status == :at_home
  expect grown.form == :usual
}

test "an item shrinks only when it has to, and by no more" {
  var layout = typing_sideways(flexible)
  move_field(edit layout, 146)
  expect layout.placement("call").frame == Rect(624, 56, 160, 90)
  expect layout.placement("call").form == :usual
  move_field(edit layout, 145)
  expect layout.placement("call").frame == Rect(625, 56, 159, 89)
}

test "with no free spot, an item is at its smallest, and doesn't hide over a higher rank" {
  var layout = typing_sideways(flexible)
  move_field(edit layout, 90)
  call = layout.placement("call")
  expect call.frame == Rect(704, 45, 80, 45) and call.covers == [:area("toolbar")]
  expect call.form == :shrunk(0.5) and not call.is_tucked
}

test "an upright video's sizes go by its height" {
  layout = typing_sideways(Item { ..flexible, size: Dimensions(60, 120) })
  expect layout.placement("call").frame == Rect(747, 56, 37, 74)
}

test "the smallest size needn't be a whole number of pixels long" {
  // This is 132.8 by 74.7, and a zoom for a width of 132 would be too low.
  layout = typing_sideways(Item { ..flexible, min_zoom: 0.83 })
  expect layout.placement("call").frame == Rect(651, 55, 133, 75)
}

test "a size may differ from the usual one in its shorter side alone" {
  // This is 132.48 by 74.52.
  layout = typing_sideways(Item { ..flexible, zoom: 0.828 })
  expect layout.placement("call").frame == Rect(652, 56, 132, 74)
}

test "an item that shrinks into its own corner is still displaced" {
  var layout = Layout(landscape)
  layout.keep_clear("panel", Rect(0, 0, 684, 400))
  layout.add("call", flexible)
  call = layout.placement("call")
  expect call.frame == Rect(684, 328, 100, 56) and call.status == :displaced([:area("panel")])
}

test "an item with no smaller size, or with a tucked home, doesn't shrink" {
  item = each(
    Item { ..flexible, min_zoom: 1.0 },
    Item { ..flexible, zoom: 9.0, min_zoom: 8.0, max_zoom: 9.0 },
    Item { ..flexible, home: :tucked(:right, Fraction(1, 1)) },
  )
  expect typing_sideways(item).placements()
    == typing_sideways(Item { ..item, may_shrink: false }).placements()
}

fn Layout.zoom(self) -> F64 { @item("call")?.zoom else panic("the call has been added") }

test "a shrunken item is dragged at the size that it was picked up at, and keeps its zoom" {
  var layout = typing_sideways(flexible)
  layout.drag("call", Vector(-500, 0))
  expect layout.placement("call").frame == Rect(152, 56, 132, 74)
  layout.release("call")
  expect layout.placement("call").frame == Rect(16, 56, 132, 74)
  expect layout.item("call") == Item { ..flexible, home: :corner(:top_left) }
}

test "a shrunken item doesn't grow under the finger, even if it changes shape" {
  var layout = typing_sideways(flexible)
  layout.drag("call", Vector(-500, 0))
  layout.remove_area("keyboard")
  expect layout.placement("call").frame == Rect(152, 56, 132, 74)
  layout.set_size("call", Dimensions(90, 160))
  expect layout.placement("call").frame == Rect(181, 27, 74, 132)
  layout.cancel("call")
  expect layout.placement("call").frame == Rect(694, 224, 90, 160)
}

test "a shrunken item tucks once half of what's shown is over the edge" {
  (push, tucks) = each((81, false), (82, true))
  var layout = typing_sideways(flexible)
  layout.drag("call", Vector(push, 0))
  layout.release("call")
  expect layout.placement("call").is_tucked == tucks and layout.zoom() == 1.0
}

test "spreading a shrunken item a little doesn't lower its zoom" {
  var layout = typing_sideways(flexible)
  layout.pinch("call", 1.1)
  held = layout.placement("call").frame
  expect held.width == 145 and held.height == 82
  layout.release("call")
  expect layout.item("call") == flexible
}

test "spreading a shrunken item past its usual size sets the zoom that it will grow to" {
  var layout = typing_sideways(flexible)
  layout.pinch("call", 1.6)
  layout.release("call")
  expect (layout.zoom() - 1.32).abs() < 1e-9
  expect layout.placement("call").frame == Rect(652, 56, 132, 74)
}

test "pinching a shrunken item smaller starts from the size that's shown" {
  var layout = typing_sideways(flexible)
  layout.pinch("call", 0.8)
  layout.release("call")
  expect (layout.zoom() - 0.66).abs() < 1e-9
  expect layout.placement("call").frame == Rect(678, 71, 106, 59)
  expect layout.placement("call").form == :usual
}

test "a pinch that shows no change leaves a shrunken item's zoom alone" {
  (field_top, scale) = each((130, 0.9999), (130, 1.0), (90, 0.5))
  var layout = typing_sideways(flexible)
  move_field(edit layout, field_top)
  layout.pinch("call", scale)
  layout.release("call")
  expect layout.item("call") == flexible
}

fn beside_panel() -> Layout {
  var layout = Layout(landscape)
  layout.keep_clear("panel", Rect(0, 0, 684, 400))
  layout.add("call", Item { ..zoomable, may_shrink: true })
  layout
}

test "a pinch that takes no more than the slop off a shrunken video leaves its zoom alone" {
  (scale, width, height) = each((0.99, 99, 56), (0.92, 92, 52))
  var layout = beside_panel()
  layout.pinch("call", scale)
  held = layout.placement("call").frame
  expect held.width == width and held.height == height

  layout.release("call")
  expect layout.placement("call").frame == Rect(684, 328, 100, 56) and layout.zoom() == 1.0
  layout.remove_area("panel")
  expect layout.placement("call").frame == Rect(624, 294, 160, 90)
}

test "a slight pinch leaves the zoom of a video that's too large for the screen alone" {
  var layout = Layout(portrait)
  layout.add("call", Item { size: Dimensions(1280, 720), min_zoom: 0.25, max_zoom: 2.0 })
  expect layout.placement("call").frame == Rect(16, 577, 368, 207)
  layout.pinch("call", 0.99)
  layout.release("call")
  layout.set_screen(landscape)
  expect layout.placement("call").frame == Rect(130, 16, 654, 368) and layout.zoom() == 1.0
}

test "a pinch that takes more than the slop off a shrunken video lowers its zoom" {
  var layout = beside_panel()
  layout.pinch("call", 0.91)
  layout.release("call")
  layout.remove_area("panel")
  expect layout.placement("call").frame == Rect(693, 333, 91, 51)
  expect (layout.zoom() - 0.56875).abs() < 1e-9
}

test "a slight pinch lowers the zoom of a video that's shown at its zoom" {
  var layout = beside_panel()
  layout.remove_area("panel")
  layout.pinch("call", 0.99)
  layout.release("call")
  expect layout.placement("call").frame == Rect(626, 295, 158, 89) and layout.zoom() == 0.99
}

test "a video that's millions of pixels wide shrinks to the pixel" {
  var layout = Layout(Rect(0, 0, 200_000_000, 100_000_000))
  layout.keep_clear("panel", Rect(0, 0, 76_543_211, 100_000_000))
  layout.add("call", Item { ..flexible, size: Dimensions(160_000_000, 90_000_000) })
  expect layout.placement("call").frame.width == 200_000_000 - 76_543_211 - 16
}

test "min_zoom counts from an item's own size, and not from the size that fits the screen" {
  (min_zoom, frame, is_hidden) =
    each((0.5, Rect(-344, 16, 368, 207), true), (0.25, Rect(56, 16, 328, 184), false))
  var layout = Layout(portrait)
  layout.add("call", Item { ..flexible, size: Dimensions(1280, 720), min_zoom })
  expect layout.placement("call").frame == Rect(16, 577, 368, 207)

  layout.keep_clear("keyboard", Rect(0, 200, 400, 600))
  call = layout.placement("call")
  expect call.frame == frame
  expect if is_hidden { call.form is :hidden } else { call.form is :shrunk(_) }
}

test "a video that's spread out of its corner may end up smaller than it began" {
  var layout = Layout(landscape)
  layout.keep_clear("panel", Rect(0, 0, 610, 400))
  layout.keep_clear("banner", Rect(0, 70, 800, 210))
  layout.add("call", Item { ..zoomable, may_shrink: true })
  layout.add("mute", button)
  layout.pinch("call", 1.2)
  layout.release("call")
  mute = layout.placement("mute")
  expect mute.frame == Rect(736, 336, 48, 48) and mute.status == :at_home
  call = layout.placement("call")
  expect call.frame == Rect(610, 313, 126, 71) and call.form is :shrunk(_) and layout.zoom() == 1.2
}
