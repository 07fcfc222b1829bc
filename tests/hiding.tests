// An item that may hide, on a phone that's held sideways.
import floating { Dimensions, Edges, Form, Fraction, Item, Layout, Rect, Vector }
import ./phone { button, landscape, move_field, open_keyboard, typing_sideways, zoomable }

const shy = Item { ..zoomable, may_hide: true }

test "an item hides if its handle covers less, and comes back when the keyboard goes" {
  var layout = typing_sideways(shy)
  call = layout.placement("call")
  expect call.frame == Rect(776, 40, 160, 90) and call.form == :hidden and call.is_tucked
  expect call.covers == [:area("toolbar")] and call.status == :displaced([:area("keyboard")])
  expect layout.item("call") == shy

  layout.remove_area("keyboard")
  expect layout.placement("call").status == :at_home and not layout.placement("call").is_tucked
}

test "an item shrinks and then hides as a panel widens, and comes back unchanged" {
  var layout = Layout(landscape)
  item = Item { size: Dimensions(160, 90), min_zoom: 0.5, may_shrink: true, may_hide: true }
  layout.add("call", item)

  layout.keep_clear("panel", Rect(0, 0, 684, 400))
  expect layout.placement("call").frame == Rect(684, 328, 100, 56)
  expect layout.placement("call").form == :shrunk(0.625)  // This is the zoom that it's shown at.

  layout.keep_clear("panel", Rect(0, 0, 720, 400))
  expect layout.placement("call").form == :hidden

  layout.remove_area("panel")
  expect layout.placement("call").form == :usual and layout.item("call") == item
}

test "items shrink in turn, and hide when no size has room" {
  var layout = Layout(landscape)
  layout.keep_clear("panel", Rect(0, 0, 684, 400))
  for id in ["first", "second"] { layout.add(id, Item { ..shy, may_shrink: true }) }
  expect layout.placement("first").frame == Rect(684, 328, 100, 56)
  expect layout.placement("second").frame == Rect(684, 272, 100, 56)
  expect layout.placement("second").status == :displaced([:area("panel"), :item("first")])

  layout.keep_clear("panel", Rect(0, 0, 720, 400))
  expect layout.placements().map(each => (each.frame, each.form))
    == [(Rect(776, 294, 160, 90), :hidden), (Rect(776, 188, 160, 90), :hidden)]
}

test "an item stays in view if its handle would cover just as much" {
  var layout = Layout(landscape)
  for x in 0..800 by 24 { layout.keep_clear("post {x}", Rect(x, 0, 1, 400)) }
  layout.keep_clear("last post", Rect(799, 0, 1, 400))
  layout.add("call", Item { ..shy, size: Dimensions(49, 90), edges: Edges { left: :park } })
  expect layout.placement("call").form == :usual
}

test "an item hides only at an edge where it may tuck" {
  left_only = typing_sideways(Item { ..shy, edges: Edges { right: :park } })
  expect left_only.placement("call").frame == Rect(-136, 40, 160, 90)
  nowhere = typing_sideways(Item { ..shy, edges: Edges { left: :park, right: :park } })
  expect nowhere.placements() == typing_sideways(zoomable).placements()
}

test "an item doesn't make room for one that's placed after it" {
  var layout = Layout(landscape)
  layout.keep_clear("panel", Rect(0, 0, 800, 290))
  layout.keep_clear("list", Rect(0, 0, 600, 400))
  layout.add("call", Item { ..shy, may_shrink: true })
  layout.add("film", zoomable)
  expect layout.placement("call").status == :at_home
  expect layout.placement("film").covers == [:item("call")]
}

test "a tap brings a hidden item out, until it has once covered nothing" {
  var layout = typing_sideways(shy)
  layout.untuck("call")
  call = layout.placement("call")
  expect call.visible == Rect(624, 40, 160, 90) and call.form == :usual and not call.is_tucked
  expect layout.item("call") == shy

  move_field(edit layout, 120)
  expect layout.placement("call").visible == Rect(624, 30, 160, 90)
  layout.remove_area("keyboard")
  open_keyboard(edit layout)
  expect layout.placement("call").frame == Rect(776, 30, 160, 90)
  expect layout.placement("call").form == :hidden
}

test "a tap counts even if it's reported before the touch ends" {
  var layout = typing_sideways(shy)
  layout.drag("call", Vector(1, 2))
  layout.untuck("call")
  if each(true, false) { layout.release("call") } else { layout.cancel("call") }
  expect layout.placement("call").visible == Rect(624, 40, 160, 90)
  expect layout.item("call") == shy
}

test "a tap on an item that's in view doesn't stop it from hiding" {
  var layout = typing_sideways(Item { ..shy, may_shrink: true })
  move_field(edit layout, 90)
  layout.untuck("call")
  layout.keep_clear("field", Rect(0, 56, 776, 124), rank: 3)
  expect layout.placement("call").form == :hidden
}

test "a hidden item that a drag leaves tucked has its home there" {
  var layout = typing_sideways(shy)
  layout.drag("call", Vector(-56, 100))
  layout.release("call")
  layout.remove_area("keyboard")
  layout.remove_area("field")
  call = layout.placement("call")
  expect call.frame == Rect(776, 140, 160, 90) and call.status == :at_home
  expect call.is_tucked and call.form == :usual
}

test "a hidden item that's pulled out parks, and stays in view" {
  var layout = typing_sideways(shy)
  layout.drag("call", Vector(-57, 0))
  layout.release("call")
  expect layout.item("call")?.home == :corner(:top_right)
  expect layout.placement("call").visible == Rect(624, 40, 160, 90)
}

test "a hidden item that's pulled out to the home that it had stays in view too" {
  var layout = typing_sideways(shy)
  layout.drag("call", Vector(-150, 250))
  layout.release("call")
  expect layout.item("call") == shy and not layout.placement("call").is_tucked
}

test "a small hidden item needs a real pull to come out" {
  (pull, stays) = each((8, true), (9, false))
  var layout = typing_sideways(Item { ..shy, size: Dimensions(50, 90) })
  layout.drag("call", Vector(-pull, 100))
  layout.release("call")
  expect layout.placement("call").is_tucked == stays
}

test "a drag that's put back or canceled leaves an item hidden" {
  var layout = typing_sideways(shy)
  before = layout.placements()
  layout.drag("call", Vector(-300, 0))
  if each(true, false) { layout.cancel("call") } else { layout.drag("call", Vector(-3, 0)) }
  layout.release("call")
  expect layout.placements() == before and layout.item("call") == shy
}

test "an item that's brought out from a tucked home doesn't hide, though it may shrink" {
  (may_shrink, width) = each((false, 160), (true, 80))
  var layout = typing_sideways(Item { ..shy, may_shrink, home: :tucked(:right, Fraction(0, 1)) })
  layout.keep_clear("field", Rect(0, 56, 776, 124), rank: 3)
  if each(true, false) { layout.untuck("call") } else { layout.drag("call", Vector(-100, 0)) }
  layout.release("call")
  expect layout.placement("call").visible.width == width
}

test "an item stays out if the way clears only while it's held" {
  var layout = typing_sideways(shy)
  layout.untuck("call")
  layout.drag("call", Vector(0, 200))
  layout.remove_area("keyboard")
  expect layout.placement("call").covers.is_empty()
  open_keyboard(edit layout)
  layout.release("call")
  expect not layout.placement("call").is_tucked
}

test "an item that was brought out stays so while another is nudged, until it has covered nothing" {
  menu = Rect(600, 0, 200, 210)
  var layout = Layout(landscape)
  layout.keep_clear("panel", Rect(0, 0, 600, 400))
  layout.keep_clear("menu", menu)
  for id in ["first", "second"] { layout.add(id, shy) }
  expect layout.placement("second").frame == Rect(776, 210, 160, 90)
  layout.untuck("second")
  expect layout.placement("second").visible == Rect(600, 210, 160, 90)

  layout.drag("first", Vector(-9, 0))
  if each(true, false) { layout.cancel("first") } else { layout.release("first") }
  expect layout.placement("second").visible == Rect(600, 210, 160, 90)

  layout.remove_area("menu")
  layout.keep_clear("menu", menu)
  second = layout.placement("second")
  expect second.frame == Rect(776, 210, 160, 90) and second.form == :hidden
}

test "the options are saved with an item, and having been brought out isn't" {
  var layout = typing_sideways(shy)
  layout.untuck("call")
  saved = layout.item("call") else panic("it was added above")
  layout.remove("call")
  layout.add("call", saved)
  expect layout.placement("call").form == :hidden
}

test "a hidden item that's slid and put back comes into view if room has come meanwhile" {
  var layout = typing_sideways(shy)
  layout.drag("call", Vector(0, 100))
  layout.remove_area("keyboard")
  layout.drag("call", Vector(0, 0))
  layout.release("call")
  expect layout.placement("call").visible == Rect(624, 294, 160, 90) and layout.item("call") == shy
}

test "an item that's spread too large for any free spot stays in view, and keeps its home" {
  var layout = typing_sideways(Item { ..shy, zoom: 0.5 })
  layout.pinch("call", 2.0)
  layout.release("call")
  expect layout.placement("call").visible == Rect(624, 40, 160, 90) and layout.item("call") == shy
}

// The strip between the toolbar and the keyboard has room for the video until it's spread.
fn spread_in_strip(item: Item) -> Layout {
  var layout = typing_sideways(item)
  layout.remove_area("field")
  expect layout.placement("call").frame == Rect(624, 74, 160, 90)
  layout.pinch("call", 1.5)
  layout.release("call")
  layout
}

test "a video that's spread stays in view, until it has once covered nothing" {
  var layout = spread_in_strip(shy)
  call = layout.placement("call")
  expect call.visible == Rect(544, 45, 240, 135) and call.covers == [:area("toolbar")]

  layout.remove_area("keyboard")
  open_keyboard(edit layout)
  expect layout.placement("call").frame == Rect(776, 45, 240, 135)
  expect layout.placement("call").form == :hidden
}

test "a video that's spread may hide in a new shape, once it has covered nothing" {
  var layout = spread_in_strip(shy)
  layout.remove_area("toolbar")
  call = layout.placement("call")
  expect call.frame == Rect(544, 29, 240, 135) and call.covers.is_empty()

  layout.set_size("call", Dimensions(160, 120))
  expect layout.placement("call").frame == Rect(776, 16, 240, 180)
  expect layout.placement("call").form == :hidden
}

test "a video that's spread may still shrink" {
  layout = spread_in_strip(Item { ..shy, may_shrink: true })
  expect layout.placement("call").visible == Rect(563, 56, 221, 124)
  expect layout.item("call")?.zoom == 1.5
}

test "a hidden item that's spread isn't brought out" {
  var layout = typing_sideways(shy)
  layout.pinch("call", 1.2)
  layout.release("call")
  expect layout.placement("call").form == :hidden and layout.item("call")?.zoom == 1.2
}

test "a pinch that doesn't raise an item's zoom doesn't keep it from hiding" {
  (scale, is_canceled) = each((0.9, false), (1.0001, false), (1.5, true))
  var layout = typing_sideways(shy)
  layout.remove_area("field")
  layout.pinch("call", scale)
  move_field(edit layout, 130)
  if is_canceled { layout.cancel("call") } else { layout.release("call") }
  expect layout.placement("call").form == :hidden
}

const banner = Rect(0, 70, 800, 210)

// The only free spot is the corner, which the button takes as soon as the video's home is
// elsewhere.
fn video_with_button() -> Layout {
  var layout = Layout(landscape)
  layout.keep_clear("panel", Rect(0, 0, 610, 400))
  layout.keep_clear("banner", banner)
  layout.add("call", shy)
  layout.add("mute", button)
  layout
}

test "a video that's dropped or thrown to a parked home stays in view, until it has covered nothing" {
  (translation, velocity) = each((Vector(0, -270), Vector(0, 0)), (Vector(0, 0), Vector(0, -2000)))
  var layout = video_with_button()
  layout.drag("call", Vector(0, -9))
  layout.drag("call", translation)
  layout.release("call", velocity)
  expect layout.item("call")?.home == :corner(:top_right)
  call = layout.placement("call")
  expect call.visible == Rect(610, 280, 160, 90) and call.covers == [:item("mute")]

  layout.remove_area("banner")
  layout.keep_clear("banner", banner)
  expect layout.placement("call").frame == Rect(776, 280, 160, 90)
  expect layout.placement("call").form == :hidden
}

test "a drop at the home that an item had brings it out, and a tap, a put-back or a cancel doesn't" {
  (path, is_canceled, stays) = each(
    ([0, 200], false, true),
    ([0, 8], false, false),
    ([200, 8], false, false),
    ([0, 200], true, false),
  )
  var layout = typing_sideways(shy)
  layout.remove_area("field")
  for down in path { layout.drag("call", Vector(0, down)) }
  move_field(edit layout, 130)
  if is_canceled { layout.cancel("call") } else { layout.release("call") }
  expect layout.item("call") == shy and layout.placement("call").is_tucked != stays
}

// The panel leaves no room for the video, whose handle has been tapped.
fn tapped_beside_panel() -> Layout {
  var layout = Layout(landscape)
  layout.keep_clear("panel", Rect(0, 0, 720, 400))
  layout.add("call", shy)
  layout.untuck("call")
  expect layout.placement("call").visible == Rect(624, 294, 160, 90)
  layout
}

test "a video may hide again once a wider screen has left it clear, unless a touch rested on it" {
  (is_touched, frame, form) =
    each((false, Rect(776, 294, 160, 90), Form.hidden), (true, Rect(624, 294, 160, 90), Form.usual))
  var layout = tapped_beside_panel()
  if is_touched { layout.drag("call", Vector(0, 0)) }
  layout.set_screen(Rect(0, 0, 1000, 400))
  layout.set_screen(landscape)
  if is_touched { layout.cancel("call") }
  expect layout.placement("call").frame == frame and layout.placement("call").form == form
}

test "a video that was brought out stays so while a button comes and goes" {
  var layout = tapped_beside_panel()
  layout.add("mute", button)
  expect layout.placement("call").visible == Rect(624, 246, 160, 90)
  layout.remove("mute")
  call = layout.placement("call")
  expect call.visible == Rect(624, 294, 160, 90) and call.covers == [:area("panel")]
}
