// An item tucks behind an edge, and comes out, only when the person means it.
import floating { Dimensions, Edge, Edges, Fraction, Item, Rect, Vector }
import ./phone {
  edge_button, halfway, home_after, keyboard, phone_with, place_after, tucked_button,
  tucks_everywhere, very_zoomable, video, video_home, zoomable,
}

fn tucked_at(edge: Edge) -> Item {
  Item { ..video, edges: tucks_everywhere, home: :tucked(edge, Fraction(1, 1)) }
}

test "a tucked item shows only its handle" {
  (edge, frame, handle) = each(
    (Edge.left, Rect(-136, 700, 160, 90), Rect(0, 700, 24, 90)),
    (Edge.right, Rect(376, 700, 160, 90), Rect(376, 700, 24, 90)),
    (Edge.top, Rect(230, -66, 160, 90), Rect(230, 0, 160, 24)),
    (Edge.bottom, Rect(230, 776, 160, 90), Rect(230, 776, 160, 24)),
  )
  call = phone_with("call", tucked_at(edge), margin: 10).placement("call")
  expect call.is_tucked and call.frame == frame and call.visible == handle
}

test "a small item is still mostly hidden, and a tiny one still shows" {
  (width, shown) = each((40, 19), (3, 1), (1, 1))
  layout = phone_with("dot", Item { ..tucked_at(:left), size: Dimensions(width, 40) }, margin: 10)
  expect layout.placement("dot").visible.width == shown
}

test "a handle slides clear of the keyboard, and stays tucked" {
  var layout = phone_with("call", tucked_at(each(Edge.right, Edge.bottom)), margin: 10)
  before = layout.placement("call")
  layout.keep_clear("keyboard", keyboard)
  call = layout.placement("call")
  expect call.is_tucked and call.visible == Rect(376, 400, 24, 90)
  expect call.status == :displaced([:area("keyboard")])
  layout.remove_area("keyboard")
  expect layout.placement("call") == before
}

test "the hidden part of an item covers nothing" {
  var layout = phone_with("call", tucked_at(:right), margin: 10)
  layout.keep_clear("closed drawer", Rect(400, 0, 300, 800))
  call = layout.placement("call")
  expect call.status == :at_home and call.covers.is_empty()
}

test "an item can't start tucked at an edge where it may only park" {
  expect phone_with(
    "call",
    Item { ..tucked_at(:top), edges: Edges {} },
    margin: 10,
  ) fails :home_not_allowed(_)
}

test "an item tucks when half of it is pushed or flicked over an edge that allows that" {
  chat = phone_with("it", edge_button, margin: 10)
  expect home_after(chat, Vector(-39, 0)) == edge_button.home
  expect home_after(chat, Vector(-40, 0)) == :tucked(:left, halfway)
  expect home_after(chat, Vector(-12, 0), Vector(-400, 0)) == :tucked(:left, halfway)
  call = phone_with("it", video, margin: 10)
  expect home_after(call, Vector(0, 500)) == video.home
}

test "a parked button tucks only once half of it is hidden, and its inward drift counts" {
  layout = phone_with("it", Item { ..tucked_button, home: :edge(:right, halfway) })
  expect place_after(layout, Vector(29, 0)) == (false, 344, 380)
  expect place_after(layout, Vector(36, 0)) == (true, 381, 380)
  expect place_after(layout, Vector(36, 0), Vector(-4, 600)) == (false, 344, 530)
}

test "a throw along an edge doesn't tuck an item by drifting outward" {
  call = phone_with("it", video, margin: 10)
  expect home_after(call, Vector(15, -80), Vector(600, -3000)) == :corner(:top_right)
}

test "a tucked item can be slid along its edge, pulled out or flicked out" {
  tucked = Item { ..edge_button, home: :tucked(:left, halfway) }
  layout = phone_with("it", tucked, margin: 10)
  expect home_after(layout, Vector(3, 100)) == :tucked(:left, Fraction(460, 720))
  expect home_after(layout, Vector(20, 0)) == edge_button.home
  expect home_after(layout, Vector(3, 100), Vector(200, 0)) == :edge(:left, Fraction(460, 720))
}

test "an item that's pulled into full view stays out, wherever a throw would have landed it" {
  tucked = Item { ..video, home: :tucked(:right, Fraction(1, 1)) }
  layout = phone_with("it", tucked, margin: 10)
  expect home_after(layout, Vector(-200, 0), Vector(each(760, 800, 840), 0)) == video.home
}

test "a tucked button comes out only if it's pulled further than the slop" {
  expect place_after(phone_with("it", tucked_button), Vector(-8, 100)) == (true, 381, 480)
  expect place_after(phone_with("it", tucked_button), Vector(-9, 100)) == (false, 344, 480)
}

test "a pull and a glide add up" {
  expect place_after(phone_with("it", tucked_button), Vector(-4, 100), Vector(-16, 0))
    == (true, 381, 480)
  expect place_after(phone_with("it", tucked_button), Vector(-4, 100), Vector(-20, 0))
    == (false, 344, 480)
}

test "a tucked button that's flicked along its edge may drift inward" {
  expect place_after(phone_with("it", tucked_button), Vector(0, 100), Vector(-200, 600))
    == (true, 381, 630)
  expect place_after(phone_with("it", tucked_button), Vector(0, 100), Vector(-300, 600))
    == (false, 344, 630)
}

test "a tucked video stays through a flick along its edge, and while half of it is hidden" {
  var layout = phone_with("it", zoomable)
  layout.drag("it", Vector(120, -300))
  layout.release("it")
  expect layout.placement("it").frame == Rect(376, 394, 160, 90)
  expect place_after(layout, Vector(0, -100), Vector(-300, -1500)) == (true, 376, 16)
  expect place_after(layout, Vector(-56, 0)) == (true, 376, 394)
  expect place_after(layout, Vector(-56, 0), Vector(-300, -1500)) == (true, 376, 19)
  expect place_after(layout, Vector(-57, 0)) == (false, 224, 694)
}

test "a displaced button needs a pull at the edge that it's shown behind, and not at its home's" {
  var layout = phone_with("it", tucked_button)
  layout.keep_clear("drawer", Rect(360, 0, 40, 800))
  expect layout.placement("it").frame == Rect(-21, 380, 40, 40)

  var carried = copy layout
  carried.drag("it", Vector(396, 100))
  carried.release("it")
  expect carried.item("it")?.home == :edge(:right, Fraction(464, 728))

  layout.drag("it", Vector(6, 100))
  if each(false, true) { layout.remove_area("drawer") }
  layout.release("it")
  placed = layout.placement("it")
  expect placed.is_tucked and placed.status == :at_home and placed.frame == Rect(-21, 480, 40, 40)
}

test "a tiny button comes out once it's wholly in view, or if it's flicked out" {
  layout = phone_with("it", Item { ..tucked_button, size: Dimensions(10, 10) })
  expect place_after(layout, Vector(-5, 100)) == (true, 396, 495)
  expect place_after(layout, Vector(-6, 100)) == (false, 374, 495)
  expect place_after(layout, Vector(0, 100), Vector(-200, 0)) == (false, 374, 495)
}

test "the pull is the same at every edge" {
  (edge, stray, pull) = each(
    (Edge.left, Vector(8, 100), Vector(9, 100)),
    (Edge.right, Vector(-8, -100), Vector(-9, -100)),
    (Edge.top, Vector(100, 8), Vector(100, 9)),
    (Edge.bottom, Vector(-100, -8), Vector(-100, -9)),
  )
  size = each(Dimensions(40, 30), Dimensions(30, 40))
  layout = phone_with("it", Item {
    ..tucked_button,
    size,
    edges: tucks_everywhere,
    home: :tucked(edge, halfway),
  })

  expect place_after(layout, stray).0 and not place_after(layout, pull).0
}

test "a button that's slid into a corner tucks at the edge that it's further over" {
  layout = phone_with("it", Item { ..tucked_button, edges: tucks_everywhere })
  expect place_after(layout, Vector(-8, -399)) == (true, 381, 16)
  expect place_after(layout, Vector(-8, -400)) == (true, 344, -21)
}

test "a tap on the handle brings an item out" {
  (item, frame) = each((video, video_home), (edge_button, Rect(330, 550, 60, 60)))
  var layout = phone_with("it", Item { ..item, home: :tucked(:right, Fraction(3, 4)) }, margin: 10)
  layout.untuck("it")
  expect layout.placement("it").frame == frame
}

test "an item that isn't tucked keeps its home when it's told to come out" {
  // This is within a corner's pull, so picking its home again would move it.
  near_corner = Item { ..edge_button, home: :edge(:left, Fraction(1, 100)) }
  var layout = phone_with("chat", near_corner, margin: 10)
  layout.untuck("chat")
  expect layout.item("chat") == near_corner
}

test "a button that's told to come out while it's held needs no pull" {
  var layout = phone_with("it", tucked_button)
  layout.drag("it", Vector(0, 20))
  layout.untuck("it")
  expect place_after(layout, Vector(-8, 100)) == (false, 344, 480)
}

test "a tucked item keeps its handle as it's pinched smaller" {
  var layout =
    phone_with("call", Item { ..very_zoomable, home: :tucked(:left, halfway) }, margin: 10)
  layout.pinch("call", 0.5)
  expect layout.placement("call").visible.width == 24
}

test "a pinch whose center wobbles doesn't hide the item that it has grown over the edge" {
  var layout = phone_with("call", very_zoomable, margin: 10)
  layout.pinch("call", 2.0)
  layout.drag("call", Vector(2, 0))
  layout.release("call", Vector(400, 0))
  expect layout.item("call") == Item { ..very_zoomable, zoom: 2.0 }
}

test "a video that's pinched over the edge tucks only if it has been pushed there too" {
  (drag, velocity, frame) = each(
    (Vector(-10, -10), Vector(430, 0), Rect(64, 604, 320, 180)),
    (Vector(16, 0), Vector(400, 0), Rect(64, 604, 320, 180)),
    (Vector(17, 0), Vector(400, 0), Rect(376, 604, 320, 180)),
  )
  var layout = phone_with("it", zoomable)
  layout.pinch("it", 2.0)
  layout.drag("it", drag)
  layout.release("it", velocity)
  expect layout.placement("it").frame == frame and layout.item("it")?.zoom == 2.0
}

test "how much of a pinched video is hidden is judged at the size that's shown" {
  var layout = phone_with("it", zoomable)
  layout.pinch("it", 2.0)
  expect place_after(layout, Vector(17, 0), Vector(316, 0)) == (true, 376, 604)
  expect place_after(layout, Vector(17, 0), Vector(312, 0)) == (false, 64, 604)
}

test "a video that's pinched smaller has to be over the edge at that size too" {
  var layout = phone_with("it", zoomable)
  layout.pinch("it", 0.5)
  expect place_after(layout, Vector(56, 0), Vector(400, 0)) == (false, 304, 739)
  expect place_after(layout, Vector(57, 0), Vector(400, 0)) == (true, 376, 717)
}

test "a video that's grown over one edge and pushed over another tucks at that other" {
  var layout = phone_with("it", Item { ..zoomable, edges: tucks_everywhere })
  layout.pinch("it", 2.0)
  expect place_after(layout, Vector(0, 61), Vector(2000, 0)) == (true, 64, 776)
}

test "a tucked button that's pinched has the handle of its new size, and doesn't tuck by growing" {
  var layout = phone_with("it", Item { ..tucked_button, max_zoom: 2.0 })
  layout.pinch("it", 1.25)
  expect place_after(layout, Vector(-8, 100)) == (true, 376, 475)
  expect place_after(layout, Vector(-9, 100)) == (false, 334, 475)

  var tiny = phone_with("it", Item { ..tucked_button, size: Dimensions(10, 10), max_zoom: 2.0 })
  tiny.pinch("it", 2.0)
  expect place_after(tiny, Vector(-5, 100)) == (true, 391, 490)
  expect place_after(tiny, Vector(-6, 100)) == (false, 364, 490)
}
