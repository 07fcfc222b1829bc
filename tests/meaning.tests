// An item tucks, and comes out, only when the person means it. These use the default settings.
import floating { Dimensions, Edge, Fraction, Item, Rect, Vector }
import ./phone {
  halfway, landscape, phone_with, place_after, portrait, tucked_button, tucks_everywhere, zoomable,
}

test "a tucked button comes out only if it's pulled further than the slop" {
  expect place_after(phone_with("it", tucked_button), Vector(-8, 100)) == (true, 381, 480)
  expect place_after(phone_with("it", tucked_button), Vector(-9, 100)) == (false, 344, 480)
}

test "a pull and a glide add up" {
  expect place_after(phone_with("it", tucked_button), Vector(-4, 100), Vector(-16, 0))
    == (true, 381, 480)
  expect place_after(phone_with("it", tucked_button), Vector(-4, 100), Vector(-20, 0))
    == (false, 344, 480)
}

test "a tucked button that's flicked along its edge may drift inward" {
  expect place_after(phone_with("it", tucked_button), Vector(0, 100), Vector(-200, 600))
    == (true, 381, 630)
  expect place_after(phone_with("it", tucked_button), Vector(0, 100), Vector(-300, 600))
    == (false, 344, 630)
}

test "a tucked video stays through a flick along its edge, and while half of it is hidden" {
  var layout = phone_with("it", zoomable)
  layout.drag("it", Vector(120, -300))
  layout.release("it")
  expect layout.placement("it").frame == Rect(376, 394, 160, 90)
  expect place_after(layout, Vector(0, -100), Vector(-300, -1500)) == (true, 376, 16)
  expect place_after(layout, Vector(-56, 0)) == (true, 376, 394)
  expect place_after(layout, Vector(-56, 0), Vector(-300, -1500)) == (true, 376, 19)
  expect place_after(layout, Vector(-57, 0)) == (false, 224, 694)
}

test "it still takes half of a parked button to tuck it, and its inward drift counts" {
  layout = phone_with("it", Item { ..tucked_button, home: :edge(:right, halfway) })
  expect place_after(layout, Vector(29, 0)) == (false, 344, 380)
  expect place_after(layout, Vector(36, 0)) == (true, 381, 380)
  expect place_after(layout, Vector(36, 0), Vector(-4, 600)) == (false, 344, 530)
}

test "a displaced button needs a pull at the edge that it's shown behind, and not at its home's" {
  var layout = phone_with("it", tucked_button)
  layout.keep_clear("drawer", Rect(360, 0, 40, 800))
  expect layout.placement("it").frame == Rect(-21, 380, 40, 40)

  var carried = copy layout
  carried.drag("it", Vector(396, 100))
  carried.release("it")
  expect carried.item("it")?.home == :edge(:right, Fraction(464, 728))

  layout.drag("it", Vector(6, 100))
  if each(false, true) { layout.remove_area("drawer") }
  layout.release("it")
  placed = layout.placement("it")
  expect placed.is_tucked and placed.status == :at_home and placed.frame == Rect(-21, 480, 40, 40)
}

test "a tiny button comes out once it's wholly in view, or if it's flicked out" {
  layout = phone_with("it", Item { ..tucked_button, size: Dimensions(10, 10) })
  expect place_after(layout, Vector(-5, 100)) == (true, 396, 495)
  expect place_after(layout, Vector(-6, 100)) == (false, 374, 495)
  expect place_after(layout, Vector(0, 100), Vector(-200, 0)) == (false, 374, 495)
}

test "the pull is the same at every edge" {
  (edge, stray, pull) = each(
    (Edge.left, Vector(8, 100), Vector(9, 100)),
    (Edge.right, Vector(-8, -100), Vector(-9, -100)),
    (Edge.top, Vector(100, 8), Vector(100, 9)),
    (Edge.bottom, Vector(-100, -8), Vector(-100, -9)),
  )
  size = each(Dimensions(40, 30), Dimensions(30, 40))
  layout = phone_with("it", Item {
    ..tucked_button,
    size,
    edges: tucks_everywhere,
    home: :tucked(edge, halfway),
  })

  expect place_after(layout, stray).0 and not place_after(layout, pull).0
}

test "a button that's slid into a corner tucks at the edge that it's further over" {
  layout = phone_with("it", Item { ..tucked_button, edges: tucks_everywhere })
  expect place_after(layout, Vector(-8, -399)) == (true, 381, 16)
  expect place_after(layout, Vector(-8, -400)) == (true, 344, -21)
}

test "a button that's told to come out while it's held needs no pull" {
  var layout = phone_with("it", tucked_button)
  layout.drag("it", Vector(0, 20))
  layout.untuck("it")
  expect place_after(layout, Vector(-8, 100)) == (false, 344, 480)
}

test "a video that's pinched over the edge tucks only if it has been pushed there too" {
  (drag, velocity, frame) = each(
    (Vector(-10, -10), Vector(430, 0), Rect(64, 604, 320, 180)),
    (Vector(16, 0), Vector(400, 0), Rect(64, 604, 320, 180)),
    (Vector(17, 0), Vector(400, 0), Rect(376, 604, 320, 180)),
  )
  var layout = phone_with("it", zoomable)
  layout.pinch("it", 2.0)
  layout.drag("it", drag)
  layout.release("it", velocity)
  expect layout.placement("it").frame == frame and layout.item("it")?.zoom == 2.0
}

test "how much of a pinched video is hidden is judged at the size that's shown" {
  var layout = phone_with("it", zoomable)
  layout.pinch("it", 2.0)
  expect place_after(layout, Vector(17, 0), Vector(316, 0)) == (true, 376, 604)
  expect place_after(layout, Vector(17, 0), Vector(312, 0)) == (false, 64, 604)
}

test "a video that's pinched smaller has to be over the edge at that size too" {
  var layout = phone_with("it", zoomable)
  layout.pinch("it", 0.5)
  expect place_after(layout, Vector(56, 0), Vector(400, 0)) == (false, 304, 739)
  expect place_after(layout, Vector(57, 0), Vector(400, 0)) == (true, 376, 717)
}

test "a video that's grown over one edge and pushed over another tucks at that other" {
  var layout = phone_with("it", Item { ..zoomable, edges: tucks_everywhere })
  layout.pinch("it", 2.0)
  expect place_after(layout, Vector(0, 61), Vector(2000, 0)) == (true, 64, 776)
}

test "a tucked button that's pinched has the handle of its new size, and doesn't tuck by growing" {
  var layout = phone_with("it", Item { ..tucked_button, max_zoom: 2.0 })
  layout.pinch("it", 1.25)
  expect place_after(layout, Vector(-8, 100)) == (true, 376, 475)
  expect place_after(layout, Vector(-9, 100)) == (false, 334, 475)

  var tiny = phone_with("it", Item { ..tucked_button, size: Dimensions(10, 10), max_zoom: 2.0 })
  tiny.pinch("it", 2.0)
  expect place_after(tiny, Vector(-5, 100)) == (true, 391, 490)
  expect place_after(tiny, Vector(-6, 100)) == (false, 364, 490)
}

test "a slide stays tucked though a rotation or a new shape shows more of the button" {
  var layout = phone_with("it", tucked_button)
  layout.drag("it", Vector(-8, 100))
  if each(true, false) {
    layout.set_screen(landscape)
  } else {
    layout.set_size("it", Dimensions(80, 40))
  }

  expect layout.placement("it").visible.width > 24 + 8
  expect place_after(layout, Vector(-8, 100)).0
  expect not place_after(layout, Vector(-9, 100)).0
  expect not place_after(layout, Vector(-8, 100), Vector(-200, 0)).0
}

test "a drag that has strayed isn't a slide, even if it ends in line with its start" {
  var layout = phone_with("it", tucked_button)
  layout.drag("it", Vector(15, 100))
  layout.set_screen(landscape)
  expect not place_after(layout, Vector(0, 100)).0
}

test "a button that a rotation brings wholly into view isn't hidden again" {
  var layout = phone_with("it", Item { ..tucked_button, size: Dimensions(20, 20) })
  layout.drag("it", Vector(-8, 100))
  layout.set_screen(landscape)
  expect layout.placement("it").visible.width == 20
  expect not place_after(layout, Vector(-8, 100)).0
}

test "a drag that's put back leaves a tucked or hidden video so, even if it was wholly in view" {
  tucked = Item { ..zoomable, home: :tucked(:right, halfway) }
  item = each(tucked, Item { ..zoomable, may_hide: true })
  var layout = phone_with("it", item)
  layout.keep_clear("sheet", Rect(0, 0, 800, 800))
  layout.drag("it", Vector(-300, 0))
  layout.set_screen(landscape)
  layout.drag("it", Vector(0, 0))
  expect layout.placement("it").visible == layout.placement("it").frame
  layout.release("it")
  expect layout.placement("it").is_tucked and layout.item("it") == item
}

test "a rotation or a new shape doesn't turn a pinch into a push" {
  var layout = phone_with("it", Item { ..zoomable, max_zoom: 4.0 }, landscape)
  layout.pinch("it", 4.0)
  layout.drag("it", Vector(0, -20))

  // Each leaves the pinch less room, so the video is then over the edge even at its first zoom.
  if each(true, false) {
    layout.set_screen(portrait)
  } else {
    layout.set_size("it", Dimensions(320, 90))
  }

  if each(false, true) { layout.set_screen(Rect(0, 0, 400, 700)) }
  expect not place_after(layout, Vector(0, -20), Vector(2000, 0)).0
  expect place_after(layout, Vector(10, -20), Vector(2000, 0)).0
}

test "a video that's pushed over the edge as it's pinched still tucks after a rotation" {
  var layout = phone_with("it", Item { ..zoomable, max_zoom: 4.0 }, landscape)
  layout.pinch("it", 4.0)
  layout.drag("it", Vector(20, 0))
  layout.set_screen(portrait)
  expect place_after(layout, Vector(20, 0), Vector(2000, 0)).0
}
