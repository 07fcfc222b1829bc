import floating { Dimensions, Edge, Edges, Fraction, Item, Rect }
import ./phone { keyboard, phone_with, tucks_everywhere, video }

fn tucked_at(edge: Edge) -> Item {
  Item { ..video, edges: tucks_everywhere, home: :tucked(edge, Fraction(1, 1)) }
}

test "a tucked item shows only its handle" {
  (edge, frame, handle) = each(
    (Edge.left, Rect(-136, 700, 160, 90), Rect(0, 700, 24, 90)),
    (Edge.right, Rect(376, 700, 160, 90), Rect(376, 700, 24, 90)),
    (Edge.top, Rect(230, -66, 160, 90), Rect(230, 0, 160, 24)),
    (Edge.bottom, Rect(230, 776, 160, 90), Rect(230, 776, 160, 24)),
  )
  call = phone_with("call", tucked_at(edge), margin: 10).placement("call")
  expect call.is_tucked and call.frame == frame and call.visible == handle
}

test "a small item is still mostly hidden, and a tiny one still shows" {
  (width, shown) = each((40, 19), (3, 1), (1, 1))
  layout = phone_with("dot", Item { ..tucked_at(:left), size: Dimensions(width, 40) }, margin: 10)
  expect layout.placement("dot").visible.width == shown
}

test "a handle slides clear of the keyboard, and stays tucked" {
  var layout = phone_with("call", tucked_at(each(Edge.right, Edge.bottom)), margin: 10)
  before = layout.placement("call")
  layout.keep_clear("keyboard", keyboard)
  call = layout.placement("call")
  expect call.is_tucked and call.visible == Rect(376, 400, 24, 90)
  expect call.status == :displaced([:area("keyboard")])
  layout.remove_area("keyboard")
  expect layout.placement("call") == before
}

test "the hidden part of an item covers nothing" {
  var layout = phone_with("call", tucked_at(:right), margin: 10)
  layout.keep_clear("closed drawer", Rect(400, 0, 300, 800))
  call = layout.placement("call")
  expect call.status == :at_home and call.covers.is_empty()
}

test "an item can't start tucked at an edge where it may only park" {
  expect phone_with(
    "call",
    Item { ..tucked_at(:top), edges: Edges {} },
    margin: 10,
  ) fails :home_not_allowed(_)
}
