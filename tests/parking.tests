// An item parks at its home, and a call that makes no sense is refused.
import floating { Corner, Edge, Edges, Fraction, Item, Layout, Rect }
import ./phone { edge_button, edge_button_home, landscape, phone_with, portrait, video, video_home }

test "an item parks in its corner, inside the margin" {
  (corner, x, y) = each(
    (Corner.top_left, 10, 10),
    (Corner.top_right, 230, 10),
    (Corner.bottom_left, 10, 700),
    (Corner.bottom_right, 230, 700),
  )
  layout = phone_with("call", Item { ..video, home: :corner(corner) }, margin: 10)
  expect layout.placement("call").frame == Rect(x, y, 160, 90)
}

test "an item parks part of the way along its edge" {
  (edge, x, y) =
    each((Edge.left, 10, 190), (Edge.right, 330, 190), (Edge.top, 90, 10), (Edge.bottom, 90, 730))
  layout = phone_with("chat", Item { ..edge_button, home: :edge(edge, Fraction(1, 4)) }, margin: 10)
  expect layout.placement("chat").frame == Rect(x, y, 60, 60)
}

test "homes follow a rotation, there and back" {
  var layout = phone_with("call", video, margin: 10)
  layout.add("chat", edge_button)
  layout.set_screen(landscape)
  expect layout.placements().map(each => each.frame)
    == [Rect(630, 300, 160, 90), Rect(10, 170, 60, 60)]
  layout.set_screen(portrait)
  expect layout.placements().map(each => each.frame) == [video_home, edge_button_home]
}

test "a screen needn't start at the origin" {
  var layout = phone_with("call", video, margin: 10)
  layout.set_screen(Rect(-400, 50, 400, 800))
  expect layout.placement("call").frame == Rect(-170, 750, 160, 90)
}

test "an item shrinks for as long as the screen is too small for it" {
  var layout = phone_with("call", video, margin: 10)
  layout.set_screen(Rect(0, 0, 100, 100))
  expect layout.placement("call").frame == Rect(10, 45, 80, 45)
  layout.set_screen(Rect(0, 0, 1, 1))
  expect layout.placement("call").frame == Rect(0, 0, 1, 1)
  layout.set_screen(portrait)
  expect layout.placement("call").frame == video_home
}

test "a screen that's empty or out of range is refused" {
  bounds = each(Rect(0, 0, 0, 800), Rect(0, 0, 400, 0), Rect(1 << 28, 0, 1, 1))
  expect Layout(bounds) fails :unusable_screen(_)
  var layout = phone_with("call", video, margin: 10)
  expect layout.set_screen(bounds) fails :unusable_screen(_)
  expect layout.placement("call").frame == video_home
}

test "a home that the item doesn't allow is refused" {
  item = each(
    Item { ..video, edges: Edges { right: :closed, bottom: :closed } },
    Item { ..edge_button, edges: Edges { left: :closed } },
    Item { ..edge_button, snap: :corners },
  )
  var layout = Layout(portrait)
  expect layout.add("call", item) fails :home_not_allowed("call")
  expect layout.placements().is_empty()
}

test "an id names one item, until it's removed" {
  var layout = phone_with("call", video, margin: 10)
  layout.add("chat", edge_button)
  layout.add("help", edge_button)
  expect layout.add("call", edge_button) fails :duplicate_item("call")
  expect layout.item("call") == video
  layout.remove("call")
  expect layout.placements().map(each => each.id) == ["chat", "help"]
  expect layout.item("call") is none
  expect layout.remove("call") fails :unknown_item("call")
  expect layout.placement("call") fails :unknown_item("call")
}

test "a problem's text says what was wrong" {
  var layout = phone_with("call", video, margin: 10), texts = List<Text>()
  layout.add("call", video) catch problem { texts.push("{problem}") }
  layout.remove("film") catch problem { texts.push("{problem}") }
  layout.pinch("call", -1.0) catch problem { texts.push("{problem}") }
  expect texts == [
    "there's already an item called call",
    "there's no item called film",
    "a pinch can't have a scale of -1",
  ]
}
