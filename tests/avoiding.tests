// An item moves clear of areas and other items. With no margin, it stands right against them.
import floating { Edges, Item, Rect }
import ./phone { edge_button, halfway, keyboard, phone_with, portrait, video, video_home }

test "a video rides above the keyboard, and goes home when that leaves" {
  var layout = phone_with("call", video, margin: 0)
  before = layout.placement("call")
  expect before.status == :at_home
  for top in [790, 650, 500, 700] {
    layout.keep_clear("keyboard", Rect { ..keyboard, y: top })
    call = layout.placement("call")
    expect call.frame == Rect(240, top - 90, 160, 90)
    expect call.status == :displaced([:area("keyboard")]) and call.covers.is_empty()
    expect layout.item("call") == video
  }

  layout.remove_area("keyboard")
  layout.remove_area("keyboard")
  expect layout.placement("call") == before
}

test "an area that's empty, elsewhere or only touching moves nothing" {
  var layout = phone_with("call", video, margin: 10)
  layout.keep_clear("area", each(Rect(300, 720, 0, 20), Rect(0, 0, 400, 50), Rect(0, 790, 400, 10)))
  expect layout.placement("call").frame == video_home
}

test "the reasons are what's over the home, highest rank first" {
  var layout = phone_with("call", video, margin: 10)
  layout.keep_clear("toolbar", Rect(0, 750, 400, 50), rank: 1)
  layout.keep_clear("title", Rect(0, 0, 400, 50), rank: 9)
  layout.keep_clear("keyboard", keyboard, rank: 2)
  expect layout.placement("call").status == :displaced([:area("keyboard"), :area("toolbar")])
}

test "an item slides along its edge, even if stepping inward is a little shorter" {
  var layout = phone_with("chat", edge_button, margin: 0)
  layout.keep_clear("menu", Rect(0, 360, 40, 100))
  expect layout.placement("chat").frame == Rect(0, 300, 60, 60)
}

test "an item steps over the bars along its edges if they're within its reach" {
  (reach, frame) = each((30, Rect(210, 680, 160, 90)), (29, Rect(0, 680, 160, 90)))
  var layout = phone_with("call", Item { ..video, reach }, margin: 0)
  layout.keep_clear("dock", Rect(370, 0, 30, 800))
  layout.keep_clear("toolbar", Rect(0, 770, 400, 30))
  expect layout.placement("call").frame == frame
}

test "with no free spot, the lowest rank is covered" {
  var layout = phone_with("call", video, margin: 0)
  layout.keep_clear("keyboard", keyboard, rank: 3)
  layout.keep_clear("draft", Rect(0, 300, 400, 200), rank: 2)
  layout.keep_clear("history", Rect(0, 0, 400, 300), rank: 1)
  call = layout.placement("call")
  expect call.frame == Rect(240, 210, 160, 90) and call.covers == [:area("history")]
}

test "an area that can't be escaped doesn't stop an item from avoiding the rest" {
  var layout = phone_with("call", video, margin: 0)
  layout.keep_clear("slides", portrait, rank: 9)
  layout.keep_clear("keyboard", keyboard)
  call = layout.placement("call")
  expect call.frame == Rect(240, 410, 160, 90) and call.covers == [:area("slides")]
}

test "an item stays at home if no allowed spot is better" {
  edges = Edges { left: :closed, right: :closed, top: :closed }
  var layout = phone_with("call", Item { ..video, edges, reach: 0 }, margin: 10)
  layout.keep_clear("keyboard", keyboard)
  call = layout.placement("call")
  expect call.frame == video_home and call.status == :at_home
  expect call.covers == [:area("keyboard")]
}

test "of two items with one home, the later waits beside the earlier" {
  var layout = phone_with("call", video, margin: 0)
  layout.add("film", video)
  expect layout.placement("call").status == :at_home
  film = layout.placement("film")
  expect film.frame == Rect(240, 620, 160, 90) and film.status == :displaced([:item("call")])
  layout.remove("call")
  expect layout.placement("film").status == :at_home
}

test "a displaced item doesn't push a later one from its home" {
  var layout = phone_with("call", video, margin: 0)
  for number in 0..each(0, 1, 20) {
    layout.add("button {number}", Item { ..edge_button, home: :corner(:top_left) })
  }

  layout.add("chat", Item { ..edge_button, home: :edge(:right, halfway) })
  layout.keep_clear("keyboard", keyboard)
  expect layout.placement("chat").status == :at_home
  expect layout.placement("call").frame == Rect(240, 280, 160, 90)
}

test "items cover each other before they cover an area" {
  var layout = phone_with("call", video, margin: 0)
  layout.add("film", video)
  layout.keep_clear("page", Rect(0, 90, 400, 710))
  layout.keep_clear("title", Rect(0, 0, 240, 90))
  expect layout.placements().all(each => each.frame == Rect(240, 0, 160, 90))
  expect layout.placement("film").covers == [:item("call")]
}

test "a displaced item keeps the margin between itself and what it avoids" {
  var layout = phone_with("call", video, margin: 10)
  layout.keep_clear("keyboard", keyboard)
  expect layout.placement("call").frame == Rect(230, 400, 160, 90)
  layout.keep_clear("dock", Rect(370, 0, 30, 800))
  expect layout.placement("call").frame == Rect(200, 400, 160, 90)
}

test "a free spot is used even if it has no room for the margin" {
  var layout = phone_with("call", video, margin: 10)
  layout.keep_clear("keyboard", keyboard)
  layout.keep_clear("page", Rect(0, 0, 400, 410))
  call = layout.placement("call")
  expect call.frame == Rect(230, 410, 160, 90) and call.covers.is_empty()
}
