// An item that may hide, on a phone that's held sideways.
import floating { Dimensions, Edges, Item, Layout, Rect }
import ./phone { landscape, rigid, typing_sideways }

const shy = Item { ..rigid, may_hide: true }

test "an item hides if its handle covers less, and comes back when the keyboard goes" {
  var layout = typing_sideways(shy)
  call = layout.placement("call")
  expect call.frame == Rect(776, 40, 160, 90) and call.form == :hidden and call.is_tucked
  expect call.covers == [:area("toolbar")] and call.status == :displaced([:area("keyboard")])
  expect layout.item("call") == shy

  layout.remove_area("keyboard")
  expect layout.placement("call").status == :at_home and not layout.placement("call").is_tucked
}

test "items shrink in turn, and hide when no size has room" {
  var layout = Layout(landscape)
  layout.keep_clear("panel", Rect(0, 0, 684, 400))
  for id in ["first", "second"] { layout.add(id, Item { ..shy, may_shrink: true }) }
  expect layout.placement("first").frame == Rect(684, 328, 100, 56)
  expect layout.placement("second").frame == Rect(684, 272, 100, 56)
  expect layout.placement("second").status == :displaced([:area("panel"), :item("first")])

  layout.keep_clear("panel", Rect(0, 0, 720, 400))
  expect layout.placements().map(each => (each.frame, each.form))
    == [(Rect(776, 294, 160, 90), :hidden), (Rect(776, 188, 160, 90), :hidden)]
}

test "an item stays in view if its handle would cover just as much" {
  var layout = Layout(landscape)
  for x in 0..800 by 24 { layout.keep_clear("post {x}", Rect(x, 0, 1, 400)) }
  layout.keep_clear("last post", Rect(799, 0, 1, 400))
  layout.add("call", Item { ..shy, size: Dimensions(49, 90), edges: Edges { left: :park } })
  expect layout.placement("call").form == :usual
}

test "an item hides only at an edge where it may tuck" {
  left_only = typing_sideways(Item { ..shy, edges: Edges { right: :park } })
  expect left_only.placement("call").frame == Rect(-136, 40, 160, 90)
  nowhere = typing_sideways(Item { ..shy, edges: Edges { left: :park, right: :park } })
  expect nowhere.placements() == typing_sideways(rigid).placements()
}

test "an item doesn't make room for one that's placed after it" {
  var layout = Layout(landscape)
  layout.keep_clear("panel", Rect(0, 0, 800, 290))
  layout.keep_clear("list", Rect(0, 0, 600, 400))
  layout.add("call", Item { ..shy, may_shrink: true })
  layout.add("film", rigid)
  expect layout.placement("call").status == :at_home
  expect layout.placement("film").covers == [:item("call")]
}
