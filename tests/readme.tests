// What README.md shows and promises about the defaults.
import floating { Dimensions, Item, Layout, Rect, Settings, Vector }

test "a call stays handy" {
  var layout = Layout(Rect(0, 0, 400, 800))  // This is x, y, width and height, in whole pixels.
  layout.add("call", Item { size: Dimensions(160, 90) })
  expect layout.placement("call").frame == Rect(224, 694, 160, 90)

  // The keyboard comes, and goes.
  layout.keep_clear("keyboard", Rect(0, 500, 400, 300), rank: 1)
  expect layout.placement("call").frame == Rect(224, 394, 160, 90)
  expect layout.placement("call").status == :displaced([:area("keyboard")])
  layout.remove_area("keyboard")
  expect layout.placement("call").status == :at_home

  // The person throws the call upward.
  layout.drag("call", Vector(0, -40))
  layout.release("call", velocity: Vector(0, -2000))
  expect layout.item("call")?.home == :corner(:top_right)

  // Then they push it over the edge, which leaves a handle.
  layout.drag("call", Vector(120, 0))
  layout.release("call")
  expect layout.placement("call").visible == Rect(376, 16, 24, 90)
}

test "a call makes room" {
  var layout = Layout(Rect(0, 0, 800, 400))
  video = Item { size: Dimensions(160, 90), min_zoom: 0.5, may_shrink: true, may_hide: true }
  layout.add("call", video)

  layout.keep_clear("panel", Rect(0, 0, 684, 400))
  expect layout.placement("call").frame == Rect(684, 328, 100, 56)
  expect layout.placement("call").form == :shrunk(0.625)  // This is the zoom that it's shown at.

  layout.keep_clear("panel", Rect(0, 0, 720, 400))
  expect layout.placement("call").form == :hidden

  layout.remove_area("panel")
  expect layout.placement("call").form == :usual and layout.item("call") == video
}

test "the default settings are the ones that are documented" {
  expect Settings {} == Settings { margin: 16, handle: 24, glide_ms: 250, slop: 8, corner_pull: 24 }
}
