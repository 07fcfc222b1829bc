// What README.md shows and promises about the defaults.
import floating { Dimensions, Item, Layout, Rect, Settings, Vector }

test "a call stays handy" {
  var layout = Layout(Rect(0, 0, 400, 800))  // This is x, y, width and height, in whole pixels.
  layout.add("call", Item { size: Dimensions(160, 90) })
  expect layout.placement("call").frame == Rect(224, 694, 160, 90)

  // The keyboard comes, and goes.
  layout.keep_clear("keyboard", Rect(0, 500, 400, 300), rank: 1)
  expect layout.placement("call").frame == Rect(224, 394, 160, 90)
  expect layout.placement("call").status == :displaced([:area("keyboard")])
  layout.remove_area("keyboard")
  expect layout.placement("call").status == :at_home
  expect layout.placement("call").frame == Rect(224, 694, 160, 90)

  // The person throws the call upward.
  layout.drag("call", Vector(0, -40))
  layout.release("call", velocity: Vector(0, -2000))
  expect layout.item("call")?.home == :corner(:top_right)
  expect layout.placement("call").frame == Rect(224, 16, 160, 90)

  // Then they push it over the edge, which leaves a handle.
  layout.drag("call", Vector(120, 0))
  layout.release("call")
  expect layout.placement("call").visible == Rect(376, 16, 24, 90)
}

test "the default settings are the ones that are documented" {
  expect Settings {} == Settings { margin: 16, handle: 24, glide_ms: 250, slop: 8, corner_pull: 24 }
}
