// A pinch changes an item's zoom, within its limits.
import floating { Dimensions, Item, Layout, Rect, Vector }
import ./phone { landscape, phone_with, portrait, very_zoomable, video, video_home }

fn pinch_and_release(edit layout: Layout, scale: F64) -> Rect {
  layout.pinch("call", scale)
  layout.release("call")
  layout.placement("call").frame
}

test "a pinched item grows about its center, and then settles into its corner" {
  var layout = phone_with("call", very_zoomable, margin: 10)
  layout.pinch("call", 1.5)
  expect layout.placement("call").frame == Rect(190, 678, 240, 135)
  expect pinch_and_release(edit layout, 2.0) == Rect(70, 610, 320, 180)
}

test "a pinch stops at the item's limits and at the screen's" {
  var layout = phone_with("call", very_zoomable, margin: 10)
  expect pinch_and_release(edit layout, 0.0).width == 80
  expect pinch_and_release(edit layout, 1e308).width == 380
  expect pinch_and_release(edit layout, 0.5).width == 190
  layout.set_screen(landscape)
  expect pinch_and_release(edit layout, 100.0).width == 640
}

test "an item keeps its size unless it's given a range of zooms" {
  var layout = phone_with("call", video, margin: 10)
  expect pinch_and_release(edit layout, each(0.5, 2.0)) == video_home
}

test "a pinch on a displaced item leaves its home alone" {
  var layout = phone_with("call", very_zoomable, margin: 10)
  layout.keep_clear("sheet", Rect(0, 200, 400, 600))
  expect pinch_and_release(edit layout, 1.5) == Rect(150, 55, 240, 135)
  expect layout.item("call")?.home == video.home
}

test "a pinch without a drag isn't a throw, however fast the fingers lift" {
  var layout = phone_with("call", very_zoomable, margin: 10)
  layout.keep_clear("sheet", Rect(0, 200, 400, 600))
  layout.pinch("call", 1.5)
  layout.release("call", each(Vector(40, 0), Vector(-3000, -3000)))
  expect layout.item("call") == Item { ..very_zoomable, zoom: 1.5 }
}

test "one gesture can drag and pinch, and canceling undoes both" {
  var layout = phone_with("call", very_zoomable, margin: 10)
  layout.drag("call", Vector(-200, -600))
  layout.pinch("call", 2.0)
  var canceled = copy layout
  canceled.cancel("call")
  expect canceled.placement("call").frame == video_home
  layout.release("call")
  expect layout.placement("call").frame == Rect(10, 10, 320, 180)
}

test "a drag on a small screen doesn't lose the zoom that was chosen on a large one" {
  var layout = phone_with("call", Item { ..very_zoomable, zoom: 4.0 }, margin: 10)
  layout.drag("call", Vector(0, -500))
  layout.release("call")
  layout.set_screen(landscape)
  expect layout.placement("call").frame == Rect(150, 10, 640, 360)
}

test "a pinch that shows no change doesn't lose the zoom that was chosen on a large screen" {
  (min_zoom, scale) = each((3.0, 0.5), (0.5, 0.9999))
  var layout = phone_with("call", Item { ..very_zoomable, zoom: 4.0, min_zoom }, margin: 10)
  before = layout.placement("call").frame
  expect pinch_and_release(edit layout, scale) == before
  layout.set_screen(landscape)
  expect layout.placement("call").frame.width == 640
}

test "a video that changes shape keeps its home and its zoom" {
  var layout = phone_with("call", Item { ..very_zoomable, zoom: 2.0 }, margin: 10)
  layout.set_size("call", Dimensions(90, 160))
  expect layout.placement("call").frame == Rect(210, 470, 180, 320)
  expect layout.set_size("film", video.size) fails :unknown_item("film")
}

test "a scale or a zoom that makes no sense is refused" {
  bad = each(-1.0, 0.0 / 0.0, F64.infinity())
  var layout = phone_with("call", very_zoomable, margin: 10)
  expect layout.pinch("call", bad) fails :invalid_scale(_)
  expect layout.placement("call").status == :at_home
  expect layout.add("film", Item { ..very_zoomable, zoom: bad }) fails :invalid_zoom("film")
}

test "an item that's added to a new layout is where it was left" {
  var layout = Layout(portrait), restored = Layout(portrait)
  layout.add("call", very_zoomable)
  layout.drag("call", Vector(150, -333))
  _ = pinch_and_release(edit layout, 1.3)
  restored.add("call", layout.item("call") else panic("it was added above"))
  expect restored.placements() == layout.placements()
}

test "an item whose zoom could reach zero is refused" {
  expect phone_with(
    "call",
    Item { ..very_zoomable, min_zoom: 0.0 },
    margin: 10,
  ) fails :invalid_zoom("call")
}
