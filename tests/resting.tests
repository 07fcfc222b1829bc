// A touch that rests on one item leaves the others still. These use the default settings.
import floating { Dimensions, Form, Fraction, Item, Layout, Placement, Rect, Vector }
import ./phone { button, keyboard, landscape, phone_with, zoomable }

const button_corner = Rect(336, 736, 48, 48)
const above_video = Rect(336, 630, 48, 48)

fn call_with_button(video: Item = zoomable) -> Layout {
  var layout = phone_with("video", video)
  layout.add("mute", button)
  layout
}

fn Layout.touch(edit self, id: Str) { @drag(id, Vector(0, 0)) }

fn Layout.others(self, id: Str) -> List<Placement> { @placements().filter(each => each.id != id) }

test "a button stays beside a video that's touched" {
  var layout = call_with_button()
  mute = layout.placement("mute")
  expect mute.frame == above_video and mute.status == :displaced([:item("video")])

  for translation in [Vector(0, 0), Vector(5, -8)] {
    layout.drag("video", translation)
    video = layout.placement("video")
    expect video.status == :held and video.frame == Rect(224, 694, 160, 90) and video.covers == []
    expect layout.placement("mute") == mute
  }

  layout.release("video")
  expect layout.placement("mute") == mute
}

test "a drag that leaves the slop ends the rest for good" {
  var layout = call_with_button()
  if each(false, true) { layout.touch("video") }
  layout.drag("video", Vector(0, -9))
  expect layout.placement("video").frame == Rect(224, 685, 160, 90)
  expect layout.placement("mute").frame == button_corner
  layout.drag("video", Vector(0, 0))
  expect layout.placement("mute").frame == button_corner
  layout.release("video")
  expect layout.placement("mute").frame == above_video
}

test "a pinch with a scale other than 1 ends the rest for good, even if it can't resize the item" {
  var layout = call_with_button(each(zoomable, Item { ..zoomable, max_zoom: 1.0 }))
  for (scale, frame) in [(1.0, above_video), (1.1, button_corner), (1.0, button_corner)] {
    layout.pinch("video", scale)
    expect layout.placement("mute").frame == frame
  }

  layout.cancel("video")
  expect layout.placement("mute").frame == above_video
}

test "several touches can rest at once" {
  var layout = call_with_button()
  layout.add("chat", button)
  video = layout.placement("video")
  chat = layout.placement("chat")
  expect chat.frame == Rect(336, 566, 48, 48) and chat.status == :displaced([:item("video")])

  layout.touch("mute")
  expect layout.others("mute") == [video, chat]
  layout.touch("video")
  expect layout.placement("chat") == chat
}

test "touching a shrunken or hidden item leaves the next one shrunk or hidden" {
  (width, frame, form) = each(
    (684, Rect(684, 272, 100, 56), Form.shrunk(0.625)),
    (720, Rect(776, 188, 160, 90), Form.hidden),
  )
  var layout = Layout(landscape)
  layout.keep_clear("panel", Rect(0, 0, width, 400))
  for id in ["first", "second"] {
    layout.add(id, Item { ..zoomable, may_shrink: true, may_hide: true })
  }

  before = layout.placement("first")
  layout.touch("first")
  second = layout.placement("second")
  expect second.frame == frame and second.form == form
  expect second.status == :displaced([:area("panel"), :item("first")])
  expect layout.placement("first")
    == Placement { ..before, status: :held, form: :usual, is_tucked: false }
}

fn overlapping_videos() -> Layout {
  var layout = Layout(Rect(0, 0, 300, 150))
  for id in ["first", "second"] { layout.add(id, zoomable) }
  layout
}

test "touching either of two items that overlap leaves the other as it was" {
  var layout = overlapping_videos()
  first = layout.placement("first")
  second = layout.placement("second")
  expect first.frame == Rect(124, 44, 160, 90) and first.status == :at_home and first.covers == []
  expect second.frame == Rect(16, 16, 160, 90) and second.covers == [:item("first")]

  layout.touch("second")
  expect layout.placement("first") == first
  layout.release("second")
  layout.touch("first")
  expect layout.placement("second") == second
  expect layout.placement("first").covers == [:item("second")]
}

test "a held item lists another that's held only while that touch rests" {
  var layout = overlapping_videos()
  layout.drag("second", each(Vector(0, 0), Vector(20, 0)))
  layout.touch("first")
  expect layout.placement("second").covers == [:item("first")]
  layout.drag("first", Vector(-20, 0))
  expect layout.placement("second").covers == []
}

test "a tap on a handle moves nothing until the finger lifts" {
  tucked = Item { ..zoomable, home: :tucked(:right, Fraction(1, 1)) }
  var layout = call_with_button(tucked)
  before = layout.others("video")
  expect layout.placement("mute").status == :displaced([:item("video")])
  layout.touch("video")
  layout.untuck("video")
  expect layout.others("video") == before
  expect layout.placement("video").frame == Rect(376, 694, 160, 90)
}

test "an item stays under a resting finger when the keyboard comes, and the others avoid both" {
  var layout = call_with_button()
  layout.touch("video")
  layout.keep_clear("keyboard", keyboard)
  video = layout.placement("video")
  expect video.frame == Rect(224, 694, 160, 90) and video.covers == [:area("keyboard")]
  mute = layout.placement("mute")
  expect mute.frame == Rect(336, 436, 48, 48)
  expect mute.status == :displaced([:area("keyboard"), :item("video")])

  layout.release("video")
  expect layout.placement("mute").frame == Rect(336, 330, 48, 48)
}

test "a resting item keeps its place in proportion when the screen changes" {
  var layout = call_with_button()
  layout.touch("video")
  layout.set_screen(Rect(0, 0, 400, 1600))
  expect layout.placement("video").frame == Rect(224, 1433, 160, 90)
}

test "a resting item doesn't keep another from a home that it isn't over" {
  var layout = call_with_button()
  layout.keep_clear("keyboard", keyboard)
  layout.touch("video")
  layout.remove_area("keyboard")
  expect layout.placement("video").frame == Rect(224, 394, 160, 90)
  expect layout.placement("mute").status == :at_home
}

test "a button doesn't slide under a resting finger when an area reaches the video" {
  var layout = call_with_button()
  layout.touch("video")
  layout.keep_clear("toast", Rect(0, 740, 240, 60))
  expect layout.placement("mute").frame == above_video
}

test "an item that was brought out stays so if it covered nothing only while a touch rested" {
  var layout = Layout(landscape)
  layout.keep_clear("page", Rect(0, 0, 800, 290))
  layout.keep_clear("list", Rect(0, 0, 730, 400))
  layout.add("mute", button)
  layout.add("film", Item { size: Dimensions(280, 90) })
  layout.add("call", Item {
    ..zoomable,
    home: :edge(:bottom, Fraction(5, 6)),
    snap: :edges,
    may_hide: true,
  })

  expect layout.placement("call").form == :hidden
  layout.untuck("call")
  layout.touch("mute")
  layout.keep_clear("list", Rect(0, 0, 500, 400))
  expect layout.placement("call").status == :at_home and layout.placement("call").covers == []

  // The film then goes home, which leaves the call no free spot.
  if each(true, false) { layout.drag("mute", Vector(0, -9)) } else { layout.pinch("mute", 1.1) }
  call = layout.placement("call")
  expect call.visible == call.frame and not call.covers.is_empty()
}

test "a video may move onto a touched button that would give way to it" {
  var layout = call_with_button()
  layout.touch("mute")
  layout.keep_clear("toolbar", Rect(0, 720, 400, 80))
  video = layout.placement("video")
  expect video.frame == Rect(224, 614, 160, 90) and video.covers == []
  mute = layout.placement("mute")
  expect mute.frame == above_video and mute.covers == [:item("video")]

  layout.release("mute")
  expect layout.placement("mute").frame == Rect(336, 550, 48, 48)
}
