// A held item follows the finger, and parks where it's dropped or thrown.
import floating { Dimensions, Edges, Fraction, Home, Item, Layout, Rect, Settings, Vector }
import ./phone {
  edge_button, edge_button_home, halfway, home_after, keyboard, landscape, phone_with, portrait,
  video, zoomable,
}

test "a held item follows the finger from where it's shown, even over an area" {
  var layout = phone_with("call", video, margin: 10)
  layout.keep_clear("keyboard", keyboard)
  layout.drag("call", Vector(-5, 5))
  layout.drag("call", Vector(-100, 150))
  call = layout.placement("call")
  expect call.frame == Rect(130, 550, 160, 90)
  expect call.status == :held and call.covers == [:area("keyboard")]
  layout.cancel("call")
  layout.release("call", Vector(-3000, 0))
  expect layout.item("call") == video and layout.placement("call").frame.y == 400
}

test "a held item can't be dragged out of sight" {
  var layout = phone_with("call", video, margin: 10)
  layout.drag("call", Vector(2_000_000_000, -2_000_000_000))
  expect layout.placement("call").visible == Rect(376, 0, 24, 24)
}

test "other items stay still as a held one passes over them" {
  var layout = phone_with("call", video, margin: 10)
  layout.add("chat", edge_button)
  layout.drag("call", Vector(-220, -330))
  expect layout.placement("chat").frame == edge_button_home
}

test "a held item lists the items that it's over, whichever was added first" {
  var layout = phone_with("call", video, margin: 10)
  layout.add("chat", edge_button)
  (id, translation, other) =
    each(("call", Vector(-220, -330), "chat"), ("chat", Vector(220, 330), "call"))
  layout.drag(id, translation)
  expect layout.placement(id).covers == [:item(other)]
  expect layout.placement(other).covers.is_empty()
}

test "a dropped video goes to the nearest corner that it allows" {
  call = phone_with("it", video, margin: 10)
  expect home_after(call, Vector(-100, -300)) == :corner(:bottom_right)
  expect home_after(call, Vector(-120, -400)) == :corner(:top_left)
  right_only = Item { ..video, edges: Edges { left: :closed, top: :closed, bottom: :closed } }
  one_sided = phone_with("it", right_only, margin: 10)
  expect home_after(one_sided, Vector(-220, -400)) == :corner(:top_right)
}

test "a video that fills the width keeps its side" {
  layout = phone_with("it", Item { ..video, size: Dimensions(380, 200) }, margin: 10)
  expect home_after(layout, Vector(0, -500)) == :corner(:top_right)
}

test "a dropped button goes straight to the nearest edge, or to a corner that's close" {
  var layout = phone_with("chat", edge_button, margin: 10)
  layout.drag("chat", Vector(250, -137))
  layout.release("chat")
  expect layout.placement("chat").frame == Rect(330, 233, 60, 60)
  chat = phone_with("it", edge_button, margin: 10)
  expect home_after(chat, Vector(160, -330)) == :edge(:top, halfway)
  expect home_after(chat, Vector(10, -336)) == :corner(:top_left)
  expect home_after(chat, Vector(10, -335)) == :edge(:left, Fraction(25, 720))
}

test "a throw carries an item on, and however hard it is, doesn't tuck it" {
  call = phone_with("it", video, margin: 10)
  expect home_after(call, Vector(-20, -20), Vector(-100, -100)) == :corner(:bottom_right)
  expect home_after(call, Vector(-20, -20), Vector(0, -2000)) == :corner(:top_right)
  expect home_after(call, Vector(-20, 0), Vector(-2_000_000_000, 0)) == :corner(:bottom_left)
}

test "a drag that comes back to its start is a throw only if it's still moving" {
  (velocity, home) =
    each((Vector(0, 0), edge_button.home), (Vector(0, -9000), Home.corner(:top_left)))
  var layout = phone_with("chat", edge_button, margin: 10)
  layout.drag("chat", Vector(0, 9))
  layout.drag("chat", Vector(0, 0))
  layout.release("chat", velocity)
  expect layout.item("chat")?.home == home
}

test "ending one gesture leaves another item in the other hand" {
  var layout = phone_with("call", video, margin: 10)
  layout.add("chat", edge_button)
  layout.drag("call", Vector(0, -100))
  layout.drag("chat", Vector(20, 50))
  match each(0..3) {
    0 => layout.cancel("call")
    1 => layout.release("call")
    else => layout.remove("call")
  }

  expect layout.placements().filter(each => each.status is :held).map(each => each.frame)
    == [Rect(30, 420, 60, 60)]
}

test "the settings for gestures still apply after a rotation" {
  (settings, translation, velocity, home) = each(
    (Settings { slop: 50 }, Vector(0, 50), Vector(0, 0), edge_button.home),
    (
      Settings { glide_ms: 0 },
      Vector(0, 9),
      Vector(0, -9000),
      Home.edge(:left, Fraction(363, 708)),
    ),
    (Settings { corner_pull: 200 }, Vector(0, -200), Vector(0, 0), Home.corner(:top_left)),
  )
  var layout = Layout(landscape, settings)
  layout.add("chat", edge_button)
  layout.set_screen(portrait)
  layout.drag("chat", translation)
  layout.release("chat", velocity)
  expect layout.item("chat")?.home == home
}

test "a tap on a displaced item leaves its home alone" {
  var layout = phone_with("chat", edge_button, margin: 10)
  layout.keep_clear("sheet", Rect(0, 200, 400, 600))
  layout.drag("chat", each(Vector(1, 0), Vector(8, -8)))
  layout.release("chat", each(Vector(0, 0), Vector(40, 0), Vector(0, -3000)))
  expect layout.item("chat") == edge_button
}

test "an item that's dropped on the keyboard waits above it, and then goes where it was dropped" {
  var layout = phone_with("chat", edge_button, margin: 10)
  layout.keep_clear("keyboard", keyboard)
  layout.drag("chat", Vector(0, 230))
  layout.release("chat")
  expect layout.placement("chat").frame == Rect(10, 430, 60, 60)
  layout.remove_area("keyboard")
  expect layout.placement("chat").frame == Rect(10, 600, 60, 60)
}

test "an item that's removed takes its gesture with it" {
  var layout = phone_with("call", video, margin: 10)
  layout.drag("call", Vector(-200, 0))
  layout.remove("call")
  expect layout.drag("call", Vector(0, 0)) fails :unknown_item("call")
  expect layout.release("call") fails :unknown_item("call")
  expect layout.cancel("call") fails :unknown_item("call")
  expect layout.untuck("call") fails :unknown_item("call")
  layout.add("call", video)
  expect layout.placement("call").status == :at_home
}

test "the largest numbers that a window system has are accepted" {
  least = -0x8000_0000
  most = 0x7fff_ffff
  var layout = Layout(portrait, Settings { glide_ms: most })
  layout.add("call", Item { size: Dimensions(most, most) })
  layout.keep_clear("far away", Rect(least, most, most, most))
  layout.drag("call", Vector(most, least))
  layout.release("call", Vector(most, least))
  expect layout.placement("call").visible == Rect(376, 16, 24, 368)
}

test "a corner needs only one open edge" {
  (edges, home, frame) = each(
    (Edges { top: :closed }, Home.corner(:top_right), Rect(224, 16, 160, 90)),
    (Edges { top: :closed, right: :closed }, Home.corner(:top_left), Rect(16, 16, 160, 90)),
  )
  var layout = Layout(portrait)
  layout.add("call", Item { ..zoomable, edges })
  layout.drag("call", Vector(0, -40))
  layout.release("call", Vector(0, -2000))
  expect layout.item("call")?.home == home and layout.placement("call").frame == frame
}
