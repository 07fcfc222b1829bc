// A held item, while the screen or its own size changes, in one step or in many.
import floating { Corner, Dimensions, Fraction, Item, Layout, Rect, Vector }
import random
import ./phone {
  button, halfway, landscape, phone_with, place_after, portrait, tucked_button, video, zoomable,
}

fn Layout.frame(self) -> Rect { @placement("it").frame }

// Whether the item's top left corner is within two pixels of a place.
fn Layout.is_near(self, x: Int, y: Int) -> Bool {
  (@frame().x - x).abs() <= 2 and (@frame().y - y).abs() <= 2
}

test "a rotation during a drag doesn't push the item over the edge" {
  var layout = Layout(landscape)
  layout.add("call", video)
  layout.drag("call", Vector(-20, 0))
  layout.set_screen(portrait)
  layout.drag("call", Vector(-25, 0))
  layout.release("call")
  expect layout.item("call") == video
}

test "a rotation or a new shape doesn't leave a held item where a flick would hide it" {
  var layout = Layout(landscape)
  layout.add("call", Item { size: Dimensions(320, 180) })
  layout.drag("call", Vector(0, -20))
  if each(true, false) {
    layout.set_screen(portrait)
  } else {
    layout.set_size("call", Dimensions(480, 180))
  }

  call = layout.placement("call")
  expect call.visible == call.frame
  layout.release("call", Vector(800, 0))
  expect layout.item("call")?.home == :corner(:bottom_right)
}

test "a tucked item that's being slid stays tucked through a rotation or a new shape" {
  var layout = phone_with("call", Item { ..video, home: :tucked(:right, halfway) }, margin: 10)
  layout.drag("call", Vector(0, -20))
  layout.set_screen(each(portrait, landscape))
  layout.set_size("call", each(video.size, Dimensions(90, 160), Dimensions(360, 90)))
  layout.release("call")
  expect layout.item("call")?.home is some(:tucked(:right, _))
}

test "a slide stays tucked though a rotation or a new shape shows more of the button" {
  var layout = phone_with("it", tucked_button)
  layout.drag("it", Vector(-8, 100))
  if each(true, false) {
    layout.set_screen(landscape)
  } else {
    layout.set_size("it", Dimensions(80, 40))
  }

  expect layout.placement("it").visible.width > 24 + 8
  expect place_after(layout, Vector(-8, 100)).0
  expect not place_after(layout, Vector(-9, 100)).0
  expect not place_after(layout, Vector(-8, 100), Vector(-200, 0)).0
}

test "a drag that has strayed isn't a slide, even if it ends in line with its start" {
  var layout = phone_with("it", tucked_button)
  layout.drag("it", Vector(15, 100))
  layout.set_screen(landscape)
  expect not place_after(layout, Vector(0, 100)).0
}

test "a button that a rotation brings wholly into view isn't hidden again" {
  var layout = phone_with("it", Item { ..tucked_button, size: Dimensions(20, 20) })
  layout.drag("it", Vector(-8, 100))
  layout.set_screen(landscape)
  expect layout.placement("it").visible.width == 20
  expect not place_after(layout, Vector(-8, 100)).0
}

test "a drag that's put back leaves a tucked or hidden video so, even if it was wholly in view" {
  tucked = Item { ..zoomable, home: :tucked(:right, halfway) }
  item = each(tucked, Item { ..zoomable, may_hide: true })
  var layout = phone_with("it", item)
  layout.keep_clear("sheet", Rect(0, 0, 800, 800))
  layout.drag("it", Vector(-300, 0))
  layout.set_screen(landscape)
  layout.drag("it", Vector(0, 0))
  expect layout.placement("it").visible == layout.placement("it").frame
  layout.release("it")
  expect layout.placement("it").is_tucked and layout.item("it") == item
}

test "a rotation or a new shape doesn't turn a pinch into a push" {
  var layout = phone_with("it", Item { ..zoomable, max_zoom: 4.0 }, landscape)
  layout.pinch("it", 4.0)
  layout.drag("it", Vector(0, -20))

  // Each leaves the pinch less room, so the video is then over the edge even at its first zoom.
  if each(true, false) {
    layout.set_screen(portrait)
  } else {
    layout.set_size("it", Dimensions(320, 90))
  }

  if each(false, true) { layout.set_screen(Rect(0, 0, 400, 700)) }
  expect not place_after(layout, Vector(0, -20), Vector(2000, 0)).0
  expect place_after(layout, Vector(10, -20), Vector(2000, 0)).0
}

test "a video that's pushed over the edge as it's pinched still tucks after a rotation" {
  var layout = phone_with("it", Item { ..zoomable, max_zoom: 4.0 }, landscape)
  layout.pinch("it", 4.0)
  layout.drag("it", Vector(20, 0))
  layout.set_screen(portrait)
  expect place_after(layout, Vector(20, 0), Vector(2000, 0)).0
}

test "a held video is where it was once the screen has shrunk and grown back" {
  is_jittering = each(false, true)
  var layout = phone_with("it", zoomable)
  layout.drag("it", Vector(0, -300))
  for step in 1..=120 {
    layout.set_screen(Rect(0, 0, 400, 740 + (60 - step).abs()))
    if is_jittering { layout.drag("it", Vector(0, -300 - step % 2)) }
  }

  expect layout.is_near(224, 394)
  layout.release("it")
  expect layout.item("it") == zoomable
}

test "a held video keeps up with a screen that widens a pixel at a time" {
  var layout = phone_with("it", zoomable, Rect(0, 0, 800, 600))
  layout.drag("it", Vector(-100, 0))
  for width in 801..=1300 { layout.set_screen(Rect(0, 0, width, 600)) }
  expect layout.is_near(901, 494)
  layout.release("it")
  expect layout.item("it") == zoomable
}

test "a touched button is where it was once a keyboard has slid in and out" {
  item = Item { ..button, snap: :edges, home: :edge(:right, Fraction(1, 5)) }
  var layout = phone_with("it", item)
  layout.drag("it", Vector(0, 0))
  expect layout.frame() == Rect(336, 160, 48, 48)
  for n in 1..=36 { layout.set_screen(Rect(0, 0, 400, 800 - 300 * n / 36)) }
  for n in 1..=36 { layout.set_screen(Rect(0, 0, 400, 500 + 300 * n / 36)) }
  expect layout.is_near(336, 160)
}

test "a held video that grows smoothly has the same share of it hidden" {
  var layout = phone_with("it", zoomable)
  layout.drag("it", Vector(26, -300))
  expect layout.frame() == Rect(250, 394, 160, 90)
  for width in 162..=320 by 2 { layout.set_size("it", Dimensions(width, 90)) }
  expect layout.is_near(100, 394)
  layout.release("it", Vector(400, 0))
  expect layout.item("it")?.home == :corner(:bottom_right)
  expect layout.frame() == Rect(64, 694, 320, 90)
}

test "a video that a wider screen has brought into view stays there when the screen narrows again" {
  var layout = phone_with("it", zoomable)
  layout.drag("it", Vector(26, -300))
  layout.set_screen(Rect(0, 0, 800, 800))
  layout.set_screen(portrait)
  expect layout.frame() == Rect(240, 394, 160, 90)
}

test "a screen that only grows leaves a video over the edge as one call would, even via full view" {
  var layout = phone_with("it", Item { size: Dimensions(1280, 720) }, Rect(0, 0, 400, 122))
  layout.drag("it", Vector(26, 0))
  expect layout.frame() == Rect(250, 16, 160, 90)
  if each(false, true) {
    layout.set_screen(Rect(0, 0, 800, 122))
    expect layout.frame() == Rect(580, 16, 160, 90)
  }

  layout.set_screen(Rect(0, 0, 800, 302))
  expect layout.frame() == Rect(350, 16, 480, 270)
}

test "a finger that moves between the steps of a resize starts a new one" {
  (translation, frame) =
    each((Vector(26, 1), Rect(320, 18, 480, 270)), (Vector(26, 0), Rect(350, 16, 480, 270)))
  var layout = phone_with("it", Item { size: Dimensions(1280, 720) }, Rect(0, 0, 400, 122))
  layout.drag("it", Vector(26, 0))
  layout.set_screen(Rect(0, 0, 800, 122))
  layout.drag("it", translation)
  layout.set_screen(Rect(0, 0, 800, 302))
  expect layout.frame() == frame
}

fn between(edit rng: random.Rng, low: Int, high: Int) -> Int { low + rng.below(high - low + 1) }

fn any_size(edit rng: random.Rng, low: Int, high: Int) -> Dimensions {
  Dimensions(between(edit rng, low, high), between(edit rng, low, high))
}

// Sizes that only grow, or only shrink. The sides take turns, in steps that are mostly small.
fn one_way_sizes(edit rng: random.Rng) -> List<Dimensions> {
  var size = any_size(edit rng, 1, 500), sizes = List<Dimensions>()
  for _ in 0..6 {
    (across, down) = [(1, 0), (0, 1), (1, 1), (2, 1), (9, 0), (0, 9)][rng.below(6)]
    for _ in 0..=rng.below(60) {
      sizes.push(size)
      size = Dimensions(size.width + across, size.height + down)
    }
  }

  if rng.below(2) == 0 { sizes } else { sizes.reversed() }
}

// An item that's held anywhere. It may be resting, pinched, over an edge or too large for the
// screen.
fn any_hold(edit rng: random.Rng, size: Dimensions, screen: Dimensions) -> Layout {
  item = Item { ..zoomable, size, home: :corner(Corner.all[rng.below(4)]) }
  far = [8, 100, 600][rng.below(3)]
  translation = Vector(between(edit rng, -far, far), between(edit rng, -far, far))
  var layout = phone_with("it", item, Rect(-7, 30, screen.width, screen.height))
  layout.drag("it", translation)
  if rng.below(3) == 0 { layout.pinch("it", 0.5 + 1.5 * rng.float()) }
  layout
}

fn Layout.resize(edit self, is_screen: Bool, size: Dimensions) {
  if is_screen { @set_screen(Rect(-7, 30, size.width, size.height)) } else { @set_size("it", size) }
}

test "a screen or an item that only grows or only shrinks ends as it would after one call" {
  is_screen = each(true, false)
  var rng = random.new(1)
  for _ in 0..2000 {
    sizes = one_way_sizes(edit rng)
    other = any_size(edit rng, 1, 1300)
    (size, screen) = if is_screen { (other, sizes[0]) } else { (sizes[0], other) }
    var stepped = any_hold(edit rng, size, screen)

    // It makes no difference what the gesture has been through before.
    if rng.below(2) == 0 {
      stepped.resize(is_screen, any_size(edit rng, 1, 1300))
      stepped.resize(is_screen, sizes[0])
    }

    var at_once = copy stepped
    for next in sizes { stepped.resize(is_screen, next) }
    at_once.resize(is_screen, sizes[sizes.size - 1])
    expect stepped.is_near(at_once.frame().x, at_once.frame().y)
  }
}

test "an item that's clear of the edges keeps its exact place, whatever comes between the steps" {
  var rng = random.new(2)
  for _ in 0..100 {
    var screen = Dimensions(2000, 2000), moved = Vector(0, 0), x = 1000.0, y = 1000.0
    var layout = Layout(Rect(0, 0, 2000, 2000))
    layout.add("it", zoomable)
    start = Vector(1000 - layout.frame().x - 80, 1000 - layout.frame().y - 45)
    layout.drag("it", start)
    for _ in 0..1000 {
      change = Vector(between(edit rng, -3, 3), between(edit rng, -3, 3))
      match rng.below(5) {
        0 => {
          moved = Vector(moved.x + change.x, moved.y + change.y)
          layout.drag("it", Vector(start.x + moved.x, start.y + moved.y))
          x += F64(change.x)
          y += F64(change.y)
        }
        1 => layout.pinch("it", 0.5 + rng.float())
        2 => layout.set_size("it", any_size(edit rng, 80, 200))
        else => {
          next = Dimensions(screen.width + change.x, screen.height + change.y)
          layout.set_screen(Rect(0, 0, next.width, next.height))
          x *= F64(next.width) / F64(screen.width)
          y *= F64(next.height) / F64(screen.height)
          screen = next
        }
      }

      frame = layout.frame()
      expect (F64(frame.x) + F64(frame.width) / 2.0 - x).abs() <= 2.0
      expect (F64(frame.y) + F64(frame.height) / 2.0 - y).abs() <= 2.0
    }
  }
}

test "an item that grows over an edge keeps its hidden share, whatever comes between the steps" {
  var rng = random.new(3)
  for _ in 0..300 {
    (width, zoom) = (between(edit rng, 100, 200), 0.8 + 0.4 * rng.float())
    (home, outward) = [(Corner.bottom_left, -1), (Corner.bottom_right, 1)][rng.below(2)]
    item = Item { ..zoomable, size: Dimensions(width, 90), zoom, home: :corner(home) }
    across = outward * between(edit rng, 16, 50)
    var stepped = phone_with("it", item, Rect(0, 0, 1600, 800))
    stepped.drag("it", Vector(across, -300))
    var at_once = copy stepped
    scales = [1.0, [1.0, 1.003, 1.5, 1.0 + 0.5 * rng.float()][rng.below(4)]]
    var has_come_in = false
    for step in 1..=400 {
      if stepped.placement("it").visible == stepped.frame() { has_come_in = true }
      stepped.set_size("it", Dimensions(width + step, 90))
      stepped.drag("it", Vector(across, -300 - step % 2))
      stepped.pinch("it", scales[step % 2])
    }

    at_once.set_size("it", Dimensions(width + 400, 90))

    // A pinch can bring in an item that's a pixel over the edge. Its hidden share is then none.
    frame = at_once.frame()
    x = if has_come_in { frame.x.clamp(0, 1600 - frame.width) } else { Int(frame.x) }
    expect stepped.is_near(x, frame.y) and (x - frame.x).abs() <= 5
  }
}

test "an item that's too large for the screen keeps its hidden share as the screen grows" {
  var rng = random.new(4)
  for _ in 0..300 {
    item = Item { size: Dimensions(between(edit rng, 1300, 3000), 3000) }
    across = between(edit rng, 16, 70)
    var stepped = phone_with("it", item, Rect(0, 0, 400, 400))
    stepped.drag("it", Vector(across, -20))
    var at_once = copy stepped
    for step in 1..=400 {
      stepped.set_screen(Rect(0, 0, 400 + step, 400 + step))
      stepped.drag("it", Vector(across, -20 - step % 2))
    }

    at_once.set_screen(Rect(0, 0, 800, 800))
    expect (stepped.frame().x - at_once.frame().x).abs() <= 2
  }
}
