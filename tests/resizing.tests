// A held item, while the screen or its own size changes in many small steps. These use the default
// settings.
import floating { Dimensions, Fraction, Item, Layout, Rect, Vector }
import ./phone { portrait, rigid }

fn holding(item: Item, translation: Vector, bounds: Rect = portrait) -> Layout {
  var layout = Layout(bounds)
  layout.add("it", item)
  layout.drag("it", translation)
  layout
}

fn Layout.frame(self) -> Rect { @placement("it").frame }

// Whether the item's top left corner is within two pixels of a place.
fn Layout.is_near(self, x: Int, y: Int) -> Bool {
  (@frame().x - x).abs() <= 2 and (@frame().y - y).abs() <= 2
}

test "a held video is where it was once the screen has shrunk and grown back" {
  is_jittering = each(false, true)
  var layout = holding(rigid, Vector(0, -300))
  for step in 1..=120 {
    layout.set_screen(Rect(0, 0, 400, 740 + (60 - step).abs()))
    if is_jittering { layout.drag("it", Vector(0, -300 - step % 2)) }
  }

  expect layout.is_near(224, 394)
  layout.release("it")
  expect layout.item("it") == rigid
}

test "a held video keeps up with a screen that widens a pixel at a time" {
  var layout = holding(rigid, Vector(-100, 0), Rect(0, 0, 800, 600))
  for width in 801..=1300 { layout.set_screen(Rect(0, 0, width, 600)) }
  expect layout.is_near(901, 494)
  layout.release("it")
  expect layout.item("it") == rigid
}

test "a touched button is where it was once a keyboard has slid in and out" {
  button = Item { size: Dimensions(48, 48), snap: :edges, home: :edge(:right, Fraction(1, 5)) }
  var layout = holding(button, Vector(0, 0))
  expect layout.frame() == Rect(336, 160, 48, 48)
  for n in 1..=36 { layout.set_screen(Rect(0, 0, 400, 800 - 300 * n / 36)) }
  for n in 1..=36 { layout.set_screen(Rect(0, 0, 400, 500 + 300 * n / 36)) }
  expect layout.is_near(336, 160)
}

test "a held video that grows smoothly has the same share of it hidden" {
  var layout = holding(rigid, Vector(26, -300))
  expect layout.frame() == Rect(250, 394, 160, 90)
  for width in 162..=320 by 2 { layout.set_size("it", Dimensions(width, 90)) }
  expect layout.is_near(100, 394)
  layout.release("it", Vector(400, 0))
  expect layout.item("it")?.home == :corner(:bottom_right)
  expect layout.frame() == Rect(64, 694, 320, 90)
}
