// A minute of a video call on a phone, drawn in text after each thing that happens.
import floating { Dimensions, Fraction, Item, Layout, Placement, Rect, Vector }

const screen = Rect(0, 0, 400, 800)
const keyboard = Rect(0, 500, 400, 300)
const sideways = Rect(0, 0, 800, 400)

// Each character stands for this many pixels.
const cell = Dimensions(20, 50)

fn main() {
  call_upright()
  type_sideways()
}

fn call_upright() {
  var layout = Layout(screen)
  layout.add("call", Item { size: Dimensions(160, 90), max_zoom: 2.0 })
  layout.add("mute", Item {
    size: Dimensions(56, 56),
    home: :edge(:left, Fraction(3, 4)),
    snap: :edges,
  })

  show(layout, "The call starts.")

  layout.keep_clear("keyboard", keyboard)
  show(layout, "The keyboard opens.", [keyboard])

  layout.remove_area("keyboard")
  show(layout, "The keyboard closes.")

  layout.drag("call", Vector(0, -40))
  layout.pinch("call", 1.5)
  layout.release("call", velocity: Vector(0, -2000))
  show(layout, "The video is pinched larger and thrown upward.")

  layout.drag("call", Vector(150, 100))
  layout.release("call")
  show(layout, "It's pushed over the edge.")

  layout.untuck("call")
  show(layout, "A tap on its handle brings it back.")
}

// The toolbar, the text field and the keyboard leave a strip that's thinner than the video.
fn type_sideways() {
  var layout = Layout(sideways)
  layout.add("call", Item {
    size: Dimensions(160, 90),
    min_zoom: 0.75,
    may_shrink: true,
    may_hide: true,
  })

  toolbar = Rect(0, 0, 800, 56)
  field = Rect(0, 130, 800, 50)
  keys = Rect(0, 180, 800, 220)
  layout.keep_clear("toolbar", toolbar, rank: 1)
  layout.keep_clear("field", field, rank: 3)
  layout.keep_clear("keyboard", keys, rank: 2)
  show(layout, "Someone types with the phone held sideways.", [toolbar, field, keys], sideways)

  menu = Rect(0, 56, 760, 74)
  layout.keep_clear("menu", menu, rank: 2)
  shaded = [toolbar, menu, field, keys]
  show(layout, "A menu fills most of the strip.", shaded, sideways)

  layout.untuck("call")
  show(layout, "A tap on its handle brings it out anyway.", shaded, sideways)

  for name in ["menu", "field", "keyboard"] { layout.remove_area(name) }
  show(layout, "The message is sent.", [toolbar], sideways)
}

fn show(layout: Layout, caption: Str, shaded: [Rect] = [], bounds: Rect = screen) {
  placements = layout.placements()
  Console.print(caption)
  for placement in placements { Console.print("  {placement.id} {describe(placement)}") }
  for y in cell.height / 2..bounds.height by cell.height {
    var row = ""
    for x in cell.width / 2..bounds.width by cell.width {
      row.add(symbol_at(Rect(x, y, 1, 1), placements, shaded))
    }

    Console.print("  |{row}|")
  }
}

fn describe(placement: Placement) -> Text {
  match placement.status {
    :at_home => if placement.is_tucked { "is tucked away" } else { "is at home" }
    :held => "is being held"
    :displaced(reasons) => {
      names = reasons.map(reason => match reason {
        :area(name) | :item(name) => name
      })

      action = match placement.form {
        :usual => "made way"
        :shrunk(_) => "shrank to {placement.frame.width}x{placement.frame.height}"
        :hidden => "hid"
      }

      "{action} for {names.join(" and ")}"
    }
  }
}

fn symbol_at(pixel: Rect, placements: [Placement], shaded: [Rect]) -> Text {
  if placements.first_where(each => each.frame.contains(pixel)) is some(placement) {
    return placement.id.first_bytes(1).upper_ascii()
  }

  if shaded.any(rect => rect.contains(pixel)) { "#" } else { " " }
}
