// A minute of a video call on a phone, drawn in text after each thing that happens.
import floating { Dimensions, Fraction, Item, Layout, Placement, Rect, Vector }

const screen = Rect(0, 0, 400, 800)
const keyboard = Rect(0, 500, 400, 300)

// Each character stands for this many pixels.
const cell = Dimensions(20, 50)

fn main() {
  var layout = Layout(screen)
  layout.add("call", Item { size: Dimensions(160, 90), max_zoom: 2.0 })
  layout.add("mute", Item {
    size: Dimensions(56, 56),
    home: :edge(:left, Fraction(3, 4)),
    snap: :edges,
  })

  show(layout, "The call starts.")

  layout.keep_clear("keyboard", keyboard)
  show(layout, "The keyboard opens.", keyboard)

  layout.remove_area("keyboard")
  show(layout, "The keyboard closes.")

  layout.drag("call", Vector(0, -40))
  layout.pinch("call", 1.5)
  layout.release("call", velocity: Vector(0, -2000))
  show(layout, "The video is pinched larger and thrown upward.")

  layout.drag("call", Vector(150, 100))
  layout.release("call")
  show(layout, "It's pushed over the edge.")

  layout.untuck("call")
  show(layout, "A tap on its handle brings it back.")
}

fn show(layout: Layout, caption: Str, shaded: Rect? = none) {
  placements = layout.placements()
  Console.print(caption)
  for placement in placements { Console.print("  {placement.id} {describe(placement)}") }
  for y in cell.height / 2..screen.height by cell.height {
    var row = ""
    for x in cell.width / 2..screen.width by cell.width {
      row.add(symbol_at(Rect(x, y, 1, 1), placements, shaded))
    }

    Console.print("  |{row}|")
  }
}

fn describe(placement: Placement) -> Text {
  match placement.status {
    :at_home => if placement.is_tucked { "is tucked away" } else { "is at home" }
    :held => "is being held"
    :displaced(reasons) => {
      names = reasons.map(reason => match reason {
        :area(name) | :item(name) => name
      })

      "made way for {names.join(" and ")}"
    }
  }
}

fn symbol_at(pixel: Rect, placements: [Placement], shaded: Rect?) -> Text {
  if placements.first_where(each => each.frame.contains(pixel)) is some(placement) {
    return placement.id.first_bytes(1).upper_ascii()
  }

  if shaded is some(rect) and rect.contains(pixel) { "#" } else { " " }
}
