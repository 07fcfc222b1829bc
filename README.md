# floating
This Stet package parks small floating videos and buttons along the edges of a screen. It moves them
clear of keyboards and toolbars, and returns them when the way is clear. A person can drag, throw or
pinch an item, or push it over an edge, where it stays tucked with a handle showing.

You tell a `Layout` about the screen, the items, the areas to keep clear and the person's gestures.
It gives you a rectangle for each item, and the reason if that isn't the item's home. Drawing and
animating are up to you.

## Try it
Make a program beside this package, and add the package to it. These commands assume that the
package's folder is called floating.

    stet new call tool empty
    cd call
    stet add ../floating ui/floating

Put this in src/main.stet.

```stet
import ui/floating { Dimensions, Item, Layout, Rect, Vector }

fn main() {
  var layout = Layout(Rect(0, 0, 400, 800))  // This is x, y, width and height, in whole pixels.
  layout.add("call", Item { size: Dimensions(160, 90) })
  show(layout, "The call starts")

  layout.keep_clear("keyboard", Rect(0, 500, 400, 300), rank: 1)
  show(layout, "The keyboard opens")

  layout.remove_area("keyboard")
  show(layout, "The keyboard closes")

  layout.drag("call", Vector(0, -40))
  layout.release("call", velocity: Vector(0, -2000))
  show(layout, "It's thrown upward")

  layout.drag("call", Vector(120, 0))
  layout.release("call")
  show(layout, "It's pushed over the edge")
}

fn show(layout: Layout, event: Str) {
  call = layout.placement("call")
  place = match call.status {
    :at_home => if call.is_tucked { "tucked" } else { "at home" }
    :held => "held"
    :displaced(_) => "displaced"
  }

  Console.print("{event}: {place} at ({call.frame.x}, {call.frame.y})")
}
```

Run it with `stet run`, and it prints this.

    The call starts: at home at (224, 694)
    The keyboard opens: displaced at (224, 394)
    The keyboard closes: at home at (224, 694)
    It's thrown upward: at home at (224, 16)
    It's pushed over the edge: tucked at (376, 16)

For a longer example that draws a phone in text, run `stet run demo/main.stet` in the package's folder.

## Using it
| When | Call |
|-|-|
| The screen rotates or is resized. | `set_screen(bounds)` |
| An item comes, changes shape or goes. | `add(id, item)`, `set_size(id, size)`, `remove(id)` |
| An obstruction comes, moves or goes. | `keep_clear(name, rect, rank)`, `remove_area(name)` |
| Fingers move. | `drag(id, translation)` or `pinch(id, scale)`, with the total since the gesture began |
| Fingers lift, or the touch is lost. | `release(id, velocity)`, in pixels a second, or `cancel(id)` |
| A handle is tapped. | `untuck(id)` |
| You want to draw. | `placements()`, or `placement(id)` for one |
| You want to save an item's home and zoom. | `item(id)`, whose result you can later pass to `add` |

A `Placement` has the item's `frame`, the `visible` part of that, and whether it `is_tucked`. Its
`status` is `:at_home`, `:held` or `:displaced(reasons)`, and its `form` is `:usual`, `:shrunk(zoom)`
or `:hidden`. If no spot is free, the item covers as little as it can of the highest rank, then of the
next, and so on, and `covers` lists what it's over. Other items rank below every area.

An `Item` needs only a `size`. These are its other fields.

| Field | Default | Meaning |
|-|-|-|
| `home` | `:corner(:bottom_right)` | It may also be `:edge(:left, Fraction(1, 2))` or `:tucked(:left, Fraction(1, 2))`. |
| `snap` | `:corners` | With `:edges`, it can park anywhere along an edge. |
| `edges` | It parks on all four, and tucks at the sides. | Each is `:closed`, `:park` or `:park_or_tuck`, as in `Edges { top: :closed }`. |
| `reach` | There's no limit. | It stands no further than this in from an open edge to keep something clear. |
| `zoom`, `min_zoom`, `max_zoom` | 1.0 | Give it a range to let a pinch resize it. |
| `may_shrink` | `false` | When no spot is free, it shrinks for the time being, as far as `min_zoom`. |
| `may_hide` | `false` | When it would still cover something, it tucks itself away for the time being. |

`Layout(bounds, Settings { … })` sets the `margin` (16), the depth of a `handle` (24), how long a
throw glides (`glide_ms`, 250), how far a tap may move (`slop`, 8), and how near to a corner an item
has to land to take it (`corner_pull`, 24). NOTES.md has the exact rules.

## Limits
- A corner needs only one open edge, so closing the top doesn't keep an item from the top corners.
- `min_zoom` counts from the item's own size, so a 1280x720 video with 0.5 has no smaller size on a
  phone.
- Placing is 5 to 10 times slower under a top-ranked area that covers the whole screen.
- Placing slows down on a crowded screen. In bench/main.stet, three displaced items among 20 areas
  take about 0.2 ms. With no free spot, three among 100 areas take 5 ms, and one among 1,000 takes
  0.2 s. It also takes 0.2 s to place 200 displaced items among 20 areas.
- `placement(id)`, the start of a gesture, and `untuck` of an item that may hide each cost as much as
  `placements()`. So does any change while no item is held, if one that may hide has been brought out.

## What's proved
`stet prove` shows that these hold after any sequence of calls. The exact claims are in floating.stet
and layout.stet.

- Only a drag that's let go, or a tap on a handle, changes an item's home. Only a pinch that's let go
  changes its zoom.
- An item that isn't held is at home, unless an area is there, or an item that was added earlier. If
  it's displaced, it has a reason, and each reason is really over its home.
- An item that isn't held covers no area if one of its allowed spots is free of them, and never covers
  a higher rank than it must. It overlaps another that isn't held only if one of them has no free spot.
- An item shrinks or hides to make room only if it may, and no spot is free at its usual size. It hides
  only if none is free at any size that it may shrink to.
- Some of every item is on the screen. Unless it's held, a parked one is wholly on it, and a tucked
  one shows a handle.
- A drop tucks an item only at an edge that it's over, and would be over without its pinch. A tucked
  item that's only slid along its edge, straying no more than the slop, stays tucked if it's let go at
  rest while it's still over that edge.
- A tap on a handle brings the whole item into view, if no finger is holding it. An item that the
  person has brought out doesn't hide until it has covered nothing while no item was held.
- Resting a finger on an item moves neither it nor any other.
- No call panics, and a call that fails changes nothing. A number outside its type's range, such as a
  negative width, is stopped in the caller's own code.

The proofs take an item's size, and a held item's position, from the code. So they hold for an item
at whatever size it's shown, and wherever it's held.

## What's only tested
`stet test` runs the examples in tests/, and random sessions that compare every placement with a
plain model. Nothing else checks the remaining rules.

- The tests check which home a drop, a throw or a tap on a handle picks, that a drag over an edge
  counts as a push, and that a real pull brings a tucked item out.
- They check where a held item is as it follows the finger, and the sizes that come from zooming,
  pinching and shrinking. That includes that a shrunken item has the largest size that's free.
- They check that a resize in many steps ends where one call would. It's proved that two steps in one
  direction carry a gesture as one does, but not that the calls pass that code the right sizes.
- They check that a temporary spot covers the fewest pixels and is otherwise the nearest, and which of
  two displaced items has first choice.
- They check that lifting a resting finger moves nothing, and that nothing but the gestures that
  NOTES.md lists brings an item out.
- They check the order of the reasons and of `covers`, that no item is missing from them, which
  `Problem` a call fails with, and the defaults.
