# floating
A Stet package that parks small floating videos and buttons along the edges of a screen. It moves
them clear of keyboards and toolbars, and returns them when the obstruction leaves.

You tell a `Layout` about the screen, the items, the areas to keep clear and the person's gestures.
It gives you a target rectangle for each item, and the reason if that isn't the item's home. It
draws nothing and uses no ports, so drawing and animating are up to you.

## Start
    stet add PATH/TO/THIS/FOLDER ui/floating

```stet
import ui/floating { Dimensions, Item, Layout, Rect, Vector }

test "a call stays handy" {
  var layout = Layout(Rect(0, 0, 400, 800))  // This is x, y, width and height, in whole pixels.
  layout.add("call", Item { size: Dimensions(160, 90) })
  expect layout.placement("call").frame == Rect(224, 694, 160, 90)

  // The keyboard comes, and goes.
  layout.keep_clear("keyboard", Rect(0, 500, 400, 300), rank: 1)
  expect layout.placement("call").frame == Rect(224, 394, 160, 90)
  expect layout.placement("call").status == :displaced([:area("keyboard")])
  layout.remove_area("keyboard")
  expect layout.placement("call").status == :at_home

  // The person throws the call upward.
  layout.drag("call", Vector(0, -40))
  layout.release("call", velocity: Vector(0, -2000))
  expect layout.item("call")?.home == :corner(:top_right)

  // Then they push it over the edge, which leaves a handle.
  layout.drag("call", Vector(120, 0))
  layout.release("call")
  expect layout.placement("call").visible == Rect(376, 16, 24, 90)
}
```

demo/main.stet is a whole program, which draws a phone in text. Run it with `stet run demo/main.stet`.

## Calls
| When | Call |
|-|-|
| The screen rotates or is resized | `set_screen(bounds)` |
| An item comes, changes shape or goes | `add(id, item)`, `set_size(id, size)`, `remove(id)` |
| An obstruction comes, moves or goes | `keep_clear(name, rect, rank)`, `remove_area(name)` |
| Fingers move | `drag(id, translation)`, `pinch(id, scale)`, each with the total since the gesture began |
| Fingers lift, or the touch is lost | `release(id, velocity)`, in pixels a second, or `cancel(id)` |
| A handle is tapped | `untuck(id)` |
| After any of those | `placements()`, or `placement(id)` for one |
| You want to restore an item later | `item(id)`, which has its present home and zoom, and can be passed to `add` |

Only an `Item`'s `size` is required.

| Field | Default | Meaning |
|-|-|-|
| `home` | `:corner(:bottom_right)` | It may also be `:edge(:left, Fraction(1, 2))` or `:tucked(:left, Fraction(1, 2))`. |
| `snap` | `:corners` | With `:edges`, it can park anywhere along an edge. |
| `edges` | It parks on all four, and tucks at the sides | Each is `:closed`, `:park` or `:park_or_tuck`, as in `Edges { top: :closed }`. |
| `reach` | No limit | How far in from its edges it may stand to keep something clear. |
| `zoom`, `min_zoom`, `max_zoom` | 1.0 | Give it a range to let a pinch resize it. |

An item's **allowed spots** are all the places inside the screen's margin that are within `reach` of
an edge that isn't closed. A tucked item's are all the tucked places along the edges where it may
tuck. If none is free, it covers as little as it can of the highest rank, then of the next, and so on.
Other items rank below every area.

A `Placement` has the item's `frame`, the `visible` part of that, `is_tucked`, what it still
`covers`, and a `status`, which is `:at_home`, `:held` or `:displaced(reasons)`.

`Layout(bounds, Settings { … })` sets the `margin` (16), the depth of a `handle` (24), how long a
throw glides (`glide_ms`, 250), how far a tap may move (`slop`, 8) and a corner's pull
(`corner_pull`, 24).

## What's proved
These hold after any sequence of calls. floating.stet and rules.stet have the claims.
- Only `release` after a drag or a pinch, and `untuck`, change a home, and only that of their own item.
- An item that isn't held is at its home, unless an area or another item is over that. If it's
  anywhere else, it has at least one reason, and each reason names something that is over its home.
- An item that isn't held is in one of its allowed spots, and covers no area if any of those is
  free. If it covers an area, then every allowed spot would cover one that ranks at least as high.
- A parked item is wholly on the screen. A tucked one shows a handle along all of one side. That's
  as deep as the setting, or just under half the item if that's less, and always at least a pixel.
  Even a held item is partly on the screen.
- A call that fails changes nothing, and no call panics. A number that's outside its type's range,
  such as a negative width, is the caller's mistake, and is stopped in the caller's code.

## What's only tested
- Which home a drop, a throw or a tap picks, and just where on the screen a home is.
- The sizes that come from pinching, and from shrinking to fit.
- That the temporary spot covers the fewest pixels and is otherwise the nearest, and the margin
  that's left around it. The search is compared with one that tries every pixel.
- That items avoid each other, and that the reasons and `covers` are complete and in order.

## Speed
bench/main.stet times `placements()`. Three displaced items among 20 areas took about 0.15 ms. It's
slower when no spot is free: 4 ms for three items among 100 areas, and 0.2 s for one among 1,000.
