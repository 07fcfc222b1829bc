# floating
A Stet package that parks small floating videos and buttons along the edges of a screen. It moves
them clear of keyboards and toolbars, and returns them when the obstruction leaves. If no spot is free,
an item can shrink or hide for the time being.

You tell a `Layout` about the screen, the items, the areas to keep clear and the person's gestures.
It gives you a target rectangle for each item, and the reason if that isn't the item's home. It
draws nothing and uses no ports, so drawing and animating are up to you.

## Start
    stet add PATH/TO/THIS/FOLDER ui/floating

```stet
import ui/floating { Dimensions, Item, Layout, Rect, Vector }

test "a call stays handy" {
  var layout = Layout(Rect(0, 0, 400, 800))  // This is x, y, width and height, in whole pixels.
  layout.add("call", Item { size: Dimensions(160, 90) })
  expect layout.placement("call").frame == Rect(224, 694, 160, 90)

  // The keyboard comes, and goes.
  layout.keep_clear("keyboard", Rect(0, 500, 400, 300), rank: 1)
  expect layout.placement("call").frame == Rect(224, 394, 160, 90)
  expect layout.placement("call").status == :displaced([:area("keyboard")])
  layout.remove_area("keyboard")
  expect layout.placement("call").status == :at_home

  // The person throws the call upward.
  layout.drag("call", Vector(0, -40))
  layout.release("call", velocity: Vector(0, -2000))
  expect layout.item("call")?.home == :corner(:top_right)

  // Then they push it over the edge, which leaves a handle.
  layout.drag("call", Vector(120, 0))
  layout.release("call")
  expect layout.placement("call").visible == Rect(376, 16, 24, 90)
}
```

demo/main.stet is a whole program, which draws a phone in text. Run it with `stet run demo/main.stet`.

## Calls
| When | Call |
|-|-|
| The screen rotates or is resized | `set_screen(bounds)` |
| An item comes, changes shape or goes | `add(id, item)`, `set_size(id, size)`, `remove(id)` |
| An obstruction comes, moves or goes | `keep_clear(name, rect, rank)`, `remove_area(name)` |
| Fingers move | `drag(id, translation)`, `pinch(id, scale)`, each with the total since the gesture began |
| Fingers lift, or the touch is lost | `release(id, velocity)`, in pixels a second, or `cancel(id)` |
| A handle is tapped | `untuck(id)` |
| After any of those | `placements()`, or `placement(id)` for one |
| You want to restore an item later | `item(id)`, which has its present home and zoom, and can be passed to `add` |

Only an `Item`'s `size` is required.

| Field | Default | Meaning |
|-|-|-|
| `home` | `:corner(:bottom_right)` | It may also be `:edge(:left, Fraction(1, 2))` or `:tucked(:left, Fraction(1, 2))`. |
| `snap` | `:corners` | With `:edges`, it can park anywhere along an edge. |
| `edges` | It parks on all four, and tucks at the sides | Each is `:closed`, `:park` or `:park_or_tuck`, as in `Edges { top: :closed }`. |
| `reach` | No limit | How far in from its edges it may stand to keep something clear. |
| `zoom`, `min_zoom`, `max_zoom` | 1.0 | Give it a range to let a pinch resize it. |
| `may_shrink`, `may_hide` | `false` | How it may make room when no spot is free. See below. |

An item's **allowed spots** are all the places inside the screen's margin that are within `reach` of
an edge that isn't closed. A tucked item's are all the tucked places along the edges where it may
tuck. They also include any smaller and hidden spots that it may use. If none is free, it covers as
little as it can of the highest rank, then of the next, and so on. Other items rank below every area.

A `Placement` has the item's `frame`, the `visible` part of that, `is_tucked`, what it still
`covers`, a `status`, which is `:at_home`, `:held` or `:displaced(reasons)`, and a `form`, which is
`:usual`, `:shrunk(zoom)` or `:hidden`.

`Layout(bounds, Settings { … })` sets the `margin` (16), the depth of a `handle` (24), how long a
throw glides (`glide_ms`, 250), how far a tap may move (`slop`, 8) and a corner's pull
(`corner_pull`, 24).

An item **tucks** if it's over an edge when it's let go, and at least half of it would be hidden once
it has glided. Growing isn't pushing, so it has to be over that edge without the gesture's pinch too.
A tucked item needs a real pull to **come out**. At the edge that it was shown behind, it also stays
if no more than its handle plus the `slop` would show, and a flick along that edge may drift inward.
A drag that's put back leaves a tucked or hidden item so, even if it was wholly in view.
NOTES.md has the exact rules.

## Resizing during a gesture
If the screen or a held item's size changes, the item keeps its place in proportion, and is moved in
from an edge if a larger share of it would be hidden there. You can report each frame of an animation,
since rounding never adds up, even with drags and pinches in between. If the screen or the item only
grows, or only shrinks, and the fingers stay still, the item ends where one call would have put it.

## A resting touch
A touch is **resting** from when it picks an item up until the finger first leaves the `slop`, or a
pinch first has a scale other than 1. The item is `:held`, but it stays where it is and keeps its place
among the others, so a tap moves nothing. Once the touch stops resting, the item follows the finger,
and the others ignore it for the rest of that gesture. Until then, another held item that's over it
lists it in `covers`.

If an area changes meanwhile, the item stays where it is. If the screen changes, it keeps its place in
proportion, and doesn't stay under the finger. The others go by where it really is. Those that would
give way to it avoid it there, but one that it would give way to may move on top of it. They may then
move again when the finger lifts.

## Making room
When an item's home isn't tucked and no spot is free at its usual size:
- With `may_shrink`, it's shown at the largest size that has a free spot, or at `min_zoom` if none
  has. So give it a `min_zoom` too.
- With `may_hide`, if it would still cover something and its handle would cover less, it's tucked at
  its usual size.

Either way it's displaced, and keeps its home and its zoom. It grows and comes back as soon as there's
room.

```stet
test "a call makes room" {
  var layout = Layout(Rect(0, 0, 800, 400))
  video = Item { size: Dimensions(160, 90), min_zoom: 0.5, may_shrink: true, may_hide: true }
  layout.add("call", video)

  layout.keep_clear("panel", Rect(0, 0, 684, 400))
  expect layout.placement("call").frame == Rect(684, 328, 100, 56)
  expect layout.placement("call").form == :shrunk(0.625)  // This is the zoom that it's shown at.

  layout.keep_clear("panel", Rect(0, 0, 720, 400))
  expect layout.placement("call").form == :hidden

  layout.remove_area("panel")
  expect layout.placement("call").form == :usual and layout.item("call") == video
}
```

The person has the last word. `untuck` brings a hidden item out and leaves its home alone, and a drag
treats it like any tucked item. An item also counts as brought out after any drop or throw that gives it
a parked home, even the one that it had, or if it was picked up in view and its release raises its
zoom. Once it's been brought out, it may still shrink, but doesn't hide until some call has left it
covering nothing while no item is held. A resting touch counts as holding.

A shrunken item is dragged at the size that it was picked up at, and a pinch starts from there. That
lowers its zoom only if it takes more than the `slop` off its longer side, and the same goes for an
item that's too large for the screen.

## What's proved
These hold after any sequence of calls. The claims are in floating.stet, and their terms are defined
there and in rules.stet, spots.stet and gesture.stet. Those that compare calls are in proved.stet.

**Touches and homes**
- A touch rests until a `drag` leaves the slop or a `pinch` has a scale other than 1, and never again
  in that gesture. A `drag` or `pinch` that leaves it resting doesn't move the touched item, and
  changes nothing in any other item's placement. stillness.stet has the proof.
- Only `release` after a drag that has left the slop, and `untuck` of a tucked item, change a home.
  So a tap or a pinch in place doesn't, however fast the fingers lift.
- Only `release` changes an item's zoom, and only after a pinch that changed the size that it was
  held at. Spreading the fingers never lowers it. So making room changes neither a home nor a zoom.
- If an item was picked up shrunk, or is too large for the screen, `release` lowers its zoom only if the
  pinch has taken more than the slop off its longer side. That such a pinch does lower it is only tested.
- If the screen or a held item grows twice, or shrinks twice, with the fingers still, carrying the
  gesture through both steps gives exactly what one would. So any number of steps do. That
  `set_screen` and `set_size` give that code the right sizes is only tested.

**Tucking and coming out**

Here a *drop* is the release of an item that has been dragged, with the finger outside the slop. That
a `pinch` doesn't undo the drag before it is only tested.
- A drop tucks an item only at an edge that it's already over, and would be over without its pinch.
- A drop tucks an item only if half of it would be hidden once it has glided, leaving out drift. The
  one exception is a tucked or hidden item, at the edge that it was picked up from behind.
- An item gets a new tucked home only at an edge that it was picked up from behind, or that a `drag`
  moved it toward. So a pinch, a rotation or a new shape never gives it one.
- A tucked item that's slid along its edge, never straying more than the slop, stays tucked if it's
  let go at rest while it's still over that edge. In a corner, it may tuck at the other edge. That
  holds through `set_screen` and `set_size`, but not for a gesture with a `pinch` or an `untuck` in it.
  A hidden item that's dropped that way gets a tucked home.
- After `untuck`, a tucked or hidden item that isn't held is wholly in view.
- An item counts as brought out after `untuck` of its handle, after a drop or a throw that gives it
  a parked home, or if it was picked up in view and its release raises its zoom. It then doesn't hide
  until some call has left it covering nothing while no item is held. So it never hides as it's parked,
  or because another item is picked up and let go.

**Calls**
- A call about one item leaves every other's home, size, zoom and gesture alone, though their
  placements may move. An item is held from `drag` or `pinch` until its own `release`, `cancel` or
  `remove`, and `cancel` leaves its home and zoom alone.
- `keep_clear` leaves nothing of the area that it replaces, and `remove_area` removes just the one.
  No call changes the settings, or reorders the items.
- `placement(id)` is that item's entry in `placements()`. What `item(id)` returns is always valid for
  `add`.
- A call fails only for an unknown or repeated id, an unusable screen, a home that the item doesn't
  allow, or a bad zoom or scale, and then it changes nothing. No call panics. A number that's outside
  its type's range, such as a negative width, is the caller's mistake, and is stopped in the caller's
  code.

**An item that isn't held**

Here an item that's under a resting touch can be in the way, and any other held item can't.
- It's at its home, with nothing in `covers`, unless an area is there, or an item that was added
  earlier is there and has a clear home of its own. One that a resting touch picked up from its clear
  home still counts as that. Another item may overlap it if that one has no free spot, or is held.
- It's in one of its allowed spots, and covers no area if any of those is free of areas. If it covers
  an area, then every allowed spot would cover one that ranks at least as high.
- If two that aren't held overlap, one of them lists the other in `covers`, and each allowed spot of
  that one has an area or another item over it.
- It shrinks or hides to make room only if it may, its home isn't tucked, and each spot at its usual
  size has an area or another item over it. It hides only if that's true at every zoom that it may
  shrink to as well. Making room never takes it below `min_zoom`. But an item that's too large for the
  screen is always scaled down to fit, whatever its `may_shrink` and `min_zoom`.
- If it's away from home, shrunk or hidden, it has at least one reason. Each reason names something
  that is over its home, and every area that's there is named.
- A parked item is wholly on the screen. A tucked one shows a handle along all of one side. That's
  as deep as the setting, or just under half the item if that's less, and always at least a pixel.

**Any item**
- Some of it is on the screen, and `visible` is that part. `covers` names only what it's over, and
  every area that it's over.
- If it isn't held or shrunk, has a zoom of 1 and fits inside the margin, it's shown at its own size.

## What's only tested
Random sessions on small screens compare every placement and every home with a plain model, which
tries each pixel (tests/sessions.tests). They, and the examples in tests/, are all that check:
- Which home a drop, a throw or a tap on a handle picks, and that a drag changes the home at all.
- That a pull past the slop brings a tucked item out, and that a drag over an edge counts as a push.
  It's proved that an item which counts as pushed does tuck if enough of it is hidden, which for a
  tucked one is all but its handle plus the slop.
- That lifting a resting finger moves nothing, if nothing else has changed. Also which items avoid a
  resting one after something has, and that `untuck` doesn't move them until the finger lifts.
- Just where a held item is, as it follows the finger, or its size or the screen changes. That
  includes that rounding doesn't add up when a resize turns back, or has drags and pinches in it.
  tests/resizing.tests compares those with exact arithmetic, and with one call.
- The sizes that come from zooming, pinching and shrinking to fit. The proofs take those from the
  code, so they hold for an item at whatever size it's shown.
- That a shrunken item has the largest size that's free, and that it doesn't make room for an item
  that's placed after it.
- Whether an item hides when its handle would cover the same highest rank.
- That no other release or tap counts as bringing an item out, and that one which was brought out may
  hide again once it has covered nothing.
- That the temporary spot covers the fewest pixels and is otherwise the nearest, and the margin
  that's left around it. Also which of two displaced items has first choice.
- The order of the reasons and of `covers`, that no item is missing from the reasons, and that none
  is missing from a held item's `covers`.
- Which `Problem` a call fails with, and the defaults.

No rule relies on a check at run time.

## Speed
bench/main.stet times `placements()`. Three displaced items among 20 areas took about 0.15 ms. It's
slower when no spot is free: 4 ms for three items among 100 areas, and 0.2 s for one among 1,000.
It also grows quickly with the number of displaced items: 8 ms for 25, and 0.3 s for 200.
Shrinking bisects the sizes, so an item's width hardly matters. Three videos that are 7,000 pixels
wide took 0.4 ms a frame among 20 areas, and 6 ms among 100.

`placement(id)`, the first `drag` or `pinch` of a gesture, and `untuck` of an item that may hide, cost
as much as `placements()`. While an item that may hide is staying out because the person brought it
out, each call that changes the layout costs that much more, unless an item is already held.
