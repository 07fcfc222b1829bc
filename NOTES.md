# Notes

## Rules that must always hold
1. Only my own gesture changes my window's home. Making room changes neither its home nor its zoom.
2. My window is back at its home whenever nothing is in the way there.
3. My window never covers a protected area while one of its allowed spots is free. If it has to cover
   something, it never covers a higher rank than it must.
4. I can't lose a window: a tucked one leaves a handle on screen, and a parked one is all on screen.
5. Whenever my window is moved from its home, the app is told what is really in the way.
6. A tucked window that I slide along its edge, straying no more than the slop and never bringing it
   wholly into view, stays tucked when I lift my finger at rest. So does a hidden one, once the slide
   ends outside the slop. A slide that also pinches the window to another size doesn't count.
7. My window never tucks at an edge that only my pinch took it over.
8. My window is at its usual size whenever a spot is free for that, and never hides itself while any
   of its sizes has a free spot in view.
9. A window that I bring out is in view. A tap on the handle of one that has hidden itself brings all
   of it out. It never hides as I park it, or as I let go of a pinch that raised its zoom while it was
   in view. While it counts as brought out, picking another up and letting it go never hides it.
10. Merely resting my finger on one window never moves another.
11. If the screen or my held window only grows, or only shrinks, while my fingers are still, the
    window ends within two pixels of the same place, whether that comes in one step or in many.

Rules 2, 3, 5 and 8 are about a window that no finger is holding. Rules 6 and 7 hold through a resize.

## Other rules

### Placing
- An item's allowed spots are all the places inside the margin that are within its `reach` of an open
  edge, and any smaller and hidden ones that it may use. If its home is tucked, they're the tucked
  places along the edges where it may tuck.
- Every area is protected, whatever its rank, but only the part that's on the screen. Touching an area
  isn't covering it. A pixel that's in two areas counts twice toward how much is covered.
- A displaced item takes the nearest of its best spots, measured across plus down. Each pixel that it
  would stand in from its edge adds two more, so it prefers to slide. Ties go up, and then left. Where
  there's room, it keeps the margin between itself and what it avoids.
- A temporary spot depends only on how things are now, and not on where the item was before.
- Of two items that want one place, the one that was added first gets it. But a displaced item never
  pushes another from a clear home. If two overlap, the one that gave way lists the other in `covers`.
- The reasons are the areas over an item's home, from the highest rank down, and then the items that
  took that place first. One that only moves there after the item has left isn't a reason.
- An item that's too large for the screen shrinks in proportion until there's room again, whatever its
  `may_shrink` and `min_zoom`.
- A handle runs along all of one side. It's as deep as the setting, or just under half the item if
  that's less, and always at least a pixel.
- The margin is never more than a quarter of the screen's shorter side.
- A screen that's empty, or reaches past ±2^28, is refused. So is an unknown or repeated id, a home that
  the item doesn't allow, or a bad zoom or scale.

### Making room
- An item whose home is tucked doesn't make room. A spot is free if it covers no area, and no item
  that was placed earlier, so no item makes room for one that's placed after it.
- It shrinks to the largest size that has a free spot, or to its smallest if none has. Its sizes are
  those at `min_zoom`, and at each zoom from there up to the one it's usually shown at that makes its
  longer side a whole number of pixels. Its spot is measured from where its home would be at that
  size. If its smallest size is its usual one, it doesn't count as shrunk.
- It hides only if its handle would cover less, rank by rank. It hides at its usual size, in the spot
  that a displaced tucked item would take, measured from its parked home.
- A shrunken or hidden item is displaced, and its reasons are what's over its home at its usual size.
  A hidden one counts as tucked. A held one is reported as neither shrunk nor hidden.

### Bringing an item out
- Three things bring an item out: a tap on its handle, a drop or throw that gives it a parked home,
  even the one that it had, and a release that raises its zoom if it was neither tucked nor hidden
  when it was picked up.
- It then doesn't hide until some call has left it covering nothing while no item at all is held, even
  by a resting touch. It may still shrink, even below the size that it was picked up at. Having been
  brought out isn't part of `item(id)`.
- A tap on a handle leaves a hidden item's home alone, and gives a tucked one the allowed home that's
  nearest. If the touch still holds the item, it comes into view when it's let go.

### Holding an item
- A touch is resting from when it picks an item up until the finger first leaves the slop, or a pinch
  first has a scale other than 1, even one that can't resize the item. It never rests again. The item
  is reported as held, but doesn't follow the finger or move for an area. The others' frames, forms,
  status, reasons and covers don't change.
- A resting item keeps its turn, whatever else changes: with the items that are at their clear homes if
  it was at its own, and otherwise with the displaced ones. Those that are placed after it avoid it
  where it's shown, and one that's placed before it may move on top of it. So they may move again when
  the finger lifts.
- Once its touch stops resting, an item follows the finger, even over areas, and the others ignore it.
  So one that was waiting for its place moves in.
- A held item's `covers` lists all that it's over, apart from items that are ignored.
- A shrunken item keeps the zoom that it was picked up at while it's held, even through a resize.

### Dropping and tucking
- A touch that never leaves the slop is a tap, however fast it lifts. A tap or a pinch in place leaves
  the home alone, even while the item is displaced. So does a drag that's put back, which is one that's
  let go within the slop of where it began, and isn't thrown on from there.
- A drag that's put back or canceled leaves a tucked or hidden item so, even if it was wholly in view.
  But a hidden one comes into view if room has come meanwhile.
- An item that's dropped on a protected area has its home there, and waits nearby until that clears.
- A dropped item tucks if it's already over the edge, and at least half of it would be once it has
  glided. The outward drift of a throw along the edge doesn't count. It must also be over that edge
  without this gesture's pinch, with its center in the same place, or else it parks. It keeps its new
  zoom either way. How much is hidden, and the handle, are judged at the size that's shown.
- A tucked or hidden item needs a real pull to come out from the edge that it was shown behind when it
  was picked up, which may not be its home's edge. It also stays there if, once it has glided, no more
  of it would show than its handle plus the slop. A glide that goes on past full view counts in full,
  so even a tiny item can be flicked out. At that edge, an inward glide that's less than half as long
  as the glide along the edge is drift, and counts as none.
- If a drop leaves a hidden item tucked, that becomes its home. An item that parks only in corners can
  still be tucked anywhere along an edge.

### Pinching
- A pinch starts from the size that's shown, and a held item follows any pinch. Only one that changes
  that size sets a new zoom, and spreading the fingers never lowers a zoom.
- If an item is shown smaller than its zoom, because it has shrunk or is too large for the screen, a
  pinch lowers its zoom only if it takes more than the slop off the longer side that it would have
  without the pinch.

### Resizing during a gesture
- If the screen or a held item's size changes, the item stays held, at the same place in proportion to
  where the finger had brought it. So even a resting one doesn't stay under the finger. It's moved in
  from an edge if a larger share of it would be hidden there than before.
- Steps in which just the screen, or just the item, only grows or only shrinks are one change, and a
  finger that moves starts a new one. So an item that a step has brought into view goes back over the
  edge if one call would have left it there. Otherwise, one that has been moved in doesn't go back out.
- A held item is shown at the pixel that's nearest to its exact place. Rounding never adds up, however
  many changes there are, and whatever drags and pinches come between them.
- A slide stays tucked however much a change has brought into view, unless that's all of it. At an
  edge that the item wasn't over without its pinch, it can't tuck until the finger is further toward
  that edge than it was at the change.
