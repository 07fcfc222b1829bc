# Notes

## Rules that must always hold
1. Only my own gesture changes my window's home.
2. My window is back at its home whenever nothing is in the way there.
3. My window never covers a protected area while one of its allowed spots is free.
4. If it has to cover something, it never covers a higher rank than it must.
5. I can't lose a window: a tucked one leaves a handle on screen, and a parked one is all on screen.
6. Whenever my window is moved from its home, the app is told what is really in the way.
7. A tucked window that I slide along its edge, straying no more than the slop and never bringing it
   wholly into view, stays tucked when I lift my finger at rest.
8. My window never tucks at an edge that only my pinch took it over.
9. My window is at its usual size whenever a spot is free for that, and never hides itself while any
   of its sizes has a free spot in view.
10. Making room never changes my window's home or zoom.
11. A tap on the handle of a window that has hidden itself always brings all of it into view.
12. Merely resting my finger on one window never moves another.
13. A window that's in view never hides itself as I let go of a pinch that raised its zoom.
14. While a window counts as brought out, picking another up and letting it go never hides it.
15. A window never hides itself as I park it.
16. If the screen or my held window only grows, or only shrinks, the window ends within two pixels of
    the same place, whether that comes in one step or in many.

Rules 2 to 4, 6 and 9 are about an item that no finger is holding. In rules 3 and 4, its allowed
spots include the smaller and hidden ones that it may use. Rule 7 covers a hidden item once the slide
ends outside the slop. Rule 16 is about steps with the fingers still, and a finger that moves starts a
new change.

## Other rules
- An item's allowed spots are all the places along the edges that the caller allows, and as far in
  from those edges as its `reach`. By default the reach has no limit.
- Once its touch has stopped resting, a held item follows the finger, even over areas. It moves clear
  when it's let go.
- Every area is protected. Ranks only decide what gets covered when no spot is free.
- A touch that never leaves the slop is a tap, however fast it lifts.
- A displaced item takes the nearest of its best spots, measured across plus down. Each pixel that it
  would stand in from its edge adds two more, so it prefers to slide. Ties go up, and then left.
- A temporary spot depends only on how things are now, and not on where the item was before.
- Of two items that want one place, the one that was added first gets it. But a displaced item never
  pushes another from a clear home.
- The reasons are the areas over an item's home, from the highest rank down, and then the items that
  took that place first. One that only moves there after the item has left isn't a reason.
- Other items ignore a held one once its touch has stopped resting, so one that was waiting for its
  place moves in. A held item's `covers` lists all that it's over, apart from items that are ignored.
  So it lists an item that another touch is resting on.
- An item tucks if it's over the edge when it's let go, and at least half of it would be once it has
  glided. A throw never tucks it at an edge that it hadn't reached, and the outward drift of a throw
  along an edge doesn't count. An item that's wholly on the screen when it's let go never tucks,
  but a drag that's put back leaves a tucked or hidden item so, even if it was wholly in view.
- An item whose home is tucked needs a real pull to come out from the edge that it was shown behind
  when it was picked up, which may not be its home's edge. It also stays there if, once it has glided,
  no more of it would show than its handle plus the slop. A glide that goes on past full view counts
  in full, so even a tiny item can be flicked out. At that edge, an inward glide that's less than half
  as long as the glide along the edge is drift, and counts as none.
- An item tucks only at an edge that it would also be over without this gesture's pinch, with its
  center in the same place. Otherwise it parks. It keeps its new zoom either way. How much is hidden,
  and the handle, are judged at the size that's shown, so a slide that also resizes an item isn't
  one that rule 7 covers.
- An item that parks only in corners can still be tucked anywhere along an edge. A tap brings it out
  to the allowed home that's nearest to its tucked home.
- A tap, or a pinch in place, leaves the home alone, even while the item is displaced. So does a
  drag that's let go within the slop of where it began, unless it's thrown on from there.
- An item that's dropped on a protected area has its home there, and waits nearby until that clears.
- An item that's too large for the screen shrinks in proportion, until there's room again. A pinch
  meanwhile starts from the size that's shown.
- The margin is never more than a quarter of the screen's shorter side.
- If the screen or the item's size changes during a gesture, the item stays held, at the same place
  in proportion. But it's moved in from an edge if more of it would be hidden there than before.
  Rules 7 and 8 hold through such a change. A slide stays tucked however much the change has brought
  into view, unless that's all of it. And at an edge that the item wasn't over without its pinch, it
  can't tuck until the finger is further toward that edge than it was at the change.
- Steps in which just the screen, or just the item, only grows or only shrinks are one change, until
  the fingers move. So an item that such a step has brought into view goes back over the edge if one
  call would have left it there. Otherwise, one that has been moved in doesn't go back out.
- A held item is shown at the pixel that's nearest to its exact place. Rounding never adds up, however
  many changes there are, and whatever drags and pinches come between them.
- Only the part of an area that's on the screen is protected. Touching an area isn't covering it.
  A pixel that's in two areas counts twice toward how much is covered.
- A screen that's empty, or reaches past ±2^28, is refused, and the previous one stays in use.

### A resting touch
- A touch is resting from when it picks an item up until the finger first leaves the slop, or a pinch
  first has a scale other than 1, even one that can't resize the item. It never rests again.
- The item is reported as held, and stays where it was picked up without following the finger. A
  rotation or a new shape carries it over like any held item, from where the finger has come to. So it
  keeps its place in proportion, and doesn't stay under the finger.
- It keeps its place among the others, so their frames, forms, status, reasons and covers don't change.
- It keeps its turn too, whatever else changes. If it was at its clear home when it was picked up, it's
  placed with the items that are, and otherwise with the displaced ones. Those that are placed after
  it avoid it where it's shown.
- If something else changes meanwhile, the others go by where the touched item really is, and not by
  where it would be with no touch. So they may move again when the finger lifts.

### Making room
- An item shrinks or hides only if it may, its home isn't tucked, and none of its usual spots is
  free. A spot is free if it covers no area, and no item that was placed earlier. No item makes room
  for one that's placed after it.
- It shrinks to the largest size that has a free spot, or to its smallest if none has. Its sizes are
  those at `min_zoom`, and at each zoom from there up to the one it's usually shown at that makes its
  longer side a whole number of pixels. Its spot is measured from where its home would be at that
  size. If its smallest size is its usual one, it doesn't count as shrunk.
- If it still covers something, it hides, but only if its handle would cover less, rank by rank. It
  hides at its usual size, in the spot that a displaced tucked item would take, measured from its
  parked home.
- A shrunken or hidden item is displaced, and its reasons are what's over its home at its usual size.
  A hidden one counts as tucked. A held one is reported as neither shrunk nor hidden.
- A tap brings a hidden item out, and leaves its home alone. That includes a tap that's reported while
  the touch still holds the item, which comes into view when it's let go.
- For a drag, a hidden item is like one whose home is tucked. If the drag leaves it tucked, that
  becomes its home. A drag that's put back or canceled doesn't bring it out, but it comes into view
  if room has come meanwhile.
- Any drop or throw that gives an item a parked home brings it out, even if that's the home it had. A
  tap, a cancel or a drag that's put back doesn't, apart from a tap on a handle.
- An item also counts as brought out if it was neither tucked nor hidden when it was picked up, and
  its release raises its zoom.
- An item that has been brought out may still shrink. It doesn't hide until some call has left it
  covering nothing while no item at all is held. A resting touch counts as holding. That state isn't
  part of `item(id)`.
- A shrunken item keeps the zoom that it was picked up at while it's held, even through a rotation or
  a new shape. A pinch starts from that zoom, and a drop is judged at the size that's shown.
- Only a pinch that changes the size that's shown sets a new zoom, and spreading the fingers never
  lowers an item's zoom.
- If an item is shown smaller than its zoom, because it has shrunk or is too large for the screen, a
  pinch lowers its zoom only if it takes more than the slop off the longer side that it would have
  without the pinch. While it's held, it follows any pinch.
