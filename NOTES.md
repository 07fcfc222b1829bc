# Notes

## Open questions
- **What are an item's "allowed spots"?** The spec doesn't say. Here they are all the places along
  the edges that the caller allows, and as far in from those edges as the item's `reach`. By default
  the reach has no limit, since leaving the edge does less harm than covering something.
- **Does an item avoid areas while a finger holds it?** Here it doesn't. It follows the finger, and
  moves clear when it's let go.
- **What do ranks decide?** Here every area is protected, and ranks only decide what gets covered
  when no spot is free.
- **Is a very short flick a tap or a throw?** Here a touch that never leaves the slop is a tap,
  however fast it lifts, since a lost flick does less harm than a lost home. The alternative is a
  speed above which it's a throw.
- **How easily should a tucked item come out?** Here it does once less than half of it is hidden, so
  a 40-pixel button that's slid along its edge comes out if the finger strays 2 pixels inward. The
  alternative is to need a pull of more than the slop.
- **Does growing over an edge count as being pushed there?** Here it does, once the gesture is a
  drag. So a video that's pinched larger in a corner, dragged and flicked outward can tuck. The
  alternative is to judge it at the size that it had when it was picked up.

## Rules that must always hold
1. Only my own gesture changes my window's home.
2. My window is back at its home whenever nothing is in the way there.
3. My window never covers a protected area while one of its allowed spots is free.
4. If it has to cover something, it never covers a higher rank than it must.
5. I can't lose a window: a tucked one leaves a handle on screen, and a parked one is all on screen.
6. Whenever my window is moved from its home, the app is told what is really in the way.

Rules 2 to 4 and 6 are about an item that no finger is holding.

## Other rules
- A displaced item takes the nearest of its best spots, measured across plus down. Each pixel that it
  would stand in from its edge adds two more, so it prefers to slide. Ties go up, and then left.
- A temporary spot depends only on how things are now, and not on where the item was before.
- Of two items that want one place, the one that was added first gets it. But a displaced item never
  pushes another from a clear home.
- The reasons are the areas over an item's home, from the highest rank down, and then the items that
  took that place first. One that only moves there after the item has left isn't a reason.
- Other items ignore one that's held, so one that was waiting for its place moves in. A held item's
  `covers` lists all that it's over, apart from other held items.
- An item tucks if it's over the edge when it's let go, and at least half of it would be once it has
  glided. A throw never tucks it at an edge that it hadn't reached, and the outward drift of a throw
  along an edge doesn't count.
- An item that parks only in corners can still be tucked anywhere along an edge. A tap brings it out
  to the allowed home that's nearest to its tucked home.
- A tap, or a pinch in place, leaves the home alone, even while the item is displaced. So does a
  drag that's let go within the slop of where it began, unless it's thrown on from there.
- An item that's dropped on a protected area has its home there, and waits nearby until that clears.
- An item that's too large for the screen shrinks in proportion, until there's room again. A pinch
  that changes its size meanwhile sets a new zoom, starting from the size that's shown.
- The margin is never more than a quarter of the screen's shorter side.
- If the screen or the item's size changes during a gesture, the item stays held, at the same place
  in proportion. But it's moved in from an edge if more of it would be hidden there than before.
- Only the part of an area that's on the screen is protected. Touching an area isn't covering it.
  A pixel that's in two areas counts twice toward how much is covered.
- A screen that's empty, or reaches past ±2^28, is refused, and the previous one stays in use.
