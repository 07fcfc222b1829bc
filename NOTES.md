# Notes

## Open questions
- **What are an item's "allowed spots"?** The spec doesn't say. Here they are all the places along
  the edges that the caller allows, and as far in from those edges as the item's `reach`. By default
  the reach has no limit, since leaving the edge does less harm than covering something.
- **Does an item avoid areas while a finger holds it?** Here it doesn't. It follows the finger, and
  moves clear when it's let go.
- **What do ranks decide?** Here every area is protected, and ranks only decide what gets covered
  when no spot is free.

## Rules that must always hold
1. Only my own gesture changes my window's home.
2. My window is back at its home whenever nothing is in the way there.
3. My window never covers a protected area while one of its allowed spots is free.
4. If it has to cover something, it never covers a higher rank than it must.
5. I can't lose a window: a tucked one leaves a handle on screen, and a parked one is all on screen.
6. Whenever my window is moved from its home, the app is told what is really in the way.
