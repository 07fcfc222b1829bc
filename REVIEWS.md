# Reviews

## 2027-01-08, at bdf3e91
**No bug found.** I called the package from a separate program. It ran 400,000 random steps on an
800x400 screen with up to four items: taps, spreads, slides, throws, cancels and moving areas. No
touch alone moved another item, no spread hid its own item or lowered its zoom, every tapped handle
came into view, every slide stayed tucked, and moving the screen's origin changed nothing else. I also
tried a rotation and a new shape under a resting finger, two gestures at once, empty and non-ASCII
names, the ends of the number ranges, and up to 1,000 areas or 200 items.

### For the owner to decide
These all follow the rules in NOTES.md, but could hurt a user. The worst is first. The settings are
the defaults. A video is 160x90 and zooms from 0.5 to 2, a button is 48x48, and each has its home at
the bottom right. Areas are (x, y, width, height), with rank 0.

1. **Spreading a video can leave it smaller than it was.** The screen is 800x400, with areas at
   (0, 0, 610, 400) and (0, 70, 800, 210). Add a video that may shrink, and then a button. The video
   is at home, 160x90. Pinch it by 1.2 and release. The button takes the corner, and the video is
   126x71 at (610, 313). Spreading it again by 1.27 changes nothing. The ticket says that it may still
   shrink, but should it end up below the size that it was picked up at?
2. **A video that's dropped in full view can hide at once.** As in 1, but the video may only hide.
   Drag it by (0, -270) and release. The button takes the corner, and the video is hidden at
   (776, 280). Should a drop count as bringing it out, as a spread does?
3. **A gesture on one video can hide another that the person just brought out.** The screen is
   800x400, with a panel at (0, 0, 600, 400), a menu at (600, 0, 200, 200) and two videos that may hide.
   - Pinch both by 1.1, release the second, and then release the first. The second hides, at
     (776, 200), though it was just spread. That's close to what rule 13 forbids.
   - Tap its handle, and it's in view at (600, 200). Drag the first by (-9, 0) and cancel. The second
     is hidden again.
   - Tap its handle again, and move the menu to (600, 200, 200, 200). Touch the first video, move the
     menu back, and lift. The second is hidden, and stays so. With no touch it's in view at (600, 200).
     So the first open question in NOTES.md can have a lasting effect, which is close to rule 12.
4. **A video can slide under a resting finger.** The screen is 400x800, with a video and then a
   button. Touch the button, at (336, 630), and add an area at (0, 720, 400, 80). The video moves to
   (224, 614), over all of the button, and its `covers` is empty. It goes there with no touch too, but
   then the button moves away. Should every item avoid a resting one, whatever their turns?
5. **A rotation under a resting finger leaves both items out of place until it lifts.** With those two
   items and no area, touch the video, rotate to 800x400, and rotate back. The video is at (224, 665)
   and the button at (336, 601), 29 pixels from where they began. Both jump back on the release.
6. **A top-ranked area over the whole screen, such as a modal sheet, makes placing 5 to 10 times
   slower.** On 1920x1080, three items among 100 areas took 36 ms with it and 8 ms without, and one
   among 1,000 took 2.6 s and 0.3 s. README.md gives only the times without it.

### What's called proved
In a scratch copy, all 255 claims were still proved after each of these slips, so README.md now lists
those jobs as only tested:
- `remove` forgets that the other items were brought out. The tests catch this.
- `pinch` forgets that the gesture has been a drag. The tests catch this.
- `release` counts an item as brought out when it was neither pulled out nor spread.

README.md also said that an item shrinks only if it may, and never below `min_zoom`. A 1280x720 item
with the defaults is shown at 368x207 on a 400x800 screen, as NOTES.md intends. And it said that all
the others avoid a resting item, which 4 shows they don't. Both are corrected.

## 2027-01-08, at 5f13c2e
**Two bugs found,** both when a change comes in many small steps while an item is held.

I looked where the last review didn't: other settings, closed and top or bottom edges, `snap: :edges`,
`reach`, oversized items, restoring, and animated resizes. A separate program, which installed the
package by `stet add`, tried 200,000 random layouts of those kinds. In each, touching and lifting moved
nothing, a cancel undid its gesture, and a spread didn't hide its item. Restoring gave the same
placements, apart from an item that had been brought out. A tap on a handle brought the item into view,
whether `untuck` came before or after `release`. A shrinking item filled a hole of a known size, and an
item that was dropped exactly on another home stayed there, except that one a pixel deep can't be
pushed into a tuck. I also timed large overlapping areas that each have their own rank. Under a modal
sheet, three items took 0.13 s among 100 of those, and 9 s among 400. I didn't check README.md's list
of what's proved again.

Below, the settings are the defaults and the screen starts as 400x800, unless it says otherwise. A
video is 160x90 and zooms from 0.5 to 2, with its home at the bottom right.

### Bugs
1. **A held item creeps up or left while the screen is resized smoothly, and can get the wrong home.**
   NOTES.md says that it stays "at the same place in proportion", so the number of steps shouldn't
   matter, and a screen that ends as it began should leave it where it was.
   - Add a video and drag it by (0, -300), to (224, 394). Call `set_screen` with each height from 799
     down to 740, and back up to 800. Release at rest. It should still be at about (224, 394), and
     keep its home at the bottom right. With one call each way it's at (224, 393), and does.
     **It's at (224, 334), and its home becomes the top right.**
   - Add a 48x48 button with `snap: :edges` and the home `:edge(:right, Fraction(1, 5))`, and touch it,
     at (336, 160). Animate a keyboard that resizes the screen, with heights of `800 - 300 * n / 36`
     and then `500 + 300 * n / 36`, for n from 1 to 36. It should be back at (336, 160), as it is with
     one call each way. **It's at (336, 120),** and its center has left the place that was touched.
   - On 800x600, drag a video by (-100, 0), to (524, 494), and widen the screen to 1300 a pixel at a
     time. It should be at about (901, 494), as it is after one call. **It's still at (524, 494),** and
     a release gives it the bottom left for a home, in place of the bottom right.
2. **A held item that grows smoothly goes further over the edge.** Drag a video by (26, -300), to
   (250, 394), so that a sixteenth of it is off the screen. Call `set_size` with each even width from
   162 to 320, and a height of 90. NOTES.md says that it's moved in "if more of it would be hidden
   there than before". So it should be at about (100, 394), with a sixteenth hidden, as it is after one
   call. **It's at (170, 394), with 90 of its 320 pixels hidden.** A release at (400, 0) then tucks it,
   though it parks after the one call.

### For the owner to decide
These follow NOTES.md, or fall between two of its rules. The worst is first.

1. **The slightest pinch on a shrunken video makes it small for good.** On 800x400, a panel at
   (0, 0, 684, 400) shrinks a video that may shrink to 100x56. Pinch it by 0.99, as a two-finger drag
   easily might, release, and remove the panel. It stays at 99x56, with a zoom of 0.62. Should a pinch
   have a slop?
2. **A video that's given its stream's size may never shrink.** Add a 1280x720 item with a `min_zoom`
   of 0.5 that may shrink and hide, and a keyboard at (0, 200, 400, 600). It's usually shown at 368x207,
   which is already below that zoom, so it hides. With a `min_zoom` of 0.25 it's in view at 328x184.
   Should `min_zoom` count from the size that fits?
3. **Closing the top edge doesn't keep an item off it.** With README.md's own `Edges { top: :closed }`,
   drag a video by (0, -40) and release at (0, -2000). It parks at the top right, at (224, 16), since a
   corner needs only one open edge. Neither README.md nor NOTES.md says so.
4. **A resting item leaves the finger when the screen is resized.** Touch a video, at (224, 694), and
   set the screen to 400x500. It's at (224, 410), in proportion, as NOTES.md says. But README.md says
   that if "the screen changes meanwhile, the item stays under the finger".
5. **A video in full view can vanish as it's let go, after a rotation.** Drag a video whose home is
   `:tucked(:right, Fraction(1, 2))` by (-300, 0), rotate to 800x400, and drag to (0, 0). It's at
   (532, 155). The release counts as putting it back, so it's tucked again, though "an item that's
   wholly on the screen when it's let go never tucks". A hidden one does the same even if the gesture
   also raised its zoom, which is close to rule 13.
