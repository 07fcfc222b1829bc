# Reviews

## 2027-01-08, at bdf3e91
**No bug found.** I called the package from a separate program. It ran 400,000 random steps on an
800x400 screen with up to four items: taps, spreads, slides, throws, cancels and moving areas. No
touch alone moved another item, no spread hid its own item or lowered its zoom, every tapped handle
came into view, every slide stayed tucked, and moving the screen's origin changed nothing else. I also
tried a rotation and a new shape under a resting finger, two gestures at once, empty and non-ASCII
names, the ends of the number ranges, and up to 1,000 areas or 200 items.

### For the owner to decide
These all follow the rules in NOTES.md, but could hurt a user. The worst is first. The settings are
the defaults. A video is 160x90 and zooms from 0.5 to 2, a button is 48x48, and each has its home at
the bottom right. Areas are (x, y, width, height), with rank 0.

1. **Spreading a video can leave it smaller than it was.** The screen is 800x400, with areas at
   (0, 0, 610, 400) and (0, 70, 800, 210). Add a video that may shrink, and then a button. The video
   is at home, 160x90. Pinch it by 1.2 and release. The button takes the corner, and the video is
   126x71 at (610, 313). Spreading it again by 1.27 changes nothing. The ticket says that it may still
   shrink, but should it end up below the size that it was picked up at?
2. **A video that's dropped in full view can hide at once.** As in 1, but the video may only hide.
   Drag it by (0, -270) and release. The button takes the corner, and the video is hidden at
   (776, 280). Should a drop count as bringing it out, as a spread does?
3. **A gesture on one video can hide another that the person just brought out.** The screen is
   800x400, with a panel at (0, 0, 600, 400), a menu at (600, 0, 200, 200) and two videos that may hide.
   - Pinch both by 1.1, release the second, and then release the first. The second hides, at
     (776, 200), though it was just spread. That's close to what rule 13 forbids.
   - Tap its handle, and it's in view at (600, 200). Drag the first by (-9, 0) and cancel. The second
     is hidden again.
   - Tap its handle again, and move the menu to (600, 200, 200, 200). Touch the first video, move the
     menu back, and lift. The second is hidden, and stays so. With no touch it's in view at (600, 200).
     So the first open question in NOTES.md can have a lasting effect, which is close to rule 12.
4. **A video can slide under a resting finger.** The screen is 400x800, with a video and then a
   button. Touch the button, at (336, 630), and add an area at (0, 720, 400, 80). The video moves to
   (224, 614), over all of the button, and its `covers` is empty. It goes there with no touch too, but
   then the button moves away. Should every item avoid a resting one, whatever their turns?
5. **A rotation under a resting finger leaves both items out of place until it lifts.** With those two
   items and no area, touch the video, rotate to 800x400, and rotate back. The video is at (224, 665)
   and the button at (336, 601), 29 pixels from where they began. Both jump back on the release.
6. **A top-ranked area over the whole screen, such as a modal sheet, makes placing 5 to 10 times
   slower.** On 1920x1080, three items among 100 areas took 36 ms with it and 8 ms without, and one
   among 1,000 took 2.6 s and 0.3 s. README.md gives only the times without it.

### What's called proved
In a scratch copy, all 255 claims were still proved after each of these slips, so README.md now lists
those jobs as only tested:
- `remove` forgets that the other items were brought out. The tests catch this.
- `pinch` forgets that the gesture has been a drag. The tests catch this.
- `release` counts an item as brought out when it was neither pulled out nor spread.

README.md also said that an item shrinks only if it may, and never below `min_zoom`. A 1280x720 item
with the defaults is shown at 368x207 on a 400x800 screen, as NOTES.md intends. And it said that all
the others avoid a resting item, which 4 shows they don't. Both are corrected.
