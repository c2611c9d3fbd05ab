# Reviews

## 2027-01-09, of dd95657

**Tried,** with `stet build`'s site in Chromium, in real time, on a software GPU that only drew for
screenshots: skips from the start, the past and a pause, twice over, by touch and with E held; walls
drawn as a comb, a scribble and a corridor; photos that were 1 by 1, 2 by 20,000, 8,000 by 6,000,
turned by EXIF, added twice, cut short or empty; 300 refills; going back past 10,000 steps and taking
over; and 900 random presses and drags. With `World` built natively: about 1,000 skips, of built-in
pictures and made-up photos through the layouts, and 40 runs of 400 random commands, checking colors,
destinations and single steps. Nothing panicked, no rule of SPEC.md broke, and the page kept answering
during every skip. Not tried: a real GPU, phone or screen reader, or a bead's cutting a wall's end.

### Bug: with some photos, a skip through a ready-made layout takes about twice the ten seconds allowed

**Input.** Make two gray PNGs of 192 by 120, with x and y counted from the top left:

- A is black at the left and white at the right: its level is `x * 255 / 191`, rounded down.
- B is light at the top and black at the bottom: its level is `238 - 2 * y`.

On a fresh page, press P, choose Pinwheel, start from photo A, turn into photo B, and press E.

**The right answer** is "Every pixel delivered" in under ten seconds. TICKET.md asks for that "with any
ready-made layout", and asks for the skip in order to try photos. README.md says 2 to 7 seconds, and
that a skip takes fewer steps than watching.

**What it did.** It took 15 to 23 seconds, and 6,980 steps. At ten seconds, one run said "8,772 of
23,040 delivered". Watching the same delivery at Fast took fewer steps, 6,622. The picture was right in
the end. The machine wasn't just slow: the first row below is the opening delivery, for comparison.

| Layout | Start from | Turn into | Steps | Seconds |
|-|-|-|-|-|
| Gates | Sunset | Owl | about 2,450 | 5 to 6 |
| Pinwheel | A | B | 6,980 | 15 to 23 |
| Pinwheel | `255 - (191 - x + y) * 255 / 310` | top half 230, bottom half 20 | 6,637 | 19 to 20 |
| Maze | `(x + y) * 255 / 310` | `(191 - x + y) * 255 / 310` | 6,673 | 13 to 18 |
| Maze | plain gray, 128 | A, mirrored | 5,014 | 14 to 15 |
| Arches | A | B | 4,577 | 10 to 16 |
| Pinwheel | Owl, mirrored, as a photo | Lighthouse | 4,591 | 10 |
| Pinwheel | Owl | Lighthouse | 3,779 | 9.4 to 9.9 |

The last row needs no photo. It's just inside the ticket's limit, but over README.md's 7 seconds.

### For the owner to decide

1. **Should the ten seconds hold on a slower device?** With Chromium's processor slowed by two, the
   opening skip took 12 seconds, and slowed by four it took 28.
2. **Should one small wall of your own cost a skip its speed?** Sunset into Owl through Maze took 7.6
   seconds, and 12 to 14 after adding a wall from (5, 5) to (9, 5). A comb of 23 strokes took 30. A
   winding corridor, a cell wide, was under a tenth delivered after a minute, and P called it off.
3. **Should drawn walls be recoverable?** Pause, draw, and choose Maze. The drawing is gone, with no
   warning, and Step back can't reach it. README.md lists this as a limit.
4. **Which walls should a refill have during the tour's wait?** Let the owl be completed, so that the
   tour takes its walls away, and start from Planet. Gates comes back. That seems sensible, but
   README.md says that a refill "keeps the present's walls".

## 2027-01-09, a second look, of 5a1fb9a

**Tried,** where the review above didn't look, with `stet build`'s site in Chromium on a software GPU:
about 40 sizes of window, many as a touch screen; a shortcut from each control, with Caps Lock
and French keys; dropping a folder, an SVG and files of up to 5 GB; 60 photos; a skip in a hidden tab;
eleven zigzags, spirals and narrow gaps; the pace of a replay; the slider and taking over at the oldest
moment; and 25 minutes of the tour at Fast, over 200,000 steps. The headline's distance was checked
against `World`'s tray in a test. Nothing panicked, and no rule of SPEC.md broke. Not tried: a real GPU,
phone or screen reader, or another browser. The sizes in bug 1 depend on this machine's fonts.

### Bug 1: on a small phone the tray jumps under the finger, and a wall goes where it wasn't drawn

**Input.** Open a fresh page on a touch screen of 667 by 375, which is a small phone on its side. Wait
about 20 seconds, until the headline says "… of 23,040 delivered". Drag a finger in a straight, level
line from (30, 20) to (160, 20).

**The right answer** is a level wall on row 20, as it is at 844 by 390. README.md says that a stroke
builds a wall "where it was drawn".

**What it did.** As the stroke began, the headline changed to "On their way, …" and took a second line.
The tray moved down by 23 pixels, and shrank from 228 wide to 192. The wall made a hook from (32, 20) up
to (20, 1), and then ran along row 1 to (172, 1). The tray also jumps like this with nobody touching it,
whenever the headline goes from one of those sentences to the other.

- At 740 by 360, with Lighthouse into Sunflower and No walls, the same stroke built no level wall at
  all. One slow stroke left three slanting spikes at the rim, and "100 grains are walled off".
- Upright at 320 by 568, with No walls, it began on row 20 and ended on row 5.
- With Lighthouse into Sunflower, those two sentences also give different trays at 736 by 414, 780 by
  360 and 800 by 390. They don't at 360 by 740, 844 by 390 or 1024 by 768.

### Bug 2: after a change of walls on a paused page, the headline gives a distance that's far out

**Input.** On a fresh page, turn the tour off. Pause when about 21,500 grains are delivered, which is
step 2,742, and draw a wall from (5, 5) to (9, 5).

**The right answer** is still "21,505 of 23,040 delivered", since no grain has moved. They're 0.3 cells
from their destinations on average.

**What it did.** It said "On their way, with 11 cells to go on average", over a nearly finished owl, for
as long as it was paused. One Step forward brought a count back. Pausing a skip through Maze at the
same point, and drawing that wall, gave 28 cells.

It errs the other way too. Pause, choose No walls, draw a wall right across row 60, and press E. When
the skip ends, open a gap at (20, 60), as the headline asks. It says 8 or 9 cells to go, though the
grains are 49 away in a straight line. One Step forward makes that 89, which counts the way round.

### For the owner to decide

1. **Should the distance be to the grains' real destinations after a shake?** Shake the finished owl.
   As the picture dissolves, the headline counts down from 23 cells to 4, while the grains go from 1
   cell away to 22. At the 221st step it jumps back to 23 or 24.
2. **Should scrolling a phone move it in time?** At 390 by 800, the slider spans the page. A swipe
   upward that began on it scrolled the page, but also called a skip off, paused, and went back to step
   159 of 672. By README.md, choosing a layout or a second picture would then drop the later steps.
3. **Should the tray hide the control that has the focus?** In an upright window, go back from the
   tour's switch with Shift+Tab. At 768 by 1024 and 960 by 1000, every tool and timeline button gets the
   focus while it's wholly behind the tray. At 390 by 800, Shake and Currents do.
4. **How small may the tray get?** On a touch screen of 568 by 320 it's 89 pixels wide. At 480 by 240
   and 320 by 256, which are desktop screens zoomed to 400%, it has no size at all.
5. **Should starting from the second picture change it?** On a fresh page, start from Owl, and it says
   Owl into Butterfly. That seems sensible, but README.md says that a refill keeps the second picture.
6. **Should a huge file be refused sooner?** A file of 1 GB that isn't a picture, dropped on the tray,
   froze the page for 2.5 seconds before it was refused, and one of 1.9 GB for 5.
