# Reviews

## 2027-01-09, of dd95657

**Tried,** with `stet build`'s site in Chromium, in real time, on a software GPU that only drew for
screenshots: skips from the start, the past and a pause, twice over, by touch and with E held; walls
drawn as a comb, a scribble and a corridor; photos that were 1 by 1, 2 by 20,000, 8,000 by 6,000,
turned by EXIF, added twice, cut short or empty; 300 refills; going back past 10,000 steps and taking
over; and 900 random presses and drags. With `World` built natively: about 1,000 skips, of built-in
pictures and made-up photos through the layouts, and 40 runs of 400 random commands, checking colors,
destinations and single steps. Nothing panicked, no rule of SPEC.md broke, and the page kept answering
during every skip. Not tried: a real GPU, phone or screen reader, or a bead's cutting a wall's end.

### Bug: with some photos, a skip through a ready-made layout takes about twice the ten seconds allowed

**Input.** Make two gray PNGs of 192 by 120, with x and y counted from the top left:

- A is black at the left and white at the right: its level is `x * 255 / 191`, rounded down.
- B is light at the top and black at the bottom: its level is `238 - 2 * y`.

On a fresh page, press P, choose Pinwheel, start from photo A, turn into photo B, and press E.

**The right answer** is "Every pixel delivered" in under ten seconds. TICKET.md asks for that "with any
ready-made layout", and asks for the skip in order to try photos. README.md says 2 to 7 seconds, and
that a skip takes fewer steps than watching.

**What it did.** It took 15 to 23 seconds, and 6,980 steps. At ten seconds, one run said "8,772 of
23,040 delivered". Watching the same delivery at Fast took fewer steps, 6,622. The picture was right in
the end. The machine wasn't just slow: the first row below is the opening delivery, for comparison.

| Layout | Start from | Turn into | Steps | Seconds |
|-|-|-|-|-|
| Gates | Sunset | Owl | about 2,450 | 5 to 6 |
| Pinwheel | A | B | 6,980 | 15 to 23 |
| Pinwheel | `255 - (191 - x + y) * 255 / 310` | top half 230, bottom half 20 | 6,637 | 19 to 20 |
| Maze | `(x + y) * 255 / 310` | `(191 - x + y) * 255 / 310` | 6,673 | 13 to 18 |
| Maze | plain gray, 128 | A, mirrored | 5,014 | 14 to 15 |
| Arches | A | B | 4,577 | 10 to 16 |
| Pinwheel | Owl, mirrored, as a photo | Lighthouse | 4,591 | 10 |
| Pinwheel | Owl | Lighthouse | 3,779 | 9.4 to 9.9 |

The last row needs no photo. It's just inside the ticket's limit, but over README.md's 7 seconds.

### For the owner to decide

1. **Should the ten seconds hold on a slower device?** With Chromium's processor slowed by two, the
   opening skip took 12 seconds, and slowed by four it took 28.
2. **Should one small wall of your own cost a skip its speed?** Sunset into Owl through Maze took 7.6
   seconds, and 12 to 14 after adding a wall from (5, 5) to (9, 5). A comb of 23 strokes took 30. A
   winding corridor, a cell wide, was under a tenth delivered after a minute, and P called it off.
3. **Should drawn walls be recoverable?** Pause, draw, and choose Maze. The drawing is gone, with no
   warning, and Step back can't reach it. README.md lists this as a limit.
4. **Which walls should a refill have during the tour's wait?** Let the owl be completed, so that the
   tour takes its walls away, and start from Planet. Gates comes back. That seems sensible, but
   README.md says that a refill "keeps the present's walls".
