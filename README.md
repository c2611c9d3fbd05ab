# Every Pixel Delivered

A tray of 23,040 colored grains turns from one picture into another. Each grain has a destination of
similar brightness in the second picture, and can only get there by swapping with its neighbors. So
the grains form lanes and eddies, and crowd through the gaps in the walls. A blurred picture appears,
and then a bright front closes in and sets it. Left alone, the same grains go on to the next picture.

    stet run    # serves it at http://127.0.0.1:8080, for a browser that has WebGPU

| You can | Key | |
|-|-|-|
| Draw a **wall** | W | Grains go round it. Any that you shut out pile up against it, and then borrow the places of other missing grains until you let them through. |
| Open a **gap** | G | |
| **Smear** the picture | S | It heals a moment later. |
| **Follow** one grain | F | This shows its trail and its destination, until you pick another tool. |
| **Shake** the tray | X | |
| See the **currents** | C | Each moving grain is colored by its heading. |
| Pause | P | The slow speed shows single swaps. |
| **Rewind** | R | This plays backward, and pauses at the oldest moment that's kept. |
| **Step** back or forward | , . | These pause the page, as the Time slider does. |
| **Skip to the end** | E | This finishes the delivery that's under way, in a few seconds. |

With no pointer, Tab to the tray. The arrow keys move the brush, and with Shift they drag it.

There are six pictures and six layouts of walls to choose from. A photo of your own can be either
picture, and stays on your device. Each time that the tour goes on to another picture it changes the
walls, until you draw or choose your own. Choosing a picture to start from refills the tray, and
that's the only way to get new colors.

The button of a layout is shown as chosen exactly while the walls that stand are that layout's,
however they came to be. The Follow brush is a cross, and the followed grain has a ring. A mouse with
no button held never draws.

While the grains have far to go, the headline gives their mean distance from their destinations, in
straight lines, as they stand. Once that rounds to a cell or less, or the front has set off, it gives
a count.

## The window

The tray's place and size change only when you resize, turn, zoom or scroll the window. The headline
always has room for its longest sentence.

In any window from 320 by 240 up, the page opens with the whole tray in view, at least 192 pixels wide.
In a small one you may have to scroll to the controls. They're all below the tray if the window is
upright or under 660 pixels wide, and in an upright one the tray stays in view as they scroll.

Scrolling never changes what's happening in the tray. A finger on the Time slider does nothing until
it's lifted as a tap or dragged sideways, and a stroke draws nothing as the tray scrolls under it.

## When grains are walled off

A room is a set of cells that grains can pass between. Take the rooms that hold a walled-off grain,
and leave out the one with the most cells, or in a tie the one that starts first in reading order.
The rest are **shut rooms**. Each piece of wall between a shut room and another room is marked in the
headline's warning color, and a shut room of up to 16 cells also gets a spot that's over five cells
across. The marks are right by the next frame, even while paused, and only the walls and the pictures
change them.

The tour stays on a complete picture for 6 seconds. If a delivery finishes with grains walled off, it
stays for 20, and then goes on with the walls as they stand. Either wait follows Pause and the speeds,
and starts again at each command. In the past it stands still.

## Going back in time

Steps are counted from 0 at the last refill, and only a step that moves a grain counts. **Moment** N
is how things last stood with N steps made: each grain's cell and destination, the walls and the
second picture. The present and the 10,000 moments before it are kept, until a refill or a reload.

- **Looking back** shows a moment's grains, walls, marks, layout and pictures, and changes nothing in
  the present. Play shows the steps again at the pace that they first had, with no waits, and carries
  on live at the present. There, Step forward makes one new step, unless the delivery has finished.
- **Taking over.** In the past, a stroke that changes a wall, a smear, a shake, and choosing a layout
  or a second picture all make the shown moment the present. The later steps are dropped for good,
  and a smear or shake that was under way is forgotten. A page that was rewinding plays forward.
- **The tour** goes on from the layout that it had got to at that moment, unless you have ever chosen
  the walls, even in the dropped steps.
- **A refill doesn't take over.** It keeps the present's walls and second picture, whichever moment is
  shown, with two exceptions. If the tour has taken its walls away for its wait, that delivery's layout
  comes back. If you start from the second picture itself, the next one in the list becomes the second.
- **A followed grain's trail** starts afresh at each jump or backward step. A move of one step forward
  isn't a jump, even by the slider.
- **Currents** show the way that the grains move on the screen, so Rewind gives the opposite colors.
  After a jump or a single step, they show the way that the grains were going at that moment.

The kept moments take about 70 MB, or 130 MB if the walls change at every step, and 0.2 MB more for
each second picture among them. On the machine that built this, a jump takes 20 to 40 ms.

## Skipping to the end

A skip makes the delivery's remaining steps as fast as the device can, whichever speed is chosen. They
are real steps, so they keep to the walls, are counted and kept, and replay at the usual pace. Among
a ready-made layout's walls the grains also hurry: each goes to the right half of the tray, then to the
right half of that, and so on. Those steps are much quicker to work out, and end on the same picture,
but there may be more of them than watching would take. A skip ends when every grain that isn't walled
off is at its destination, and any smear or shake has healed.

- It works while paused, and before the grains set off. In the past, it first returns to the present.
  A paused page stays paused, and any other plays forward afterwards.
- The tour stands still meanwhile, and then makes its whole wait. On a delivery that has already ended,
  a press moves no grain, and starts that wait again. Holding a key down counts as one press.
- The button is shown as pressed meanwhile. Pause or Play, any other move in time, a stroke that
  changes a wall, a smear, a shake, and choosing a layout or a picture each call it off. The steps that
  it has made stay made.
- A followed grain is still followed, and keeps its trail unless the skip began in the past.

On the machine that built this, the opening delivery's skip takes 3 seconds, and the page goes on drawing
about 25 frames a second. It works between the frames too, so a slow GPU doesn't hold it up.

The slowest skip that was found with a ready-made layout, of nearly 1,000 with the six pictures and made-up
photos, takes **5 seconds** and 3,765 steps. It goes through Pinwheel, from a gray photo of 192 by 120 whose
level is `(x + y) * 255 / 310` into one of `(191 - x + y) * 255 / 310`. Among walls that you drew, the grains
don't hurry. Through the winding corridor under "Limits", a minute's skip delivers under a tenth of them.

## Limits

- A layout replaces the walls that you drew, and only a kept moment can bring them back. So walls that
  no step was made among can't be got back. A reload forgets walls and photos.
- A photo's colors are never adjusted, however dark it is. A sunset at an eighth of its brightness
  makes a dim sunflower. A plain background in the second picture may come out as a gradient, dark at
  the top and light at the bottom.
- A file is read whole before it's found not to be a picture. One of a gigabyte freezes the page for a
  few seconds, and is then refused.
- In an upright window, a control can get the focus while it's hidden behind the tray, as when you go
  back with Shift+Tab. Scrolling up shows it.
- A delivery has no bound on its time. Zigzags and spirals such as a hand could draw take under two
  minutes, but one winding corridor, a cell wide and filling the tray, is only a tenth delivered after
  twenty.
- A skip has to work out every step, so it takes longer on a slower device, and among walls that you
  drew it has no bound either. It can always be called off.
- Step forward has to run any steps that move nothing before it can make one that counts. That can be
  a few hundred, after a shake in a tray whose grains are nearly all walled in.
- A bead glides straight after its grain, so it may cut a wall's end: by under a cell at 60 frames a
  second, and by up to five at the fast speed and 30 frames.

## The rules

### Proved

These hold for any pictures, any walls and anything that you do, however the swaps are chosen. What they
say of the tray, its drawing and the headline holds of a past moment that's shown too.

- **Colors.** The tray always has exactly as many grains of each color as the picture that it was
  filled from. Only a refill changes the colors.
- **Destinations.** No two grains share one. Rank each picture's 23,040 cells from dark to light, and
  let a cell count as having the rank of any that's equally bright. Then a grain's rank is less than 480
  from its destination's. A darker grain only gets a lighter place than another if both the grains and
  their places are less than 16 levels of brightness apart, out of 255. A grain can still be far from
  its place's brightness if one picture is much darker than the other, since there are no other grains.
- **Steps.** In a step, a grain either stays where it is or changes places with one neighbor. No swap
  crosses a wall. The tray makes each legal swap that's proposed, and no others.
- **What moves a grain.** The present's grains move only by steps, so none gets into or out of a part
  that's walled off. The exceptions are a refill, which lays out the chosen picture, and taking over.
- **Your walls.** Once you have chosen the walls, the tour leaves them alone. They change only with a
  wall stroke, a gap, a layout or a move in time, or when a refill in the past brings back the
  present's. That such a refill always does so is only tested.
- **With the tour off,** the present's second picture and walls never change by themselves.
- **The past is what happened.** Each step that moves a grain keeps the moment that it leaves, and no
  other step does. A moment is only dropped by taking over, by a refill or for being more than 10,000
  steps old, and until then it never changes. When it's shown, it has the grains, destinations, walls
  and second picture that it had. Each leads to the next, and the last to the present, by one legal
  step among its own walls.
- **Moving in time** shows the moment that's asked for, or the nearest that's kept. At the present,
  Step forward makes exactly one step that counts, or else the delivery has finished.
- **Looking back changes nothing.** Short of taking over or a refill, nothing that happens in the past
  changes the kept moments or the present: its grains, walls, pictures, smear, pace or tour's wait.
  Nor does going there, or coming back, though a skip then goes on to make its steps.
- **Taking over.** The commands under "Going back in time" take over, and no others. They drop the later
  steps and keep the earlier ones, and leave each grain where it was shown.
- **Skipping.** A skip makes legal steps, at most four between chances to answer you, and changes no
  wall, destination or picture. The tour stands still meanwhile, so a skip never runs on into the next
  delivery. The commands under "Skipping to the end" call it off, and no others. Otherwise it stops just
  when the delivery has finished, with the tour's wait at its start.
  - Its steps keep the followed grain, and the tour's switch. The press that starts it isn't proved to.
  - It moves no grain of a delivery that had finished. That's only tested once the walls have changed
    since, as they do when the tour takes its own away to show the picture.
- **What's handed over to be drawn** is the walls that stop grains, piece for piece, and each grain's
  own color, its cell and whether it's delivered. Every change of walls, marks or colors is signaled.
- **Marks.** The pieces of wall that are to be marked are exactly those between a shut room and another
  room. So there's a mark exactly when some grain is walled off. No step changes them, and finding them
  changes nothing in the tray.
- **The chosen layout.** The one that's reported has just the walls that stand, and none is reported
  only if no layout has them.
- **The headline's figures.** Once the grains have set off, a delivery is reported as complete exactly
  when every grain is at its destination. In the past, the report is always a count. A count of grains
  that are delivered, or walled off, is exact. A grain is walled off if walls enclose either it or its
  destination, and not both. A distance is less than 0.6 of a cell from the grains' mean distance to
  their real destinations, in straight lines. Whether it gives a distance or a count is only tested.
- **No stopping short.** When a delivery finishes, every grain that isn't walled off is at its
  destination, and the report is either "complete" or the number walled off.

The proofs stop at `World`, in world.stet, so the buttons, the keys and the drawing itself are only
tested. They say nothing about a call that panics or never ends. Nor do they say that any grain moves,
that a delivery or a skip ever finishes, or how soon: proposing no swaps at all would meet them.

### Only tested

- **That a delivery does finish.** front.stet says why it should for any walls. The tests run whole
  deliveries through all the layouts, among scattered and scribbled walls, and after random strokes,
  gaps, smears and shakes, and check most of them frame by frame against a plain model of the rooms.
  There's no bound on the time.
- For any two of the six pictures, the mean difference in brightness between a grain and its
  destination is under a tenth of the way from black to white.
- A stroke builds an unbroken wall where it was drawn, even if it leaves the tray, and the gap tool
  removes what's under it. A wall that lacks a single piece is drawn with a break there.
- A followed grain's trail is drawn round the walls, unless one is built across it later. Only the
  adding of each cell to the trail is proved to keep to them.
- How the marks are drawn: their color, a spot's size, and that they show by the next frame.
- That no two layouts have the same walls, and that none walls a grain off.
- The tour's waits and its going on, the pace, and the places that stranded grains borrow.
- The pace and the direction of a replay, that taking over forgets a smear, and that a delivery still
  finishes after it. Random commands and moves in time are checked against whole copies of each moment.
- That a skip does end, through each layout: in under 3,500 steps for three pairs of pictures, and in
  under 5,000 for photos that are drawn at random. That a shake or a smear has healed by then, that it
  ends on the picture that watching gives, that its steps replay at the usual pace, and that the page
  stays paused or playing and takes a held key as one press. Its time in seconds, and how soon the page
  answers, were only measured by hand.
- The memory that the moments ask for. A jump's time was only measured by hand.
- That beads are in their cells after a jump or a skip, and the trail and the currents in the past.
- That the tray stays put and in view, that the headline is whole and that no control is on another, in
  a range of windows, with this machine's fonts.
- That a swipe from the slider or a button only scrolls, and that a scroll draws nothing.
- The page: that the controls send the right commands, and that the scene and the text show what the
  world gives them, even after the GPU has been lost. A lost release is tested with a made-up press,
  and not with a real context menu. test/shadow.py checks that nothing dims the buttons.

Indexes, sums and ranges that the compiler couldn't prove safe are checked at run time. So a command
that named a picture that doesn't exist would panic, though the page offers none.

The page's tests use a software GPU. It hasn't been run on a real one, on a real phone, or with
a real screen reader.

## The code

It's all in site/src, apart from that one script.

| | |
|-|-|
| The rules | tray.stet, with grid, walls and plan. Only the tray can move a grain. |
| Getting there | delivery.stet plans each step, and runs as Wasm. matching gives out the destinations, atlas and floor find ways round walls, traffic picks the swaps, and front and chambers finish the picture. In a hurry, sorter and exchange pick the swaps. |
| The past | history.stet keeps the moments and brings them back, and sides packs their walls and swaps. The delivery owns them, so they stay in its Wasm. |
| The viewer's world | world.stet obeys commands, keeps time, skips and runs the tour, with masonry, layouts, smear and tracker. blame finds the walls to mark. |
| The longer proofs | proofs/ has the lemmas for matching, the floor's floods and the marks. |
| What's seen | pictures/ paints the pictures, and scene/ draws the tray. |
| The page | app.stet, with controls, keys, shelf and photo, and the views headline, timeline, toolbar and sidebar. |

The page uses Stet's look, icons, tooltips, shortcuts, toasts and uploads. It leaves out
extra/zoomable, because the whole tray is always in view and a drag on it already draws, and that
part's cropper, so that adding a photo takes one step. A photo is cropped about its middle. It also
leaves out extra/undo, which keeps a whole copy for each step, and range_slider, which has two thumbs.
