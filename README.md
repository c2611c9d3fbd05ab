# Every Pixel Delivered

This is a web page for anyone who enjoys watching things get sorted. It lays a picture out as 23,040
colored grains, and gives each grain a destination of similar brightness in a second picture. A grain
can only get there by swapping with its neighbors, so the grains form lanes and eddies, and crowd
through the gaps in whatever walls you draw. The second picture emerges in the colors of the first.

## A first visit

You need Stet, node 22.15 or later, and a browser that has WebGPU. In this folder, type:

    stet run

1. Open http://127.0.0.1:8080. You see a sunset with a wall across its middle. After two seconds, its
   grains start to stream through the wall's three gaps.
2. Watch for about half a minute. A blurred owl appears, and then turns sharp. The line above it says
   "Every pixel delivered", and soon the same grains set off to make a butterfly.
3. Press **P** to pause. Click **No walls**, then the sunset under **Start from**, and then the owl
   under **Turn into**. The sunset is back, and the count below it says "Step 0 of 0".
4. Drag a loop round the sun, so that it crosses its own start. As it closes, it turns orange.
5. Press **E** to skip to the end. Some seconds later the owl is there, but for some grains that can't
   get past your loop. The line above says how many are walled off, and adds "Open a gap!"
6. Press **G**, and click on the loop until none of it is orange. Press **E** again, and the owl is
   completed: "Every pixel delivered".
7. Press **R** to watch it all backward, and **P** to pause.

### The words used here

- The **tray** is the grid that the grains lie in, with one grain in each of its 192 by 120 **cells**.
  The **headline** is the line above it.
- A **step** is one round of swaps. A **delivery** is all the steps that turn the grains into the second
  picture. They stream until it's blurred, and then a bright line, the **front**, closes in and sets it.
- There are six pictures. Choosing one to start from is a **refill**, which replaces all the grains.
- A **stroke** is a drag on the tray with one of the tools, which act where the **brush** is.
- A **layout** is a ready-made set of walls. There are six to choose from, and "No walls" counts too.
- The **tour** sends the same grains on to the next picture after each delivery. Its switch is called
  "Go on to the next picture".
- A **room** is a set of cells that grains can pass between. A grain is **walled off** if it's in one
  room and its destination is in another.
- A **moment** is how things stood after some number of steps. The latest one is the **present**. You
  can **jump** to an earlier one and look at it, or **take over** there, which makes it the present.
- A **skip** finishes the delivery that's under way as quickly as it can.

### The controls

| You can | Key | What happens |
|-|-|-|
| Draw a **wall** | W | A stroke builds an unbroken wall where it's drawn, even if it leaves the tray. |
| Open a **gap** | G | A stroke removes the walls under the brush. |
| **Smear** the picture | S | It heals a moment later. |
| **Follow** one grain | F | You see its trail and its destination, until you pick another tool. |
| **Shake** the tray | X | The grains scatter, and then go back. |
| See the **currents** | C | Each moving grain is colored by its heading. |
| **Pause** or play | P | To see single swaps, play at the slow speed. |
| **Rewind** | R | The page plays backward, and pauses at the oldest moment that's kept. |
| **Step** back or forward | , . | These pause the page, as the Time slider does. |
| **Skip** to the end | E | Holding the key down counts as one press. |

With no pointer, Tab to the tray. The arrow keys move the brush, and with Shift they drag it.

## What is proved, and what is only tested

`stet prove --thorough` checks the proofs, and `stet test --thorough --scripts` runs the tests.

### Proved

These promises hold for any pictures, any walls and anything that you do, however the swaps are chosen.
So do the fine rules further down that are listed as proved. What they say of the tray, its drawing and
the headline holds of a past moment that's shown too.

- **No color is lost.** The tray always has exactly as many grains of each color as the picture that it
  was filled from. Only a refill changes the colors.
- **No two grains share a destination.**
- **Grains only swap.** In a step, a grain either stays where it is or changes places with one neighbor,
  and no swap crosses a wall. Such a step is **legal**. The tray makes each legal swap that's proposed,
  and no others.
- **Nothing gets through a wall.** The present's grains move only by steps, so none leaves its room. The
  exceptions are a refill, which lays out the chosen picture, and taking over.
- **A delivery doesn't stop short.** When it finishes, every grain that isn't walled off is at its
  destination, and the headline is told either that it's complete or how many are walled off.
- **What's handed over to be drawn is true.** That is the walls that stop the grains, piece for piece,
  and each grain's own color, its cell and whether it's delivered.

The proofs stop at the **world**, in world.stet, which takes commands from the page and tells it what to
show. They say nothing about a call that panics or never ends. Nor do they say that any grain moves:
proposing no swaps at all would meet them. Indexes, sums and ranges that the compiler couldn't prove
safe are checked at run time, so a command that named a picture that doesn't exist would panic, though
the page offers none.

### Only tested

- **Deliveries and skips do finish.** front.stet says why a delivery should, for any walls. The tests
  run whole ones through all the layouts, among scattered and scribbled walls, and after random strokes,
  gaps, smears, shakes and taking over. Most are checked frame by frame against a plain model of the
  rooms.
- **The page does what the world says.** The buttons and keys send the right commands, and the tray and
  the text show what the world gives them, even after the GPU has been lost. Nothing dims the buttons.
- **The first visit, the controls and the other fine rules are as they're given here.** For the past,
  random commands and moves in time are checked against whole copies of each moment.

Any time that the work takes, such as a jump's or a skip's, and how soon the page answers, were only
measured by hand, on the machine that built this. The page's tests use a software GPU and that machine's
fonts, and a made-up press stands in for a context menu that swallows a mouse's release. The page hasn't
been run on a real GPU, on a real phone, or with a real screen reader.

## The fine rules

### Pictures and destinations

A photo of your own can be either picture. It's cropped about its middle, and stays on your device. For
any two of the six pictures, the mean difference in brightness between a grain and its destination is
under a tenth of the way from black to white.

A refill keeps the present's walls and second picture, whichever moment is shown, with two exceptions.
If the tour has taken its walls away to show the picture, that delivery's layout comes back. If you
start from the second picture itself, the next one in the list becomes the second.

These are proved:

- Rank each picture's cells from dark to light, and let a cell count as having the rank of any that's
  equally bright. Then a grain's rank is less than 480 from its destination's.
- A darker grain only gets a lighter place than another if both the grains and their places are less
  than 16 levels of brightness apart, out of 255.

### Walls and marks

No two layouts have the same walls, and none walls a grain off. A wall that lacks a single piece is
drawn with a break there. A mouse with no button held never draws.

Grains that are walled off pile up against the wall, and then borrow the places of other missing grains
until you let them through. Take the rooms that hold a walled-off grain, and leave out the one with the
most cells, or in a tie the one that starts first in reading order. The rest are **shut rooms**, and the
page **marks** their walls in the headline's warning color. A shut room of up to 16 cells also gets a
spot that's over five cells across. Only the walls and the pictures change the marks, which are right
by the next frame, even while paused.

These are proved:

- The pieces of wall that are to be marked are exactly those between a shut room and another room. So
  there's a mark exactly when some grain is walled off.
- Making a step leaves the marks as they were, and finding them changes nothing in the tray.
- The page is told of every change of walls, marks or colors.
- It's told to show a layout's button as chosen exactly while the walls that stand are that layout's,
  however they came to be.

### The tour

Each time that the tour goes on to another picture, it goes on to the next layout too, until you draw or
choose walls yourself. It waits on a complete picture for 6 seconds. If a delivery finishes with grains
walled off, it waits for 20, and then goes on with the walls as they stand. Either wait follows Pause
and the speeds, and starts again at each command.

These are proved:

- Once you have chosen the walls, the tour leaves them alone. They change only with a wall stroke, a
  gap, a layout or a move in time, or when a refill in the past brings back the present's.
- With the tour off, the present's second picture and walls never change by themselves.

### The headline

While the grains have far to go, the headline gives their distance from their destinations. Once that
rounds to a cell or less, or the front has set off, it gives a count.

These are proved:

- The distance is less than 0.6 of a cell from the grains' mean distance to their real destinations, in
  straight lines, as they stand.
- A count of grains that are delivered, or walled off, is exact. In the past, there's always a count.
- Once the grains have set off, the present's delivery is reported as complete exactly when every grain
  is at its destination.

### Following a grain

The Follow brush is a cross, and the followed grain has a ring. Its trail is drawn round the walls,
unless one is built across it later. Only the adding of each cell to the trail is proved to keep to them.

The trail starts afresh at each jump or backward step. A move of one step forward isn't a jump, even by
the slider. A skip keeps the trail, unless it began in the past.

### Going back in time

Steps are counted from 0 at the last refill, and only a step that moves a grain counts. Moment N is how
things last stood with N steps made. Looking back shows its grains, walls, marks, layout and pictures,
and after a jump each grain is drawn in its own cell.

Play shows the steps again at the pace that they first had, with no waits, and carries on live at the
present. Currents show the way that the grains move on the screen, so Rewind gives the opposite colors.
After a jump or a single step, they show the way that the grains were going at that moment.

When you take over, a smear or shake that was under way is forgotten, and a page that was rewinding
plays forward. The tour goes on from the layout that it had got to at that moment, unless you have ever
chosen the walls, even in the steps that are dropped.

These are proved:

- **The past is what happened.** Each step that moves a grain keeps the moment that it leaves, and no
  other step does. When a moment is shown, it has the grains, destinations, walls and second picture
  that it had. Each leads to the next, and the last to the present, by one legal step among its own walls.
- **The present and the 10,000 moments before it are kept.** One of those is only dropped by taking over
  or by a refill, and until then it never changes.
- **A move in time** shows the moment that's asked for, or the nearest that's kept. At the present, Step
  forward makes exactly one step that counts, or else the delivery has finished.
- **Looking back changes nothing.** Short of taking over or a refill, nothing that happens in the past
  changes the kept moments or the present: its grains, walls, pictures, smear, pace or tour's wait. Nor
  does going there, or coming back, though a skip then goes on to make its steps.
- **You take over** by a stroke that changes a wall, a smear, a shake, or choosing a layout or a second
  picture, and by nothing else, not even a refill. It drops the later steps for good and keeps the earlier
  ones, and leaves each grain where it was shown.

### Skipping to the end

A skip makes its steps as fast as the device can, whichever speed is chosen, and works between the frames
too, so a slow GPU doesn't hold it up. The steps are counted and kept like any others, and replay at the
usual pace. It ends on the picture that watching gives, with any smear or shake healed and each grain
drawn in its own cell.

It works while paused, and before the grains set off. A paused page stays paused, and any other plays
forward afterwards. Its button is shown as pressed meanwhile.

Among a layout's walls the grains also **hurry**: each goes to the right half of the tray, then to the
right half of that, and so on. Those steps are much quicker to work out, but there may be more of them
than watching would take. Through each layout, the tests' three pairs of pictures take under 3,500, and
photos that are drawn at random take under 5,000.

These are proved:

- A skip from the past first returns to the present. It makes legal steps, in **turns** of at most
  four with a chance to answer you after each, and changes no wall, destination or picture.
- The tour stands still meanwhile, so a skip never runs on into the next delivery. Unless it's called
  off, it stops just when the delivery has finished, and leaves the tour its whole wait.
- Pause or Play, any other move in time, a stroke that changes a wall, a smear, a shake, and choosing a
  layout or a picture each call it off, and nothing else does. The steps that it has made stay made.
- Its steps keep the followed grain, and the tour's switch. That the press which starts it does so is
  only tested.
- On a delivery that has already finished, it moves no grain, and starts the tour's wait again. That's
  only tested once the walls have changed since, as when the tour takes its own away.

### The window

The tray's place and size change only when you resize, turn, zoom or scroll the window. The headline
always has room for its longest sentence, and no control lies on another.

In any window from 320 by 240 up, the page opens with the whole tray in view, at least 192 pixels wide.
In a small one you may have to scroll to the controls. They're all below the tray if the window is
upright or under 660 pixels wide, and in an upright one the tray stays in view as they scroll.

Scrolling never changes what's happening in the tray, even if the swipe starts on a button. A finger on
the Time slider does nothing until it's lifted as a tap or dragged sideways, and a stroke draws nothing
as the tray scrolls under it.

## Limits

- A layout replaces the walls that you drew, and only a kept moment can bring them back. So walls that
  no step was made among can't be got back. A reload forgets walls, photos and the kept moments.
- A photo's colors are never adjusted, and there are no other grains, so a grain can be far from its
  place's brightness. A sunset at an eighth of its brightness makes a dim sunflower. A plain background
  in the second picture may come out as a gradient, dark at the top and light at the bottom.
- A file is read whole before it's found not to be a picture. One of a gigabyte freezes the page for a
  few seconds, and is then refused.
- In an upright window, a control can get the focus while it's hidden behind the tray, as when you go
  back with Shift+Tab. Scrolling up shows it.
- A delivery has no bound on its time. Zigzags and spirals such as a hand could draw take under two
  minutes, but one winding corridor, a cell wide and filling the tray, is only a tenth delivered after
  twenty.
- A skip has to work out every step, so it takes longer on a slower device. The opening delivery's takes
  3 seconds, while the page goes on drawing about 25 frames a second. The slowest that was found with a
  layout, of nearly 1,000, takes 5 seconds and 3,765 steps. It goes through Pinwheel, from a gray photo
  of 192 by 120 whose level is `(x + y) * 255 / 310` into one of `(191 - x + y) * 255 / 310`.
- Among walls that you drew, the grains don't hurry, and a skip has no bound either. Through that
  corridor, a minute's skip delivers under a tenth of them. It can always be called off.
- Step forward has to run any steps that move nothing before it can make one that counts. That can be
  a few hundred, after a shake in a tray whose grains are nearly all walled off.
- The kept moments take about 70 MB, or 130 MB if the walls change at every step, which is tested. Each
  second picture among them takes 0.2 MB more. A jump takes 20 to 40 ms.
- A grain is drawn as a **bead**, which glides straight after it. So a bead may cut a wall's end: by
  under a cell at 60 frames a second, and by up to five at the fast speed and 30 frames.

## The code

It's in site/src, and the page's styles are in site/style.css.

| Part | Where it is |
|-|-|
| The rules | tray.stet is the only code that can move a grain. It's built on grid, walls and plan. |
| Getting there | delivery.stet plans each step, and runs as Wasm. matching gives out the destinations, atlas and floor find ways round walls, and traffic picks the swaps. front and rooms finish the picture. In a hurry, sorter and exchange pick the swaps. smear gives grains the wrong address for a while. |
| The past | history.stet keeps the moments and brings them back, and sides packs their walls and swaps. The delivery owns them, so they stay in its Wasm. |
| The viewer's world | world.stet has the state, and what always holds of it. In world/, obey carries out the commands, travel moves in time, skip takes a skip's turns, frames lets time pass, steps makes the new steps, and status says how things stand. |
| What the world uses | commands lists what you can ask for, and tour keeps the tour's place. masonry and layouts build walls, marks finds the ones to mark, and tracker follows a grain. reports says where each grain is. |
| The longer proofs | proofs/ has the lemmas for matching, the floor's floods and the marks. |
| What's seen | pictures/ paints the pictures, each of which is an exhibit once it has a title. In scene/, beads draws the grains, rails draws the walls and their marks, and outlines draws the brush and the trail. |
| The page | app.stet runs the frames, and shows the views headline, timeline, toolbar and sidebar. controls has the buttons' state, keys the shortcuts, brush the strokes, and finger the rule for a finger on the slider. shelf and photo supply the pictures. |
| The tests | A module's tests are beside it. The world's are in world.tests, and in tour, travel, skip and distance. The page's are in app.tests and page/. Each of those two sets has a helpers.tests. test/shadow.py, at the project's top, reads screenshots. |

The page uses Stet's look, icons, tooltips, shortcuts, toasts and uploads. It leaves out
extra/zoomable, because the whole tray is always in view and a drag on it already draws, and that
part's cropper, so that adding a photo takes one step. It also leaves out extra/undo, which keeps a
whole copy for each step, and range_slider, which has two thumbs.
