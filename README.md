# Every Pixel Delivered

A tray of 23,040 colored grains turns from one picture into another. Each grain has a destination of
similar brightness in the second picture, and can only get there by swapping with its neighbors. So
the grains form lanes and eddies, and crowd through the gaps in the walls. A blurred picture appears,
and then a bright front closes in and sets it. Left alone, the same grains go on to the next picture.

    stet run    # serves it at http://127.0.0.1:8080, for a browser that has WebGPU

| You can | Key | |
|-|-|-|
| Draw a **wall** | W | Grains go round it. Any that you shut out pile up against it, and then borrow the places of other missing grains until you let them through. |
| Open a **gap** | G | |
| **Smear** the picture | S | It heals a moment later. |
| **Follow** one grain | F | This shows its trail and its destination, until you pick another tool. |
| **Shake** the tray | X | |
| See the **currents** | C | Each moving grain is colored by its heading. |
| Pause | P | The slow speed shows single swaps. |

There are six pictures and six layouts of walls to choose from. A photo of your own can be either
picture, and stays on your device. The walls change with each picture until you draw or choose your
own. Choosing a picture to start from refills the tray, and that's the only way to get new colors.

## The rules

These are proved, for any pictures, any walls and any swaps that the planner proposes:

- The tray always has exactly as many grains of each color as the picture that it was filled from.
- No two grains share a destination.
- In a step, a grain either stays where it is or changes places with one neighbor.
- No swap crosses a wall.
- The tray makes each legal swap that's proposed, and no others.
- Changing the walls or the second picture, smearing and shaking move no grain by themselves. The
  grains only move in steps.
- A delivery is reported as complete exactly when every grain is at its destination.

These are only tested:

- A destination is of similar brightness. Grains and places are paired by rank, from dark to light.
  For any two of the six pictures, the mean difference is under a tenth of the way from black to
  white. It can be more for a very dark or light photo.
- Every grain arrives in the end, unless it's walled off. front.stet says why that should hold for
  any walls, but it isn't proved.
- A stroke builds an unbroken wall where it was drawn, and the gap tool removes it.
- All that's shown: the beads, walls, marks and text. A bead glides about a step behind its grain, so
  it may seem to clip the end of a wall that the grain went round.

The page's tests use a software GPU. It hasn't been run on a real one, or on a real phone.

## The code

It's all in site/src.

| | |
|-|-|
| The rules | tray.stet, with grid, walls and plan. Only the tray can move a grain. |
| Getting there | delivery.stet plans each step, and runs as Wasm. matching gives out the destinations, atlas and floor find ways round walls, traffic picks the swaps, and front and chambers finish the picture. |
| The viewer's world | world.stet obeys commands, keeps time and runs the tour, with masonry, layouts, smear and tracker. |
| What's seen | pictures/ paints the pictures, and scene/ draws the tray. |
| The page | app.stet, with controls, keys, shelf and photo, and the views headline, toolbar and sidebar. |

The page uses Stet's look, icons, tooltips, shortcuts, toasts and uploads. It leaves out
extra/zoomable, because the whole tray is always in view and a drag on it already draws, and that
part's cropper, so that adding a photo takes one step. A photo is cropped about its middle.
