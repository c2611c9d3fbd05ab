@import "stet/look";

@palette { color: #f5b04c; gray: cool }

:root {
  color-scheme: dark;
  --font-size: 14px;
  /* A pixel for each of the 120 rows, and two to spare, so the tray is never under 192 wide. */
  --least-tray-height: 122px;
  /* With the controls below it, the tray leaves this much of the window's height for the headline
     and the timeline's first row of buttons. */
  --height-beyond-tray: 7.5rem;
}
html, body { margin: 0; background: #0c0c14; }

main {
  display: grid;
  grid-template: "headline side" auto "stage side" minmax(var(--least-tray-height), 1fr) "timeline side" auto "toolbar side" auto / minmax(0, 1fr) 17rem;
  gap: 0.75rem 1.25rem;
  min-height: 100dvh;
  padding: 1.25rem;
  box-sizing: border-box;
  background: none;
}

/* The tray gets the room that's left, so no text that changes may set the size of anything. The
   sentence lies over a hidden copy of the longest one, which wraps wherever any would have to. */
.headline { grid-area: headline; container-type: inline-size; display: flex; flex-wrap: wrap; align-items: baseline; gap: 0 1rem; }
.headline h2 { display: flex; align-items: center; gap: 0.5rem; width: 100%; margin: 0; font: 400 1.35rem/1.4 Georgia, "Times New Roman", serif; white-space: nowrap; }
.sentence { flex: 1 1 0; position: relative; font-variant-numeric: tabular-nums; }
.sentence::before { content: attr(data-longest); display: block; padding-right: 0.5em; visibility: hidden; }
.headline p { position: absolute; inset: 0 0 auto; margin: 0; }
.headline p:not(.warning) { color: var(--muted-foreground); }
.headline.done p { color: var(--primary-text); font-weight: 600; }

@container (min-width: 38.5em) {
  .headline h2 { width: 12em; }
  .sentence { text-align: right; }
}

/* The tray is as large as will fit, and always has the grid's proportions. */
.stage { grid-area: stage; container-type: size; display: grid; place-items: center; }
.stage, .stage.dropping { padding: 0; border: 0; background: none; }
.stage.dropping #tray { outline: 3px solid var(--primary); }
.stage > * { grid-area: 1 / 1; }
#tray {
  width: min(100cqw, 160cqh);
  height: min(62.5cqw, 100cqh);
  border-radius: 6px;
  background: #15151f;
  box-shadow: 0 0 0 1px #ffffff1a, 0 1rem 3rem #000a;
  cursor: crosshair;
  touch-action: none;
}

.timeline { grid-area: timeline; display: flex; flex-wrap: wrap; align-items: center; gap: 0.25rem 0.35rem; touch-action: manipulation; }
.timeline input { flex: 1 1 6rem; width: auto; min-width: 0; height: 2rem; margin: 0 0.5rem; touch-action: pan-y pinch-zoom; }
/* The count has one size, or the slider would change its length under a drag. Past a million steps
   it takes two lines, which spill into the gaps above and below. */
#count { display: flex; align-items: center; justify-content: end; width: 21ch; height: 1.2em; margin: 0 0 0 auto; line-height: 1; text-align: right; font-variant-numeric: tabular-nums; color: var(--muted-foreground); }

.toolbar { grid-area: toolbar; container-type: inline-size; display: flex; flex-wrap: wrap; align-items: center; gap: 0.5rem 1rem; }
:is(.timeline, .toolbar, .layouts) > button[aria-pressed="true"] { background: var(--primary); color: var(--primary-foreground); }
.hint, #key-hint { flex: 1 1 0; min-width: 0; margin: 0; overflow: hidden; text-overflow: ellipsis; white-space: nowrap; }

@container (max-width: 23em) {
  .toolbar .segmented { flex-wrap: wrap; }
  .toolbar .segmented button { gap: 0.25rem; padding-inline: 0.3rem; }
}

/* While the keyboard is on the tray and the pointer isn't, its hint takes the place of the tool's. */
main:has(#tray:focus-visible:not(:hover)) .hint,
main:not(:has(#tray:focus-visible:not(:hover))) #key-hint { display: none; }

aside { grid-area: side; display: flex; flex-direction: column; gap: 1.1rem; contain: size; overflow-y: auto; }
aside > .segmented { align-self: start; flex: none; }
aside section { display: grid; gap: 0.35rem; }
h1 { margin: 0; font: 600 1.55rem/1.2 Georgia, "Times New Roman", serif; }
aside h2 { margin: 0; font-size: 0.8rem; font-weight: 600; color: var(--muted-foreground); }
aside header { display: flex; justify-content: space-between; align-items: center; }
.thumbnails { display: grid; grid-template-columns: repeat(3, 1fr); gap: 0.4rem; }
.thumbnails button { padding: 2px; border: 2px solid transparent; border-radius: 8px; background: none; opacity: 0.7; }
.thumbnails button:hover { opacity: 1; }
.thumbnails button[aria-pressed="true"] { border-color: var(--primary); opacity: 1; }
.thumbnails canvas { display: block; width: 100%; border-radius: 4px; }
.layouts { display: flex; flex-wrap: wrap; gap: 0.35rem; }

/* An upright or narrow window has all the controls below the tray, and some of them show. */
@media (max-aspect-ratio: 1), (width < 660px) {
  /* Otherwise a photo's thumbnail could bring a scroll bar, and so narrow the tray. */
  html { overflow-y: scroll; }
  main { display: flex; flex-direction: column; padding: 0.6rem; }
  .stage { width: 100%; aspect-ratio: 1.6; max-height: max(var(--least-tray-height), 100svh - var(--height-beyond-tray)); }
  .timeline input { flex-basis: 100%; order: 1; margin: 0; }
  .toolbar { gap: 0.5rem; }
  .hint, #key-hint { flex-basis: 100%; order: 1; }
  aside { contain: none; overflow: visible; }

  @media (min-width: 600px) {
    .thumbnails { grid-template-columns: repeat(6, 1fr); }
  }
}

/* An upright window has room to keep the tray in view as the controls scroll. */
@media (max-aspect-ratio: 1) {
  .stage { position: sticky; top: 0; z-index: 1; }
  /* The tray is on top here, so a shadow would dim whatever is below it. */
  #tray { box-shadow: 0 0 0 1px #ffffff1a; }
}

/* A phone on its side has little height to spare. */
@media (max-height: 450px) {
  main { grid-template-columns: minmax(0, 1fr) 14rem; gap: 0.4rem 0.75rem; padding: 0.5rem; }
  .headline, #count { font-size: 0.85rem; }
  .headline h2 { font-size: 1.1rem; line-height: 1.25; }
  .sentence { line-height: 1.3; }
  .hint, #key-hint { display: none; }
}
