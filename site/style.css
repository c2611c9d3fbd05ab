@import "stet/look";

@palette { color: #f5b04c; gray: cool }

:root { color-scheme: dark; --font-size: 14px; }
html, body { margin: 0; background: #0c0c14; }

main {
  display: grid;
  grid-template: "stage side" 1fr "toolbar side" auto / minmax(0, 1fr) 17rem;
  gap: 0.75rem 1.25rem;
  height: 100dvh;
  padding: 1.25rem;
  box-sizing: border-box;
  background: none;
}

/* The tray is as large as will fit, and always has the grid's proportions. */
.stage { grid-area: stage; container-type: size; display: grid; place-items: center; }
.stage > * { grid-area: 1 / 1; }
#tray {
  width: min(100cqw, 160cqh);
  height: min(62.5cqw, 100cqh);
  border-radius: 6px;
  background: #15151f;
  box-shadow: 0 0 0 1px #ffffff1a, 0 1rem 3rem #000a;
  cursor: crosshair;
  touch-action: none;
}

.toolbar { grid-area: toolbar; display: flex; flex-wrap: wrap; align-items: center; gap: 0.5rem 1rem; }
.hint { flex: 1 1 0; min-width: 0; margin: 0; overflow: hidden; text-overflow: ellipsis; white-space: nowrap; }

aside { grid-area: side; display: flex; flex-direction: column; gap: 1.25rem; min-height: 0; overflow-y: auto; }
aside section { display: grid; gap: 0.5rem; }
h1 { margin: 0; font: 600 1.55rem/1.2 Georgia, "Times New Roman", serif; }
h2 { margin: 0; font-size: 0.8rem; font-weight: 600; color: var(--muted-foreground); }
.layouts { display: flex; flex-wrap: wrap; gap: 0.35rem; }

/* A narrow or upright window has the controls below the tray, and scrolls. */
@media (max-width: 700px), (max-aspect-ratio: 1) {
  main { grid-template: "stage" "toolbar" "side" / minmax(0, 1fr); align-content: start; height: auto; padding: 0.6rem; }
  .stage { aspect-ratio: 1.6; }
  .hint { flex-basis: 100%; order: 1; }
}
