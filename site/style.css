@import "stet/look";

@palette { color: #f5b04c; gray: cool }

html, body { margin: 0; background: #0c0c14; }
main { display: grid; height: 100dvh; padding: 1rem; }

/* The tray is as large as will fit, and always has the grid's proportions. */
.stage { container-type: size; display: grid; place-items: center; min-height: 0; }
.stage > * { grid-area: 1 / 1; }
#tray {
  width: min(100cqw, 160cqh);
  height: min(62.5cqw, 100cqh);
  border-radius: 4px;
  background: #15151f;
  touch-action: none;
}
