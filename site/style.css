@import "stet/look";
@palette { color: #fbc84f; gray: cool }

/* The canvas paints its bench in this color too. */
html, body, main { margin: 0; background: #0b0d16; }

main {
  display: grid;
  grid-template:
    "title stage readings" auto
    "controls stage readings" minmax(0, 1fr) / 18.5rem minmax(0, 1fr) 18.5rem;
  height: 100dvh;
}

main > header { grid-area: title; padding: 1.75rem 1.5rem 0; }
main > header > p { margin: 0.5rem 0 0; }
h1 { margin: 0; font: italic 1.75rem/1.15 Georgia, "Times New Roman", serif; color: #fbe3a8; }

aside { display: grid; gap: 1.5rem; padding: 1.5rem; overflow-y: auto; }
.controls { grid-area: controls; align-content: start; }
.readings { grid-area: readings; align-content: start; padding-top: 2.25rem; }

aside h2 {
  margin: 0 0 0.6rem;
  font-size: 0.72rem;
  letter-spacing: 0.12em;
  text-transform: uppercase;
}

aside dl { display: grid; gap: 0.25rem; margin: 0; }
aside dl div { display: flex; justify-content: space-between; gap: 0.5rem; }
aside dt { color: var(--muted-foreground); font-size: inherit; font-weight: normal; }
aside dd { margin: 0; font-variant-numeric: tabular-nums; }

/* The probes' table has to fit the panel. */
.readings tr { --row-background: transparent; }
.readings :is(th, td) { height: auto; padding: 0.3rem 0 0.3rem 0.3rem; background: none; }
.readings :is(th, td):first-child { padding-left: 0; }

.stage { grid-area: stage; position: relative; display: grid; grid-template: minmax(0, 1fr) 3rem / 100%; }
canvas { width: 100%; height: 100%; cursor: crosshair; touch-action: none; }
.hint { margin: 0; padding: 0 1rem; text-align: center; }

.notice {
  position: absolute;
  top: calc(50% - 1.5rem);
  left: 50%;
  translate: -50% -50%;
  margin: 0;
  padding: 1rem 1.5rem;
  border-radius: 1rem;
  background: #0b0d16d0;
  pointer-events: none;
  text-align: center;
}

/* A small, wide window has both panels on one side, where they scroll past the dish. */
@media (max-width: 72rem) and (orientation: landscape) {
  main {
    grid-template: "title stage" "controls stage" "readings stage" 1fr / 18.5rem minmax(0, 1fr);
    height: auto;
  }

  .stage { position: sticky; top: 0; height: 100dvh; }
  .readings { padding-top: 0; }
}

/* An upright window has the dish on top, and the panels below it. */
@media (orientation: portrait) {
  main { grid-template: "title title" "stage stage" "controls readings" / 1fr 1fr; height: auto; }
  main > header { padding-top: 1rem; text-align: center; }
  .stage { height: calc(min(100vw, 75dvh) + 3rem); }
  .readings { padding-top: 1.5rem; }
}

/* On a phone the dish stays at the top, and leaves room for the panels to scroll under it. */
@media (max-width: 38rem) and (orientation: portrait) {
  html { --stage-height: calc(min(100vw, 55svh) + 3rem); scroll-padding-top: var(--stage-height); }
  main { display: block; }
  .stage { position: sticky; top: 0; z-index: 1; height: var(--stage-height); background: inherit; }
  .controls, .readings { padding-top: 0.5rem; }
}

dialog { width: 38rem; }
dialog h2 { outline: none; }
dialog p { margin: 0; }
