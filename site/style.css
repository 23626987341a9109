@import "stet/look";

@palette { color: #ffd23f; gray: warm }

:root {
  --font-heading: "Iowan Old Style", "Palatino Linotype", Palatino, Georgia, serif;
  --font-size: 15px;
  --earth: #1d1712;
  --raised: #2e251d;
  --cream: #f7ecd7;
  --gold: #ffd23f;
  --ice: #a9d9ff;
}

/* The frame. The panel never takes so much of a window that the field has under two fifths. */

main {
  display: grid;
  grid-template: "stage header" auto "stage panel" minmax(0, 1fr) / minmax(0, 1fr) min(24rem, 57%);
  height: 100dvh;
  background: var(--earth);
  color: var(--cream);
  outline: none;
}

main > header {
  grid-area: header;
  display: grid;
  gap: 0.5rem;
  padding: 0 1.4rem;
}

/* A screen that's held upright has the field above its controls, which scroll beneath it. */
@media (orientation: portrait) {
  main { grid-template: "header" auto "stage" min(105vw, 50dvh) "panel" minmax(0, 1fr) / minmax(0, 1fr); }
  main > header { padding-bottom: 0.6rem; }
}

/* A phone on its side has a narrower panel, to leave more for the field. */
@media (max-height: 30rem) and (orientation: landscape) {
  main { grid-template-columns: minmax(0, 1fr) min(20rem, 57%); }
}

/* A woven band, like the edge of a carrying cloth. */
main > header::before {
  content: "";
  height: 22px;
  margin: 0 -1.4rem;
  background:
    linear-gradient(#d81e5b 3px, #16a08a 3px 5px, transparent 5px 17px, #16a08a 17px 19px, #d81e5b 19px),
    conic-gradient(from 45deg, #ff8c2b 25%, #5b2a86 0 50%, #ffd23f 0 75%, #5b2a86 0) 0 5px / 12px 12px;
}

h1 { font-size: 1.6rem; letter-spacing: 0; }
h2 { font: 700 1.35rem var(--font-heading); letter-spacing: 0; }

.stage { grid-area: stage; position: relative; background: #0b1230; }

canvas {
  position: absolute;
  width: 100%;
  height: 100%;
  touch-action: manipulation;
  user-select: none;
  -webkit-tap-highlight-color: transparent;
}

.paused {
  position: absolute;
  inset: 0;
  display: grid;
  place-items: center;
  background: rgb(15 12 20 / 0.55);
  font: 600 3rem var(--font-heading);
}

aside {
  grid-area: panel;
  display: flex;
  flex-direction: column;
  gap: 0.9rem;
  padding: 0.9rem 1.4rem 0.5rem;
  overflow-y: auto;
  scroll-padding-top: 0.9rem;
}

aside .stack { --gap: 0.7rem; }
aside button { touch-action: manipulation; user-select: none; }
button.big { width: 100%; min-height: 3.2rem; font-size: 1.15rem; font-weight: 700; }
button kbd { padding: 0 0.35em; border: 1px solid; background: none; color: inherit; font-size: 0.7rem; opacity: 0.65; }

/* A touch screen has no keys to name. */
@media (hover: none) {
  button kbd { display: none; }
}

/* The weather */

.forecast { display: grid; grid-template-columns: repeat(5, 1fr); gap: 0.35rem; padding: 0; list-style: none; }

.forecast li {
  position: relative;
  display: grid;
  justify-items: center;
  gap: 0.2rem;
  margin: 0;
  padding: 0.35rem 0 0.45rem;
  border-radius: 0.5rem;
  background: var(--raised);
  font-size: 0.78rem;
}

.forecast li > svg { width: 1.4rem; height: 1.4rem; color: var(--gold); }
.forecast [aria-current] { box-shadow: inset 0 0 0 2px var(--gold); }
.forecast .past { opacity: 0.5; }
.forecast .frost { display: flex; color: var(--ice); }

/* A low window has no room for both the forecast and Begin or Step. Help gives it in words. */
@media (max-height: 25rem), (max-height: 30rem) and (orientation: landscape) {
  .forecast { display: none; }
}

.outlook, .legend { display: grid; gap: 0.5rem; padding: 0; list-style: none; font-size: 0.9rem; }
.outlook li, .legend li { display: flex; align-items: center; gap: 0.7rem; margin: 0; }
.outlook svg { flex: none; width: 1.6rem; height: 1.6rem; color: var(--gold); }
.outlook li:first-child svg { color: var(--ice); }

/* The day's work */

.heading { display: flex; align-items: baseline; justify-content: space-between; }
.clock { font-size: 1.2rem; font-variant-numeric: tabular-nums; }
.underfoot { padding: 0.55rem; border-radius: 0.5rem; background: var(--raised); text-align: center; }
.underfoot.soft { color: var(--gold); font-weight: 700; }
.underfoot.nearly-soft { color: #c4f5e4; font-weight: 700; }
.controls { display: flex; gap: 0.4rem; }
.controls button { flex: 1 1 auto; gap: 0.35rem; padding-inline: 0.4rem; }
:is(.controls, .picker) [aria-pressed="true"] { background: var(--cream); color: var(--earth); }

.totals { display: grid; grid-template-columns: 1fr 1fr; gap: 1.2rem; }
.totals > div { display: grid; grid-template-columns: 1fr auto; gap: 0.25rem; }
.totals dd { margin: 0; font-weight: 700; font-variant-numeric: tabular-nums; }
.bar { grid-column: span 2; height: 0.4rem; overflow: hidden; border-radius: 1rem; background: #40362f; }
.bar div { height: 100%; }
.bar.water div { background: #6fd3f5; }
.bar.damage div { background: #ff7a59; }

/* The colors are those of the badges, in src/scene/badges.stet. */
.mark { display: grid; flex: none; place-items: center; width: 1.6rem; height: 1.6rem; border-radius: 50%; font-weight: 700; }
.mark.soft { background: var(--gold); color: var(--earth); }
.mark.nearly-soft { background: #c4f5e4; color: #24508f; }
.mark.frozen { background: #24508f; }
.mark.raw { background: #b5502f; }
.mark.wrung { background: #40362f; }
.mark.covered { background: #7b3fb0; }

/* The chores */

.chores { display: grid; gap: 0.25rem; }
.chores-left { margin: 0; font-size: 0.9rem; font-weight: 700; }
.picker { display: grid; grid-template-columns: repeat(6, 1fr); gap: 0.3rem; margin-top: 0.3rem; }
.picker button { min-width: 0; padding-inline: 0; }
canvas.picking { cursor: pointer; }

/* Where the panel is small, Begin and the chores come first so that they're always in view. */
@media (max-width: 40rem), (max-height: 36rem), (max-height: 56rem) and (orientation: portrait) {
  .begin, .chores { order: -2; }
  .how { order: -1; }
}

/* This is on the sky, which stays in view however far the panel is scrolled. */
.notice {
  position: absolute;
  inset: 0.6rem 0.6rem auto;
  width: fit-content;
  margin-inline: auto;
  border-radius: 0.5rem;
  background: var(--cream);
  color: var(--earth);
  font-weight: 700;
  text-align: center;
  pointer-events: none;
}

.notice:not(:empty) { padding: 0.4rem 0.8rem; }
.notice.refused { background: #ff9d80; }

/* The patches */

.patches { flex: none; margin-inline: 0; padding-inline: 0; overflow: visible; --row-background: var(--earth); }
.patches :is(th, td) { height: auto; padding: 0.2rem 0.15rem; font-size: 0.87rem; }
.patches :is(th, td):first-child { overflow: visible; text-align: start; }
.patches :is(th, td):last-child { text-align: end; }
.patches thead { position: sticky; top: -0.9rem; z-index: 2; background: var(--earth); }
.patch-number { display: inline-block; min-width: 2.3ch; text-align: end; }

/* The harvest */

h2:focus { outline: none; }
.result { display: flex; align-items: center; justify-content: space-between; gap: 0.5rem; }
.result button { flex: none; }
.score strong { color: var(--gold); font: 700 3rem/1 var(--font-heading); }
.sacks { margin-inline: 0; --row-background: var(--earth); }
.sacks :is(th, td) { padding: 0.4rem 0.3rem; }
.sacks small { display: block; white-space: normal; text-wrap: balance; color: var(--muted-foreground); }

/* The colors are those of the sacks, in src/scene/sacks.stet. */
.grade.fine { color: var(--gold); }
.grade.good { color: #3cc9a7; }
.grade.damp { color: #6fd3f5; }
.grade.broken { color: #ff7a59; }

/* The settings, the seasons and the help */

aside footer { display: grid; gap: 0.1rem; margin-top: auto; padding-top: 0.6rem; border-top: 1px solid #40362f; }
aside footer .row { --gap: 0; justify-content: space-between; margin-inline: -0.5rem; }
aside footer [aria-pressed="true"] { color: var(--gold); }
.season { padding-inline: 0.5rem; color: var(--muted-foreground); font-size: 0.85rem; }
dialog { background: var(--earth); color: var(--cream); }
dialog.chooser { width: 24rem; }
.seasons { max-height: min(24rem, 100dvh - 11rem); margin-inline: 0; --row-background: var(--earth); }
.seasons :is(th, td) { padding-block: 0.3rem; }
.seasons :is(th, td):first-child { overflow: visible; text-align: start; }
.seasons [aria-current="true"] { color: var(--gold); }
dialog.help { width: 36rem; }
.days ol { margin-top: 0.3rem; padding: 0; list-style: none; }
.days li { margin: 0; }

/* Where there's room, the footer stays in view while the table of patches scrolls under it. */
@media (min-height: 40rem) and (orientation: landscape) {
  aside { padding-bottom: 0; scroll-padding-bottom: 5.5rem; }
  aside footer { position: sticky; bottom: 0; z-index: 5; padding-bottom: 0.5rem; background: var(--earth); }
}

/* Small windows

   A rule that moves or hides one thing is above, with that thing. These two tighten the whole page,
   and the second goes further than the first, in some of the same windows. */

/* A phone, held either way. */
@media (max-width: 40rem), (max-height: 30rem) {
  main > header { gap: 0.3rem; }
  h1 { font-size: 1.2rem; }
  .forecast li { gap: 0; padding: 0.15rem 0 0.3rem; }
  aside { padding-top: 0.7rem; }
  aside .stack:has(.chores) { --gap: 0.4rem; }
  aside .stack:has(.chores) h2 { font-size: 1.1rem; }
  .chores .controls svg { display: none; }
  .heading, button kbd { display: none; }
}

/* A browser that's zoomed far in has a panel that's narrower than any phone's. */
@media (max-width: 35rem) and (orientation: landscape) {
  main > header, aside { padding-inline: 0.6rem; }
  main > header::before { margin-inline: -0.6rem; }
  h1 { font-size: 0.85rem; }
  button.big { min-height: 2.6rem; }
  .controls, .result { flex-wrap: wrap; }
  .controls svg { display: none; }
  .picker { gap: 0.15rem; }
  .totals { grid-template-columns: 1fr; gap: 0.5rem; }
  .notice { inset: 0.3rem 0.3rem auto; font-size: 0.8rem; }
  .paused { font-size: 1.8rem; }
  .patches, .sacks { margin-inline: -0.4rem; padding-inline: 0; }
  :is(.patches, .sacks) :is(th, td) { padding-inline: 0.1rem; font-size: 0.68rem; white-space: normal; }
  .sacks small { font-size: inherit; }
  dialog.chooser { max-width: calc(100% - 0.6rem); padding: 0.6rem; }

  /* The advice takes one line or two, and mustn't move Step. */
  .underfoot { display: grid; place-items: center; min-height: 3.4rem; padding-block: 0; }
}
