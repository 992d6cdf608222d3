@import "stet/look";

/* The red of kaavi, the clay that borders a kolam. */
@palette { color: #a8381f; gray: warm }

:root {
  --radius: 10px;
  --font-heading: "Iowan Old Style", "Palatino Linotype", Palatino, Georgia, "Liberation Serif", serif;
  --floor: #3b1a16;
  --flour: #fff9eb;
  --turmeric: #ffc21a;
  --peacock: #2fb5e8;
}

body { background: light-dark(#fdf9f2, var(--background)) }
h1 { font-size: 2rem }
h2 { font-family: var(--font-heading); font-size: 1.35rem }
.brand { font-family: var(--font-heading); font-size: 1.25rem }
.brand .logo { width: 2.4rem; height: 1.3rem; fill: none; stroke: var(--primary-text); stroke-linecap: round }
.account-link { display: flex; align-items: center; gap: .5rem; color: inherit; text-decoration: none }

/* A kolam on its floor */
.floor {
  background: radial-gradient(circle, #52231c, var(--floor) 85%);
  border-radius: var(--radius);
  padding: 1rem;
}
.floor svg { display: block; width: 100%; height: auto }
.lines { fill: none; stroke-linecap: round; stroke-linejoin: round; pointer-events: none }
.dots { stroke: var(--flour); stroke-width: 2.8 }
.loop { stroke-width: 1.5; transition: opacity .2s }
@media screen {
  .loop.faded { opacity: .15 }
  .lines:has(+ .trace) .loop { opacity: .2 }
}

/* A kolam, with a panel beside it */
.workspace { display: grid; grid-template-columns: minmax(0, 1fr); gap: 1.5rem 2.5rem; align-items: start }
.workspace > figure { margin: 0; scroll-margin-block: 7.5rem 4.5rem; container-type: inline-size }
.workspace figcaption { margin-top: .75rem; text-align: center }
@media (min-width: 56rem) {
  .workspace { grid-template-columns: minmax(0, 1fr) 23rem }
  .workspace > figure { position: sticky; top: 4.5rem }
}

/* The picture's height. It gets the window less what's around it, but in a short window it stays
   large enough to press. The replay isn't pressed, so it shrinks further to stay with its slider. */
.workspace {
  --enough-to-press: 22rem;
  --top-bar-title-and-caption: 16rem;
  --row-of-brushes: 3rem;
  --top-bar-and-slider: 10.5rem;

  --least-height: var(--enough-to-press);
  --around-picture: var(--top-bar-title-and-caption);
}
.brushes ~ .board { --around-picture: calc(var(--top-bar-title-and-caption) + var(--row-of-brushes)) }
.replayed { --least-height: min(var(--enough-to-press), 100dvh - var(--top-bar-and-slider)) }
.workspace .floor svg { --tallest: max(var(--least-height), 100dvh - var(--around-picture)); max-height: var(--tallest) }

.panel { display: grid; gap: 1.25rem }
.panel section { display: grid; gap: .6rem; margin: 0; padding: 0; border: 0 }
.panel :is(h2, p) { margin: 0 }
.panel section ~ section { padding-top: 1.25rem; border-top: 1px solid var(--border) }

.kolam-header { align-items: center; overflow-wrap: anywhere }
.kolam-header nav { display: flex; gap: .25rem; padding: .2rem; border-radius: 2rem; background: var(--muted) }
.kolam-header nav a { padding: .45rem 1rem; border-radius: 2rem; color: inherit; font-weight: 500; text-decoration: none }
.kolam-header nav a[aria-current] { background: var(--primary); color: var(--primary-foreground) }

/* The board */
.board .zoomable-frame { border-radius: var(--radius); background: var(--floor) }
/* The padding at the bottom is for the zoom buttons, which would hide a corner. */
.board .floor { width: 100cqw; padding: .25rem .5rem 2.25rem }
.gap { fill: transparent; outline: none }
.gap.enabled { cursor: pointer }
.my-copies, .my-section { fill: var(--flour); fill-opacity: .1; stroke: var(--floor); stroke-width: .6 }
.finished:not(:hover, :focus-within) :is(.my-copies, .my-section) { opacity: 0 }
.unsaved, .changed { fill: var(--turmeric); fill-opacity: .3 }
.pointed { fill: none; stroke: var(--turmeric); stroke-width: .7; stroke-linejoin: round }

.trace {
  fill: none;
  stroke: var(--turmeric);
  stroke-width: 1.7;
  stroke-linejoin: round;
  stroke-dasharray: 1;
  animation: trace linear;
}
@keyframes trace { from { stroke-dashoffset: 1 } }

.loop-count h2 { font-size: 2.75rem; line-height: 1 }
.swatches { display: flex; flex-wrap: wrap; gap: .35rem; align-items: center }
.swatches button {
  width: 1.9rem;
  height: 1.9rem;
  min-height: 0;
  border-radius: 50%;
  background: radial-gradient(circle closest-side, var(--floor) 42%, currentColor 48% 66%, var(--floor) 72%);
}
.swatches [aria-pressed=true] { outline: 2px solid var(--primary-text); outline-offset: 1px }

.hints ol { display: grid; margin: 0; padding: 0; list-style: none; outline: none }
.hints li { display: flex; gap: .75rem; align-items: center; margin: 0 -.5rem; padding: .45rem .5rem; border-radius: var(--radius) }
.hints li:hover { background: var(--muted) }
.hints li > div { display: grid; flex: 1 }
.hints .badge { max-width: 7rem; white-space: normal; overflow-wrap: anywhere }
.hint-number, .family-number {
  display: grid;
  place-items: center;
  flex: none;
  width: 1.6rem;
  height: 1.6rem;
  border-radius: 50%;
  background: var(--turmeric);
  color: var(--floor);
  font-weight: 700;
}
.hint-marker circle { fill: var(--turmeric); stroke: var(--floor); stroke-width: .6 }
.board text { fill: var(--floor); font-size: 4.6px; font-weight: 700; text-anchor: middle; dominant-baseline: central }

/* However small a unit of the picture is on the screen, a suggestion's number is at least 13px.
   tan(atan2(a, b)) is a / b, for browsers that can't divide two lengths. */
@property --unit { syntax: "<length>"; inherits: true; initial-value: 1px }
.hint-marker {
  --unit: calc(var(--zoom) * min((100cqw - 1rem) / var(--across), var(--tallest) / var(--down)));
  --growth: max(1, tan(atan2(13px / 5.2, var(--unit))));
}
.hint-marker circle { scale: var(--growth) }
.hint-marker text { font-size: calc(5.2px * var(--growth)); dominant-baseline: auto; translate: 0 .35em }

/* The bar */
.action-bar {
  display: flex;
  gap: .5rem;
  align-items: center;
  padding: .75rem 1rem;
  border: 1px solid var(--turmeric);
  border-radius: var(--radius);
  background: color-mix(in srgb, var(--turmeric) 16%, var(--card));
}
.action-bar p { display: grid; flex: 1; overflow-wrap: anywhere }
.action-bar.idle { border-color: var(--border); background: none; color: var(--muted-foreground) }
@media (max-width: 56rem) {
  .action-bar.idle { display: none }
  .action-bar { position: fixed; inset: auto .75rem .75rem; z-index: 5; box-shadow: 0 4px 24px #0004 }
  .panel { padding-bottom: 7rem }
  .toasts.over-bar { --toasts-inset: auto .75rem 7.5rem auto }
}

/* Proposals */
.awaited {
  position: sticky;
  top: 3.5rem;
  z-index: 4;
  display: flex;
  gap: .75rem;
  align-items: center;
  justify-content: space-between;
  padding: .4rem .5rem .4rem 1rem;
  border-radius: var(--radius);
  background: var(--turmeric);
  color: var(--floor);
  font-weight: 600;
}
.awaited p { margin: 0 }
@media (min-width: 56rem) {
  .awaited + .workspace > figure { top: 6.5rem }
}
.awaited, .proposals { overflow-wrap: anywhere }
.proposals > .row { margin: 0 }
.proposals ul { display: grid; gap: .6rem; margin: 0; padding: 0; list-style: none; outline: none }
.proposals ul:empty { display: none }
.proposal { display: grid; gap: .6rem; margin: 0; padding: .85rem 1rem }
.proposal > header { display: flex; gap: .5rem; align-items: center; justify-content: space-between; margin: 0 }
.proposal .row { --gap: .4rem }
.proposal .needs { --gap: .2rem 1rem }
.proposal .status { white-space: normal }
.proposed { fill: var(--turmeric); fill-opacity: .3; stroke: var(--turmeric); stroke-width: .5; stroke-dasharray: 1.5 1.5 }
.proposed.mine { fill: var(--peacock); fill-opacity: .45; stroke: var(--peacock); stroke-width: .9; stroke-dasharray: none }
.preview-list h3 { margin: 0; padding-inline-start: .6rem; border-inline-start: 4px dashed var(--turmeric); font-size: 1rem; overflow-wrap: anywhere }
.preview-list h3.mine { border-inline-start: 4px solid var(--peacock) }
.preview-list ul { margin: 0 }
.preview-bar { flex-wrap: wrap; justify-content: end }
.preview-bar p { min-width: 7rem }
.preview-bar .row { --gap: .3rem }

/* The families */
.family-tiles { stroke: var(--floor); stroke-width: .6 }
.family-tiles.copies { fill-opacity: .5 }
.no-family { fill: none; stroke: var(--flour); stroke-width: .3; stroke-dasharray: 1 1; opacity: .6 }
.section-marker circle { fill: none }
.family-names { --gap: .4rem }
.brushes { --gap: .4rem; margin-bottom: .75rem }
.brushes [aria-pressed=true] { background: var(--primary); color: var(--primary-foreground) }
figure > .alert { margin-top: .75rem }
.families { display: grid; gap: .75rem; margin: 0; padding: 0; list-style: none; outline: none }
.family { display: grid; gap: .6rem; padding: .85rem 1rem; overflow-wrap: anywhere }
.family > header { display: flex; gap: .75rem; align-items: center; margin: 0 }
.family > header > div { display: grid; flex: 1 }
.family h2 { font-size: 1.15rem }
.family .row { --gap: .4rem }
.family-number { width: 2rem; height: 2rem }
.member button { min-height: 0; margin-inline-start: .15rem; line-height: 0 }
.invitation { padding: 2rem; text-align: center; overflow-wrap: anywhere }
.invitation > .primary { place-self: center; height: auto; white-space: normal }

/* The history */
.replay input { flex: 1; width: auto }
.saves { display: grid; margin: 0 -.5rem; padding: 0; list-style: none }
.saves li > button { display: flex; gap: .75rem; align-items: center; width: 100%; padding: .55rem .5rem; border-radius: var(--radius) }
.saves li > button:hover { background: var(--muted) }
.saves li > button[aria-pressed=true] { background: color-mix(in srgb, var(--turmeric) 20%, transparent) }
.saves li > button > :first-child { display: grid; flex: 1; text-align: start; overflow-wrap: anywhere }
@media (min-width: 56rem) {
  #take-back { margin-block: .35rem .6rem }
}

/* The home screen */
.kolam-cards {
  display: grid;
  grid-template-columns: repeat(auto-fill, minmax(17rem, 1fr));
  gap: 1.5rem;
  padding: 0;
  list-style: none;
}
.kolam-cards a {
  display: block;
  height: 100%;
  overflow: hidden;
  border: 1px solid var(--border);
  border-radius: var(--radius);
  background: var(--card);
  color: inherit;
  text-decoration: none;
}
.kolam-cards a:hover { border-color: var(--primary) }
.kolam-cards .floor { border-radius: 0 }
.kolam-cards svg { aspect-ratio: 1 }
.kolam-cards .floor + div {
  display: grid;
  grid-template-columns: 1fr auto;
  gap: .25rem .75rem;
  align-items: start;
  padding: 1rem;
  overflow-wrap: anywhere;
}
.kolam-cards :is(h2, p) { margin: 0 }
.kolam-cards p { grid-column: 1 / -1 }

/* Signing in */
.welcome { padding-top: 2.5rem }
.welcome .workspace { align-items: center }
.welcome h1 { font-size: clamp(2rem, 5vw, 3rem); line-height: 1.05 }
.welcome h1 + p { font-size: 1.1rem; color: var(--muted-foreground) }
.how { display: grid; gap: .6rem; margin-top: .5rem; padding-inline-start: 1.5rem }
.how ::marker { color: var(--primary-text); font-weight: 700 }
.sign-in { width: 100%; max-width: 24rem; margin-inline: auto }
.signed-out { visibility: hidden }
.sign-in-again { width: 26rem; border: 0; background: none; box-shadow: none }
.sign-in-again[open] { display: grid; gap: 1rem }
.sign-in-again > .row { order: -1 }
.sign-in-again::backdrop { background: var(--background) }
fieldset[name=code] { display: contents }

/* A printout is a pattern to copy, so it's just a title over dark dots and lines, on one sheet. */
@media screen {
  .print-only { display: none }
}
@media print {
  .shell:has(.kolam) > header,
  .kolam-header nav,
  .awaited,
  .panel,
  .kolam figure > :not(.board, .floor),
  .board svg[role=group] > :not(.lines, .print-only),
  figcaption,
  button { display: none }

  .floor, .board .zoomable-frame { background: none }
  .lines path { stroke: #000 }

  /* The zoom is in the element's own style, which only !important can override. */
  .board .zoomable-picture { scale: none !important; translate: none !important; transition: none }

  /* These heights fit both A4 and US Letter. */
  .shell:has(.kolam) { min-height: 0 }
  .kolam { display: flex; flex-direction: column; gap: 0; height: 18cm; padding: 0 }
  @media (orientation: portrait) {
    .kolam { height: 25cm }
  }

  /* The title is small so that a 3 by 3, which fills least of its picture, is 12cm. */
  .kolam-header { margin: 0 }
  .kolam-header h1 { font-size: 14pt }
  .kolam-header p { margin: 0; font-size: 8pt }

  /* The picture gets all of the sheet that the title leaves. */
  .workspace { display: block }
  .kolam .workspace { flex: 1; margin: 0; container-type: size }
  .kolam .workspace > figure { position: static }
  .kolam .floor { padding: 0 }
  .kolam .workspace .floor svg { height: 100cqh; max-height: none }
}
