@import "stet/look";

/* The red of kaavi, the clay that borders a kolam. */
@palette { color: #a8381f; gray: warm }

:root {
  --radius: 10px;
  --font-heading: "Iowan Old Style", "Palatino Linotype", Palatino, Georgia, "Liberation Serif", serif;
  --floor: #3b1a16;
  --flour: #fff9eb;
  --turmeric: #ffc21a;
}

body { background: light-dark(#fdf9f2, var(--background)) }
h1 { font-size: 2rem }
h2 { font-size: 1.25rem }
.brand { font-family: var(--font-heading); font-size: 1.25rem }
.account-link { display: flex; align-items: center; gap: .5rem; color: inherit; text-decoration: none }

/* A kolam on its floor */
.floor {
  background: radial-gradient(circle, #52231c, var(--floor) 85%);
  border-radius: var(--radius);
  padding: 4%;
  print-color-adjust: exact;
}
.floor svg { display: block; width: 100%; height: auto }
.lines { fill: none; stroke-linecap: round; stroke-linejoin: round; pointer-events: none }
.dots { stroke: var(--flour); stroke-width: 2.8 }
.loop { stroke-width: 1.5 }

/* A kolam, with a panel beside it */
.workspace { display: grid; grid-template-columns: minmax(0, 1fr); gap: 1.5rem 2.5rem; align-items: start }
.workspace > figure { margin: 0 }
.workspace figcaption { margin-top: .75rem; text-align: center }
.workspace .floor svg { max-height: max(22rem, 100dvh - 18rem) }
@media (min-width: 56rem) {
  .workspace { grid-template-columns: minmax(0, 1fr) 23rem }
  .workspace > figure { position: sticky; top: 4.5rem }
}

/* The home screen */
.kolam-cards {
  display: grid;
  grid-template-columns: repeat(auto-fill, minmax(17rem, 1fr));
  gap: 1.5rem;
  padding: 0;
  list-style: none;
}
.kolam-cards a {
  display: block;
  height: 100%;
  overflow: hidden;
  border: 1px solid var(--border);
  border-radius: var(--radius);
  background: var(--card);
  color: inherit;
  text-decoration: none;
}
.kolam-cards a:hover { border-color: var(--primary) }
.kolam-cards .floor { border-radius: 0 }
.kolam-cards svg { aspect-ratio: 1 }
.kolam-cards .floor + div {
  display: grid;
  grid-template-columns: 1fr auto;
  gap: .25rem .75rem;
  align-items: start;
  padding: 1rem;
  overflow-wrap: anywhere;
}
.kolam-cards p { grid-column: 1 / -1 }

/* Signing in */
.sign-in { width: 100%; max-width: 24rem; margin-inline: auto }
.signed-out { visibility: hidden }
.sign-in-again { width: 26rem; border: 0; background: none; box-shadow: none }
.sign-in-again[open] { display: grid; gap: 1rem }
.sign-in-again > .row { order: -1 }
.sign-in-again::backdrop { background: var(--background) }
fieldset[name=code] { display: contents }
