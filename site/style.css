@import "stet/look";

@palette { color: #a5302f; gray: warm }

:root {
  --font-size: 14px;
  --font-heading: "Iowan Old Style", "Palatino Linotype", Palatino, Georgia, "Liberation Serif", serif;
  --radius: 7px;
  --linen: light-dark(#f9f4ea, #191614);
  --secondary: light-dark(#f0e7d4, #2f2a26);
  --night: #1e2235;
  --paper: #fffdf8;
}

html, body { background: var(--linen) }
h1, h2 { margin: 0; font-family: var(--font-heading); font-weight: 600; letter-spacing: 0 }
h2 { font-size: 1.3rem }

/* The frame */

.page { max-width: 110rem; margin: auto; padding: 0 1rem 2rem }
.masthead { display: flex; flex-wrap: wrap; align-items: center; justify-content: space-between; gap: .5rem 1rem; padding: .6rem 0 .7rem }
.masthead h1 { font-size: 1.7rem; line-height: 1.15 }
.masthead p { margin: 0; color: var(--muted-foreground) }
.toolbar { display: flex; flex-wrap: wrap; gap: .35rem }
.presets [role=menuitem] { gap: .6rem; height: auto; padding-block: .35rem }
.presets .thumbnail { width: 2.6rem }
.presets small { display: block; color: var(--muted-foreground) }
main { display: grid; grid-template-columns: 19rem minmax(0, 1fr); gap: 1rem; align-items: start }

/* The cloth and the chart share their rows, so that their pictures line up. */

.stage { display: flex; flex-direction: column; gap: .5rem; min-height: calc(100svh - 5.4rem) }
#lost-half { margin: 0; max-width: none }
.bench {
  flex: 1;
  display: grid;
  grid-template: auto minmax(24rem, 1fr) auto / minmax(0, 39fr) minmax(0, 61fr);
  border-radius: 12px;
  overflow: clip;
  box-shadow: 0 0 0 1px var(--border), 0 8px 24px -14px rgb(40 20 0 / .5);
}
.bench > section { grid-row: span 3; display: grid; grid-template: subgrid / minmax(0, 1fr); color: var(--foreground) }
.bench header { padding: .75rem 1rem .25rem }
.bench header p { margin: 0; color: var(--muted-foreground) }
.bench footer { display: flex; align-items: center; gap: .5rem; padding: .4rem 1rem .75rem }
.picture { position: relative; contain: size; overflow: hidden }
.picture canvas { display: block; max-width: none }

.bench > .cloth { background: radial-gradient(ellipse at 50% 45%, #656a82, var(--night) 88%) }
.cloth .zoomable-frame { background: none; border: 0; border-radius: 0 }
.cloth .picture button:disabled, .cloth .picture button[aria-disabled=true] { display: none }
.cloth > header { display: grid; grid-template-columns: 1fr auto; align-content: start; align-items: center }
.cloth > header p { grid-column: 1 / -1 }
.cloth .segmented { margin-block: -.3rem; background: #ffffff14 }
.cloth .segmented [aria-pressed=true] { background: #454e73 }
.cloth { --secondary: #343b5a; --muted-foreground: #d0d2de }
.cloth .slider { flex: 1; margin-inline-end: .5rem }

.slider { display: grid; grid-template-columns: 1fr auto; gap: .1rem }
.slider > span { grid-area: 1 / 1 }
.slider small { grid-area: 1 / 2; color: var(--muted-foreground); font-weight: 400; font-variant-numeric: tabular-nums }
.slider input { grid-column: 1 / -1; width: 100% }
.swatch { display: inline-block; flex: none; width: 1em; height: 1em; border-radius: 50%; box-shadow: inset 0 0 0 1px light-dark(#0003, #fff5) }

/* The binding chart */

.bench > .chart { background: var(--paper) }
.chart > header { display: flex; flex-wrap: wrap; align-items: start; justify-content: space-between; gap: .25rem .5rem }
.chart [role=tablist] { gap: 0; margin: 0; max-width: 100% }
.chart [role=tab] { gap: .3rem; padding-inline: .45rem }
.chart [role=tabpanel] { display: grid; grid-template: minmax(0, 1fr) / minmax(0, 1fr); margin: 0; padding: 0; outline-offset: -2px }
.chart .picture { overflow-x: auto; scrollbar-width: thin }
.chart > footer { flex-direction: column; align-items: start; justify-content: center; gap: .2rem }
#traced-lane { position: absolute; inset-block: 0 6px; translate: -50%; border: 1.5px solid #2b2622; border-radius: 6px; pointer-events: none }
#chart { cursor: crosshair; outline-offset: -2px }

.summary { display: grid; align-items: center; font-size: .93rem }
.summary p { grid-area: 1 / 1; margin: 0 }
.summary p:not(.traced) { font-weight: 600 }
.summary .room { visibility: hidden }

.legend { display: flex; flex-wrap: wrap; gap: .1rem .9rem; margin: 0; padding: 0; font-size: .78rem; color: var(--muted-foreground) }
.legend li { display: flex; align-items: center; gap: .3rem; margin: 0 }
.legend li::before { content: ""; min-width: .7rem; height: .9rem; border-radius: 2px }
.legend-tie::before { background: #2a2a2a }
.legend-keep::before { background: #c2c2c2 }
.legend-untie::before { border: 1px dashed #2b2622 }
.legend .legend-flag::before { min-width: 3px; background: #f0144a }
.legend .legend-cloth::before { height: 2px; background: #00a5b8 }
.legend .legend-fold::before { height: 2px; background: #c026d3 }
.legend .legend-out::before { content: "A" / ""; font-weight: 700; line-height: .9rem; opacity: .45 }
.legend .legend-count::before { content: "12" / ""; font-size: .6rem; line-height: .9rem; color: #2b2622 }

/* The controls */

.controls [role=tablist] { margin: 0; gap: 0 }
.controls [role=tab] { flex: 1; justify-content: center; font-weight: 600 }
.controls [role=tabpanel] { display: grid; grid-template-columns: minmax(0, 1fr); gap: 1rem; margin: 0; padding: .75rem 0 0 }
.controls section { display: grid; grid-template-columns: minmax(0, 1fr); gap: .5rem }
.controls h3 { margin: 0; font-size: .8rem; font-weight: 600; letter-spacing: .02em; color: var(--muted-foreground) }
.controls header { display: flex; align-items: center; justify-content: space-between; gap: .5rem }
.controls p { margin: 0 }
.chips { display: flex; flex-wrap: wrap; gap: .35rem }

.rows { display: grid; gap: 3px; margin: 0 }
.rows > li { min-width: 0; min-height: 0; gap: .1rem; padding: 0 .15rem; background: var(--card); border: 1px solid var(--border); border-radius: var(--radius) }
.row-name { flex: 1; min-width: 0; display: flex; align-items: center; gap: .5rem }
.row-name small { margin-inline: auto .25rem; color: var(--muted-foreground) }
.rows > li:has([aria-pressed=true]) { border-color: var(--primary); box-shadow: 0 0 0 1px var(--primary) }
.rows button.row-name { min-height: 2.2rem; background: none }
.thumbnail { flex: none; width: 1.75rem; height: auto; aspect-ratio: 1; image-rendering: pixelated; border-radius: 4px; box-shadow: 0 0 0 1px var(--border) }

.recipes { display: grid; gap: .3rem; margin: 0; padding: 0 }
.recipes li { display: flex; align-items: center; gap: .5rem; margin: 0 }
.recipes small { margin-inline-start: auto; color: var(--muted-foreground) }

/* Colors that can't be made */

.flags { display: flex; flex-wrap: wrap; align-items: center; gap: .3rem 1rem; padding: .5rem .9rem; border: 1px solid light-dark(#dd9a4a, #8a5a1e); border-radius: 10px; background: light-dark(#fff0d6, #3a2810) }
.flags ul { display: contents }
.flags strong, .flags li { display: flex; align-items: center; gap: .35rem; margin: 0 }
.flags svg { color: #f0144a; fill: currentColor }

/* A stripe's motif and colors */

.motifs { display: grid; grid-template-columns: repeat(6, minmax(0, 3.5rem)); gap: .45rem }
.motifs button { border-radius: 4px }
.motifs .thumbnail { display: block; width: 100% }
.colors { display: grid; grid-template-columns: repeat(8, auto); justify-content: space-between; gap: .45rem 0 }
.colors button { display: flex; min-height: 0; border-radius: 50%; font-size: 1.75rem }
.motifs [aria-pressed=true], .colors [aria-pressed=true] { box-shadow: 0 0 0 2px var(--linen), 0 0 0 4px var(--foreground) }

.parts { display: grid; grid-template-columns: repeat(4, 1fr); gap: 2px }
.parts button { display: flex; align-items: center; justify-content: center; gap: .3rem; padding: .3rem .2rem; border-radius: var(--radius); font-size: .82rem }
.parts [aria-pressed=true] { background: var(--card); box-shadow: 0 0 0 1px var(--foreground) }

.flagged-swatch { position: relative; display: flex }
.flagged-swatch svg { position: absolute; top: -3px; right: -3px; width: 13px; height: 13px; padding: 2px; border-radius: 50%; background: var(--linen); color: #f0144a; fill: currentColor }
.controls .pairs { grid-template-columns: 1fr 1fr; gap: .3rem 1rem }
.winding-controls { display: grid; grid-template-columns: repeat(2, minmax(0, 1fr)); gap: .5rem 1rem }
.grist { display: grid; grid-template-columns: minmax(0, 1fr) 4rem; align-items: end; gap: .75rem }

.choice { display: flex; align-items: center; gap: .5rem; width: auto; padding: .45rem .6rem; background: var(--card); border: 1px solid var(--border); border-radius: var(--radius) }
.choice .muted { margin-inline-start: auto; white-space: nowrap }

/* The worksheets */

.sheet { grid-column: 1 / -1; display: grid; grid-template-columns: subgrid; gap: .75rem 1rem; margin-top: 1.5rem }
.sheet > header p { margin: .5rem 1rem 0 0; color: var(--muted-foreground) }
.worksheet > div, .winding > div { padding: .5rem 1rem; border-radius: 12px; background: var(--background); box-shadow: 0 0 0 1px var(--border) }
.worksheet [role=tabpanel] { margin: 0; padding: 0 }
.weights { margin: .5rem 0 }
.place { white-space: nowrap; font-variant-numeric: tabular-nums }

.settings { display: grid; gap: .2rem; max-width: 24rem; margin: .5rem 0 0; padding-inline-end: 1rem }
.settings div { display: flex; justify-content: space-between; gap: 1rem }
.settings dt, .settings dd { margin: 0; font-size: inherit; font-weight: 400 }
.settings dt { color: var(--muted-foreground) }
.winding .alert { margin: .5rem 0; max-width: none }
.lengths { display: flex; flex-wrap: wrap; gap: .2rem 1.5rem; margin: .5rem 0; padding: 0; list-style: none }
.lengths li { margin: 0 }
.skeins { display: grid; grid-template-columns: repeat(auto-fill, minmax(max(12.5rem, 30%), 1fr)); align-items: start; gap: 0 4.5% }
.skeins .data-table { margin: 0; padding: 0 }
.skeins td, .skeins th { height: auto; padding: .15rem .4rem }

.handfuls { display: grid; grid-template-columns: repeat(auto-fill, minmax(4.4rem, 1fr)); align-content: start; gap: 3px; margin: 0; padding: 0 }
.handfuls li { display: grid; justify-items: center; margin: 0; padding: .2rem 0; background: var(--background); border: 1px solid var(--border); border-radius: 5px; break-inside: avoid }
.handfuls small { font-size: .7rem; color: var(--muted-foreground) }

/* Drawing a motif */

.motifs .draw { display: grid; place-content: center; justify-items: center; gap: 0; border: 1px dashed var(--muted-foreground); font-size: .75rem }
.drawing[open] { display: grid; gap: .75rem; width: 30rem }
.drawing > * { margin-block: 0 }
.drawing-grid { position: relative; justify-self: center; width: min(100%, 50svh * var(--columns) / var(--rows)) }
.drawing-grid canvas { display: block; width: 100%; height: auto; image-rendering: pixelated; touch-action: none; cursor: crosshair }
.drawing-grid::after {
  content: "";
  position: absolute;
  inset: 0;
  background-image: linear-gradient(#8885 1px, transparent 0), linear-gradient(90deg, #8885 1px, transparent 0);
  background-size: calc(100% / var(--columns)) calc(100% / var(--rows));
  pointer-events: none;
}
.drawing-grid .cursor {
  position: absolute;
  left: calc(100% * var(--column) / var(--columns));
  top: calc(100% * var(--row) / var(--rows));
  width: calc(100% / var(--columns));
  height: calc(100% / var(--rows));
  pointer-events: none;
}
.drawing-grid :focus-visible + .cursor { outline: 2px solid white; box-shadow: 0 0 0 4px black }

/* On a tablet, the controls go under the two pictures. */

@media screen and (max-width: 63rem) {
  main { grid-template-columns: minmax(0, 1fr) }
  .stage { order: -1; min-height: 55svh }
  .controls [role=tabpanel] { grid-template-columns: repeat(auto-fit, minmax(min(19rem, 100%), 1fr)); align-items: start; gap: 1rem 2rem }
}

/* On a phone, they go between them, where they're close to the cloth. */

@media screen and (max-width: 44rem) {
  .stage, .bench { display: contents }
  .flags, #lost-half, .cloth { order: -1 }
  .bench > section { grid-row: auto; border-radius: 12px; box-shadow: 0 0 0 1px var(--border) }
  .bench > .cloth { grid-template-rows: auto 24rem auto }
  .bench > .chart { grid-template-rows: auto 34rem auto }
  .toolbar { gap: .2rem }
  .toolbar > button:not(.icon) { padding-inline: .55rem }
  .toolbar > button:not(.icon) svg { display: none }

  /* A bundle's card runs on as text, in the order of the work, with a new line after each list. */
  .worksheet > div, .winding > div { padding-inline: .6rem }
  .worksheet [role=tablist] { flex-wrap: wrap; row-gap: 0 }
  .worksheet .data-table { margin-inline: 0; padding-inline: 0 }
  .worksheet tbody tr { display: block; padding: .25rem 0; font-size: .82rem; line-height: 1.3 }
  .worksheet tbody td:not(:empty) { display: inline; padding: 0; margin-inline-end: .5em; font-size: inherit; line-height: inherit; white-space: normal }
  .worksheet tbody td + td::before { all: unset; content: attr(data-label); margin-inline-end: .35em; color: var(--muted-foreground) }
  .worksheet tbody td.wrap::before { font-weight: 600; color: light-dark(#a5302f, #f09a90) }
  .worksheet tbody td:last-child::before { content: "Then" }
  .worksheet tbody td.wrap { margin: 0 }
  .worksheet tbody td.wrap::after { content: ""; display: block }
}

/* A contrast theme replaces the page's colors, so those that mean something have to opt out. */

@media (forced-colors: active) {
  .swatch, .drawing-grid { forced-color-adjust: none }
  .swatch { box-shadow: inset 0 0 0 1px CanvasText }

  /* The chart's ink and its keys are meant for its own paper. */
  .chart .picture, .printout .step canvas { forced-color-adjust: none; background: var(--paper) }
  .legend :is(.legend-tie, .legend-keep, .legend-flag, .legend-cloth, .legend-fold)::before {
    forced-color-adjust: none;
    margin-inline-end: 2px;
    box-shadow: 0 0 0 1px var(--paper), 0 0 0 2px CanvasText;
  }
  .legend .legend-out::before { opacity: .7 }

  /* Stet's look gives what's chosen the theme's highlighted text, which needs this behind it. */
  .rows button.row-name[aria-pressed=true], .parts [aria-pressed=true], .cloth .segmented [aria-pressed=true] { background: Highlight }
  .row-name[aria-pressed=true] small { color: inherit }
  .motifs [aria-pressed=true], .colors [aria-pressed=true] { box-shadow: 0 0 0 2px Canvas, 0 0 0 4px CanvasText }
}

/* Paper */

@media screen {
  .printout { display: none }
}

@media print {
  html, body { background: none }
  main, .toolbar, .flags .chips { display: none }
  .page { padding: 0 }
  .printout { --background: white; print-color-adjust: exact }
  .printout > section { display: block; break-before: page }
  .printout .winding > div { padding: 0; box-shadow: none }
  .printout .advice { margin-top: 1.5rem; break-inside: avoid }
  .printout p, .printout .legend, .printout .handfuls { margin-block: .5rem }
  .printout h3 { margin: .5rem 0 0; font-size: .85rem; break-after: avoid }
  .printout canvas { display: block; max-width: 100% }
  .printout td:last-child { white-space: nowrap }
  .printout td { height: auto; padding-block: .15rem; font-size: .75rem }
  .printout tr { break-inside: avoid }
}
