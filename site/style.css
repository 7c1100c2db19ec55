@import "stet/look";

@palette { color: #9c2532; gray: warm }

:root {
  --font-heading: "Iowan Old Style", "Palatino Linotype", Palatino, Georgia, serif;
  --font-size: 15px;
  --radius: 8px;

  --bench: light-dark(#f6f1e7, #100e0d);
  --mat: #1f2e2b;
  --chalk: #fbf6e9;
  --ink: #2a2320;
  --thread: #ffd45e;
  --flag: #ff5a4d;
}

body { background: var(--bench) }

.fills { position: absolute; width: 0; height: 0 }

/* The frame of the page */

.app {
  display: grid;
  grid-template: "top top" auto "side main" 1fr / 17.5rem minmax(0, 1fr);
  min-height: 100dvh;
}

.app h2 { margin: 0; font-size: 1.15rem }
.hint { margin: 0; font-size: 0.82rem; line-height: 1.35; color: var(--muted-foreground) }

.masthead {
  grid-area: top;
  display: flex;
  align-items: center;
  gap: 0.5rem 0.75rem;
  padding: 0.5rem 1.25rem;
  border-bottom: 1px solid var(--border);
  background: var(--card);
}

.masthead h1 { margin: 0; font-size: 1.45rem; white-space: nowrap }
.masthead .mark { flex: none; width: 2rem; height: 2rem; border-radius: 6px }
.masthead [role="tablist"] { flex: none; margin: 0; border: 0; box-shadow: none }
.masthead .row { --gap: 0.15rem; flex-wrap: nowrap }
.masthead .title { flex: 1; min-width: 0; font: italic 1.1rem var(--font-heading); text-overflow: ellipsis }
.masthead .title:not(:hover, :focus) { border-color: transparent; background: none; box-shadow: none }

main { grid-area: main; display: grid; grid-template-columns: minmax(0, 1fr); gap: 0.75rem; align-content: start; padding: 1rem 1.25rem 2rem; min-width: 0 }

.screen { display: grid; grid-template-columns: minmax(0, 1fr); gap: 0.75rem; margin: 0; padding: 0 }

/* The cloth and the order */

aside {
  grid-area: side;
  display: grid;
  gap: 1.25rem;
  align-content: start;
  padding: 1rem 1.25rem;
  border-right: 1px solid var(--border);
  background: var(--card);
}

aside section { display: grid; gap: 0.65rem; align-content: start }
aside .row { --gap: 0.35rem }
aside header { display: flex; align-items: center; justify-content: space-between }

.pairs { display: grid; grid-template-columns: repeat(2, minmax(0, 1fr)); gap: 0.6rem; align-items: start }
.field { gap: 0.2rem; font-size: 0.85rem }
.field input { width: 100%; min-width: 0 }

.tartans { display: grid; grid-template-columns: repeat(5, minmax(0, 3rem)); gap: 0.5rem }
.tartans button { padding: 0; border-radius: 6px; overflow: hidden }
.tartans button[aria-pressed="true"] { box-shadow: 0 0 0 2px var(--card), 0 0 0 4px var(--foreground) }
.tartans svg { display: block; width: 100%; height: auto }

/* The figures */

.figures { display: grid; grid-template-columns: 1.15fr 1fr 1.15fr 0.9fr; gap: 0.75rem; margin: 0 }
.figures > div { padding: 0.6rem 0.9rem; border: 1px solid var(--border); border-radius: var(--radius); background: var(--card) }
.figures dt, .figures dd { margin: 0; font-size: 0.85rem; color: var(--muted-foreground) }
.figures dt + dd { font: 600 1.9rem/1.2 var(--font-heading); font-variant-numeric: lining-nums; color: var(--foreground) }
.figures .lead { border-color: transparent; background: #8a1f2b }
.figures .lead :is(dt, dd) { color: var(--chalk) }
/* This is as tall as the figures, so that nothing jumps when it takes their place. */
.no-figures { min-height: 6.05rem; margin: 0; align-items: center; align-content: center }

.figures .flagged { border-color: var(--destructive) }
.figures .flagged dd { color: var(--destructive) }

/* The cutting table */

.tools { display: flex; flex-wrap: wrap; align-items: center; gap: 0.4rem; min-height: 2.2rem; margin-block: -0.25rem }
.tools p { flex: 1 1 14rem; display: block; margin: 0; font-size: 0.9rem; line-height: 1.2 }

.mat { position: relative; container-type: size; height: clamp(16rem, 37vw, 70dvh); border-radius: var(--radius); background: var(--mat); overflow: hidden }
.mat .zoomable { width: 100%; height: 100% }
.mat .zoomable-frame { background: none }

#table { display: block; width: 100cqw; height: 100cqh; user-select: none; touch-action: none }
:is(.mat, .diagram) text { dominant-baseline: central }

.offcut { fill: #101817; opacity: 0.52 }
.beyond { fill: var(--mat); opacity: 0.6 }
.selvage, .fold, .tick, .end-line, .stitching, .pin path { vector-effect: non-scaling-stroke }
.selvage { stroke: #d9cfb8; stroke-width: 2 }
.fold { stroke: var(--chalk); stroke-dasharray: 12 4 2 4; opacity: 0.75 }
.tick { stroke: #a9b8b0 }
.note { fill: #c5d1ca }
.end-line { stroke: var(--thread); stroke-width: 2; stroke-dasharray: 7 4 }
.end-note { fill: var(--thread); font-weight: 600 }

.allowance { fill: none; stroke: #efe5cd; stroke-linejoin: round; opacity: 0.62 }
.stitching { stroke: var(--chalk); stroke-linejoin: round }
.overhanging .allowance { stroke: var(--flag); opacity: 1 }

.cut { cursor: grab; outline: none }
.cut:hover .allowance { opacity: 0.9 }
.cut[aria-pressed="true"] .allowance { stroke: var(--thread); opacity: 1 }
.dragging, .dragging .cut { cursor: grabbing }

@media (prefers-reduced-motion: no-preference) {
  #table:not(.dragging) :is(.cut path, .thread) { transition: d 0.35s ease }
  #table:not(.dragging) :is(.tag, .dot) { transition: translate 0.35s ease }
}

.tag { pointer-events: none }
.tag rect { fill: var(--chalk); opacity: 0.94 }
.tag text { fill: var(--ink); font-size: 10px; font-weight: 600; text-anchor: middle }
.pin path { stroke: #4a4a4a; stroke-width: 1.5 }
.pin circle { fill: var(--thread); stroke: var(--ink); stroke-width: 0.8 }

/* Seams */

.seam-marks, .guide, .dot { pointer-events: none }
.guide, .thread, .stitches { vector-effect: non-scaling-stroke; fill: none }
.guide { stroke: #8ee7ff; opacity: 0.7 }
.thread { stroke: var(--thread); stroke-width: 2; stroke-dasharray: 5 4 }
.flagged .thread { stroke: var(--flag) }
.dot circle { fill: #14201e; stroke: var(--chalk); stroke-width: 1.2 }
.dot text { fill: var(--chalk); font-size: 10px; font-weight: 700; text-anchor: middle; dominant-baseline: central }
.flagged .dot circle { fill: #fff; stroke: var(--flag); stroke-width: 2.5 }
.flagged .dot text { fill: #b3140a }

.seam-cards { display: grid; grid-template-columns: repeat(auto-fill, minmax(7.9rem, 1fr)); gap: 0.6rem; margin: 0; padding: 0; list-style: none }
.seam-cards li { display: grid; margin: 0 }

.seam-card {
  position: relative;
  display: grid;
  grid-template: auto 1fr auto / minmax(0, 1fr);
  align-items: start;
  gap: 0.2rem;
  padding: 0 0 0.35rem;
  border: 1px solid var(--border);
  border-radius: var(--radius);
  background: var(--card);
  overflow: hidden;
  font-size: 0.8rem;
  line-height: 1.2;
  text-align: start;
  white-space: normal;
}

.seam-card :is(.names, .verdict) { padding-inline: 0.5rem; overflow-wrap: anywhere }
.seam-card .verdict { display: flex; gap: 0.25rem; color: light-dark(#1d6b45, #7fd4a6); font-weight: 600 }
.seam-card[aria-pressed="true"] { box-shadow: 0 0 0 2px var(--foreground) }
.flagged .seam-card { border-color: var(--destructive) }
.flagged .seam-card .verdict { color: var(--destructive) }

.swatch { display: block; width: 100%; height: 3.9rem; background: var(--muted) }
.stitches { stroke: #fff; stroke-width: 1.5; stroke-dasharray: 4 3 }

.number-badge {
  position: absolute;
  inset: 0.3rem auto auto 0.3rem;
  min-width: 1.3rem;
  border: 1px solid var(--chalk);
  border-radius: 1rem;
  background: #14201e;
  color: var(--chalk);
  font-weight: 700;
  line-height: 1.2rem;
  text-align: center;
}

/* Pieces */

.piece-shape { stroke: var(--foreground); stroke-width: 1.5; stroke-linejoin: round; vector-effect: non-scaling-stroke }

.rack { display: flex; flex-wrap: wrap; gap: 0.4rem }
.rack button { flex: none; display: flex; align-items: center; gap: 0.35rem; padding: 0.3rem 0.5rem 0.3rem 0.35rem; border: 1px solid var(--border); border-radius: var(--radius); background: var(--card); font-size: 0.82rem; text-align: start }
.rack button[aria-pressed="true"] { border-color: var(--primary); box-shadow: 0 0 0 1px var(--primary) }
.rack svg { width: 1.7rem; height: 2.5rem }
.rack .piece-shape { stroke-width: 0.75 }
.rack small { display: block; font-size: 0.72rem; color: var(--muted-foreground) }

.pairs.uneven { grid-template-columns: minmax(0, 2fr) minmax(0, 1fr) }

.drafting { display: grid; grid-template-columns: minmax(0, 1fr) 19rem; gap: 0.75rem; align-items: start }
.panel { display: grid; gap: 0.9rem; padding: 0.9rem; border: 1px solid var(--border); border-radius: var(--radius); background: var(--card) }
.panel section { display: grid; gap: 0.6rem }
.panel section + * { padding-top: 0.8rem; border-top: 1px solid var(--border) }
.panel .row { --gap: 0.4rem }
.panel p { margin: 0 }

/* Drafting paper is light even in the dark. */
.paper { display: block; width: 100%; aspect-ratio: 4 / 3; height: auto; max-height: 70dvh; border: 0; border-radius: var(--radius); background: #fdfaf1; box-shadow: 0 0 0 1px var(--border); outline: none; user-select: none; touch-action: none }
.paper.sketch { cursor: crosshair }
.paper .piece-shape { stroke: var(--ink) }
.square { fill: none; stroke: #c9dbe3 }
.paper-note { fill: #55656d; pointer-events: none }
.paper-fold, .guide-lines, .pencil, .corner, .add-corner * { vector-effect: non-scaling-stroke }
.paper-fold { stroke: #9c2532; stroke-width: 1.5; stroke-dasharray: 12 4 2 4 }
.guide-lines { fill: none; stroke: #55656d; stroke-dasharray: 3 3; pointer-events: none }
.pencil { fill: #9c253222; stroke: var(--ink); stroke-width: 1.5; stroke-linejoin: round }

.corner { fill: #fff; stroke: var(--ink); stroke-width: 2; cursor: move; outline: none }
.corner.curved { fill: #8ee7ff }
.corner[aria-pressed="true"] { fill: var(--thread); stroke-width: 3 }
.sketch .corner { cursor: inherit }
.add-corner { cursor: copy; opacity: 0.8 }
.add-corner:hover { opacity: 1 }
.add-corner circle { fill: var(--ink); stroke: #fff }
.add-corner path { stroke: #fff; stroke-width: 1.5 }

/* Pairing points */

.pinboard { display: flex; flex-wrap: wrap; align-items: end; justify-content: space-evenly; gap: 0.5rem 0; padding: 0.6rem 0.6rem 0.2rem; border-radius: var(--radius); background: var(--mat); color: var(--chalk) }
.pinboard figure { display: grid; justify-items: center; max-width: 100%; margin: 0 }
.pinboard svg { max-width: 100%; height: auto; cursor: crosshair }
.pinboard .piece-shape { stroke: var(--chalk) }
.pinboard figcaption { margin: 0; font-size: 0.78rem; line-height: 1.2; text-align: center; color: inherit }
.pinboard small { display: block; width: 5.2rem; height: 1.2em; margin: auto; font-size: 0.72rem; color: var(--thread); white-space: nowrap }
.chosen .dot circle { fill: var(--thread); stroke: var(--ink) }
.chosen .dot text { fill: var(--ink) }
.started, .aimed { vector-effect: non-scaling-stroke; stroke-width: 2.5 }
.started { fill: var(--thread); stroke: var(--ink) }
.aimed { fill: none; stroke: var(--thread) }
.pairs > strong { grid-column: 1 / -1; margin-bottom: -0.5rem; font-size: 0.9rem }
#verdict { font-size: 0.85rem; line-height: 1.35 }

/* The order sheet */

.sheet { display: grid; grid-template-columns: minmax(0, 1fr); gap: 0.9rem; max-width: none; padding: 1.25rem 1.5rem; border: 1px solid var(--border); border-radius: var(--radius); background: var(--card) }
.sheet > header { display: flex; align-items: start; justify-content: space-between; gap: 1rem }
.sheet h2 { font-size: 1.6rem; font-variant-numeric: lining-nums }
.sheet h2 small { display: block; font-size: 1rem; font-style: italic; font-weight: 400 }
.sheet p { margin: 0 }

.sums { display: block; max-width: 40rem; margin: 0 }
.sums div { display: flex; justify-content: space-between; gap: 1rem; padding: 0.3rem 0; border-top: 1px solid var(--border) }
.sums :is(dt, dd) { margin: 0; color: inherit; font: inherit }
.sums dd { white-space: nowrap; font-variant-numeric: tabular-nums }
.sums .total { border-top: 2px solid var(--foreground); font-weight: 700 }

.diagram { display: block; width: 100%; height: auto; border-radius: var(--radius); background: var(--mat); pointer-events: none }

/* On a narrow screen the cloth's form goes below the table, and the tabs get a row of their own. */

@media screen and (width < 70rem) {
  .figures { grid-template-columns: repeat(2, minmax(0, 1fr)); gap: 0.5rem }
  .drafting { grid-template-columns: minmax(0, 1fr) }

  /* The tools wrap when a piece is picked up, which mustn't move the table under the pointer. */
  .mat { order: -1 }
}

@media screen and (width < 54rem) {
  .app { grid-template: "top" auto "main" auto "side" 1fr / minmax(0, 1fr) }
  .masthead { flex-wrap: wrap; gap: 0.15rem 0.6rem; padding: 0.5rem 0.75rem 0.15rem }
  .masthead h1 { flex: 1 }
  .masthead .title { order: 1; flex-basis: 100%; font-size: 1rem }
  .masthead [role="tablist"] { order: 2; flex-basis: 100%; justify-content: space-around }
  main { padding: 0.75rem }
  aside { grid-template-columns: repeat(auto-fit, minmax(15rem, 1fr)); border: 0; border-top: 1px solid var(--border) }
  .figures > div { padding: 0.45rem 0.65rem }
  .figures dt, .figures dd { font-size: 0.78rem; line-height: 1.25 }
  .figures dt + dd { font-size: 1.5rem }
  .mat { height: clamp(16rem, 52vw, 80dvh) }
  .sheet { padding: 0.9rem }
}

@media (pointer: coarse) {
  .corner, .add-corner > * { transform-box: fill-box; transform-origin: center; scale: 2 }
}

@media print {
  body { background: none }
  .app { display: block }
  .masthead, aside, .tools, .sheet > header button, main:has(.sheet) .figures { display: none }
  main, .sheet { padding: 0; border: 0 }
  .mat, .diagram, .seam-card { print-color-adjust: exact; break-inside: avoid }

  /* The offcuts are pale on paper, to spare the ink. */
  .diagram { --mat: #fff; --thread: #8a1f2b }
  .diagram .offcut { fill: #fff; opacity: 0.82 }
  .diagram :is(.selvage, .fold, .tick, .stitching, .allowance) { stroke: var(--ink) }
  .diagram .allowance { opacity: 0.3 }
  .diagram .note { fill: var(--ink) }
  .diagram .pin { display: none }
}
