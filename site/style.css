@import "stet/look";

@palette { color: #9c2532; gray: warm }

:root {
  --font-heading: "Iowan Old Style", "Palatino Linotype", Palatino, Georgia, serif;
  --font-size: 15px;
  --radius: 8px;

  --bench: light-dark(#f6f1e7, #1b1917);
  --mat: #1f2e2b;
  --chalk: #fbf6e9;
  --ink: #2a2320;
  --thread: #ffd45e;
  --flag: #ff5a4d;
}

body { background: var(--bench) }

.fills { position: absolute; width: 0; height: 0 }

/* The frame of the page */

.masthead {
  display: flex;
  align-items: center;
  gap: 0.5rem 1rem;
  padding: 0.6rem 1.25rem;
  border-bottom: 1px solid var(--border);
  background: var(--card);
}

.masthead h1 { margin: 0; font-size: 1.45rem; white-space: nowrap }

main { display: grid; gap: 0.75rem; align-content: start; padding: 1rem 1.25rem 2rem; min-width: 0 }

/* The figures */

.figures { display: grid; grid-template-columns: 1.15fr 1fr 1.15fr 0.9fr; gap: 0.75rem; margin: 0 }
.figures > div { padding: 0.6rem 0.9rem; border: 1px solid var(--border); border-radius: var(--radius); background: var(--card) }
.figures dt, .figures dd { margin: 0; font-size: 0.85rem; color: var(--muted-foreground) }
.figures dt + dd { font: 600 1.9rem/1.2 var(--font-heading); font-variant-numeric: lining-nums; color: var(--foreground) }
.figures .lead { border-color: transparent; background: #8a1f2b }
.figures .lead :is(dt, dd) { color: var(--chalk) }

/* The cutting table */

.mat { border-radius: var(--radius); background: var(--mat); overflow: hidden }
.mat svg { display: block; width: 100%; user-select: none }
.mat text { dominant-baseline: central }

.offcut { fill: #101817; opacity: 0.52 }
.beyond { fill: var(--mat); opacity: 0.6 }
.selvage, .fold, .tick, .end-line, .stitching, .pin path { vector-effect: non-scaling-stroke }
.selvage { stroke: #d9cfb8; stroke-width: 2 }
.fold { stroke: var(--chalk); stroke-dasharray: 12 4 2 4; opacity: 0.75 }
.tick { stroke: #a9b8b0 }
.note { fill: #c5d1ca }
.end-line { stroke: var(--thread); stroke-width: 2; stroke-dasharray: 7 4 }
.end-note { fill: var(--thread); font-weight: 600 }

.allowance { fill: none; stroke: #efe5cd; stroke-linejoin: round; opacity: 0.62 }
.stitching { stroke: var(--chalk); stroke-linejoin: round }
.overhanging .allowance { stroke: var(--flag); opacity: 1 }

.tag { pointer-events: none }
.tag rect { fill: var(--chalk); opacity: 0.94 }
.tag text { fill: var(--ink); font-size: 10px; font-weight: 600; text-anchor: middle }
.pin path { stroke: #4a4a4a; stroke-width: 1.5 }
.pin circle { fill: var(--thread); stroke: var(--ink); stroke-width: 0.8 }
