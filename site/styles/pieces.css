/* Pieces */

.piece-shape {
  stroke: var(--foreground);
  stroke-width: 1.5;
  stroke-linejoin: round;
  vector-effect: non-scaling-stroke;
}

.rack { display: flex; flex-wrap: wrap; gap: 0.4rem }

.rack button {
  flex: none;
  display: flex;
  align-items: center;
  gap: 0.35rem;
  padding: 0.3rem 0.5rem 0.3rem 0.35rem;
  border: 1px solid var(--border);
  border-radius: var(--radius);
  background: var(--card);
  font-size: 0.82rem;
  text-align: start;
}

.rack button[aria-pressed="true"] {
  border-color: var(--primary);
  box-shadow: 0 0 0 1px var(--primary);
}

.rack svg { width: 1.7rem; height: 2.5rem }
.rack .piece-shape { stroke-width: 0.75 }
.rack small { display: block; font-size: 0.72rem; color: var(--muted-foreground) }

.pairs.uneven { grid-template-columns: minmax(0, 2fr) minmax(0, 1fr) }

.drafting {
  display: grid;
  grid-template-columns: minmax(0, 1fr) 19rem;
  gap: 0.75rem;
  align-items: start;
}

.panel {
  display: grid;
  gap: 0.9rem;
  padding: 0.9rem;
  border: 1px solid var(--border);
  border-radius: var(--radius);
  background: var(--card);
}

.panel section { display: grid; gap: 0.6rem }
.panel section + * { padding-top: 0.8rem; border-top: 1px solid var(--border) }
.panel .row { --gap: 0.4rem }
.panel p { margin: 0 }

/* Drafting paper is light even in the dark. */
.paper {
  display: block;
  width: 100%;
  aspect-ratio: 4 / 3;
  height: auto;
  max-height: 70dvh;
  border: 0;
  border-radius: var(--radius);
  background: #fdfaf1;
  box-shadow: 0 0 0 1px var(--border);
  outline: none;
  user-select: none;
  touch-action: none;
}

.paper.sketch { cursor: crosshair }
.paper .piece-shape { stroke: var(--ink) }
.square { fill: none; stroke: #c9dbe3 }
.paper-note { fill: #55656d; pointer-events: none }
.paper-fold, .guide-lines, .pencil, .corner, .add-corner * { vector-effect: non-scaling-stroke }
.paper-fold { stroke: #9c2532; stroke-width: 1.5; stroke-dasharray: 12 4 2 4 }
.guide-lines { fill: none; stroke: #55656d; stroke-dasharray: 3 3; pointer-events: none }
.pencil { fill: #9c253222; stroke: var(--ink); stroke-width: 1.5; stroke-linejoin: round }

.corner { fill: #fff; stroke: var(--ink); stroke-width: 2; cursor: move; outline: none }
.corner.curved { fill: #8ee7ff }
.corner[aria-pressed="true"] { fill: var(--thread); stroke-width: 3 }
.sketch .corner { cursor: inherit }
.add-corner { cursor: copy; opacity: 0.8 }
.add-corner:hover { opacity: 1 }
.add-corner circle { fill: var(--ink); stroke: #fff }
.add-corner path { stroke: #fff; stroke-width: 1.5 }
