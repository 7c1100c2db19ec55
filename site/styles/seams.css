/* Seams */

.seam-marks, .guide, .dot { pointer-events: none }
.guide, .thread, .stitches { vector-effect: non-scaling-stroke; fill: none }
.guide { stroke: #8ee7ff; opacity: 0.7 }
.thread { stroke: var(--thread); stroke-width: 2; stroke-dasharray: 5 4 }
.flagged .thread { stroke: var(--flag) }
.dot circle { fill: #14201e; stroke: var(--chalk); stroke-width: 1.2 }

.dot text {
  fill: var(--chalk);
  font-size: 10px;
  font-weight: 700;
  text-anchor: middle;
  dominant-baseline: central;
}

.flagged .dot circle { fill: #fff; stroke: var(--flag); stroke-width: 2.5 }
.flagged .dot text { fill: #b3140a }

.seam-cards {
  display: grid;
  grid-template-columns: repeat(auto-fill, minmax(7.9rem, 1fr));
  gap: 0.6rem;
  margin: 0;
  padding: 0;
  list-style: none;
}

.seam-cards li { display: grid; margin: 0 }

.seam-card {
  position: relative;
  display: grid;
  grid-template: auto 1fr auto / minmax(0, 1fr);
  align-items: start;
  gap: 0.2rem;
  padding: 0 0 0.35rem;
  border: 1px solid var(--border);
  border-radius: var(--radius);
  background: var(--card);
  overflow: hidden;
  font-size: 0.8rem;
  line-height: 1.2;
  text-align: start;
  white-space: normal;
}

.seam-card :is(.names, .verdict) { padding-inline: 0.5rem; overflow-wrap: anywhere }

.seam-card .verdict {
  display: flex;
  gap: 0.25rem;
  color: light-dark(#1d6b45, #7fd4a6);
  font-weight: 600;
}

.seam-card[aria-pressed="true"] { box-shadow: 0 0 0 2px var(--foreground) }
.flagged .seam-card { border-color: var(--destructive) }
.flagged .seam-card .verdict { color: var(--destructive) }

.swatch { display: block; width: 100%; height: 3.9rem; background: var(--muted) }
.stitches { stroke: #fff; stroke-width: 1.5; stroke-dasharray: 4 3 }

.number-badge {
  position: absolute;
  inset: 0.3rem auto auto 0.3rem;
  min-width: 1.3rem;
  border: 1px solid var(--chalk);
  border-radius: 1rem;
  background: #14201e;
  color: var(--chalk);
  font-weight: 700;
  line-height: 1.2rem;
  text-align: center;
}
