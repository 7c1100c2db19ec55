/* The order sheet */

.sheet {
  display: grid;
  grid-template-columns: minmax(0, 1fr);
  gap: 0.9rem;
  max-width: none;
  padding: 1.25rem 1.5rem;
  border: 1px solid var(--border);
  border-radius: var(--radius);
  background: var(--card);
}

.sheet > header { display: flex; align-items: start; justify-content: space-between; gap: 1rem }
.sheet h2 { font-size: 1.6rem; font-variant-numeric: lining-nums }
.sheet h2 small { display: block; font-size: 1rem; font-style: italic; font-weight: 400 }
.sheet p { margin: 0 }

.sheet .alert { overflow-wrap: anywhere }

.size-sheet { display: grid; grid-template-columns: minmax(0, 1fr); gap: 0.9rem }
.size-sheet.named { break-before: page }
.size-sheet h3 { margin: 0.75rem 0 0; font-size: 1.3rem; overflow-wrap: anywhere }
.size-sheet h3 small { display: block; font: 0.9rem var(--font-sans); color: var(--muted-foreground) }

.sums { display: block; max-width: 40rem; margin: 0 }

.size-sums + .sums { max-width: none }

.sums div {
  display: flex;
  justify-content: space-between;
  gap: 1rem;
  padding: 0.3rem 0;
  border-top: 1px solid var(--border);
}

.sums :is(dt, dd) { margin: 0; color: inherit; font: inherit }
.sums dt { overflow-wrap: anywhere }
.sums dd { white-space: nowrap; font-variant-numeric: tabular-nums }
.sums .total { border-top: 2px solid var(--foreground); font-weight: 700 }

.diagram { border-radius: var(--radius); background: var(--mat) }
.diagram > svg { display: block; width: 100%; height: auto; pointer-events: none }
