/* Pairing points */

.pinboard {
  display: flex;
  flex-wrap: wrap;
  align-items: end;
  justify-content: space-evenly;
  gap: 0.5rem 0;
  padding: 0.6rem 0.6rem 0.2rem;
  border-radius: var(--radius);
  background: var(--mat);
  color: var(--chalk);
}

.pinboard figure { display: grid; justify-items: center; max-width: 100%; margin: 0 }
.pinboard svg { max-width: 100%; height: auto; cursor: crosshair }
.pinboard .piece-shape { stroke: var(--chalk) }

.pinboard figcaption {
  margin: 0;
  font-size: 0.78rem;
  line-height: 1.2;
  text-align: center;
  color: inherit;
}

.pinboard small {
  display: block;
  width: 5.2rem;
  height: 1.2em;
  margin: auto;
  font-size: 0.72rem;
  color: var(--thread);
  white-space: nowrap;
}

.chosen .dot circle { fill: var(--thread); stroke: var(--ink) }
.chosen .dot text { fill: var(--ink) }
.started, .aimed { vector-effect: non-scaling-stroke; stroke-width: 2.5 }
.started { fill: var(--thread); stroke: var(--ink) }
.aimed { fill: none; stroke: var(--thread) }
.pairs > strong { grid-column: 1 / -1; margin-bottom: -0.5rem; font-size: 0.9rem }
#verdict { font-size: 0.85rem; line-height: 1.35 }
