/* The cutting table */

.tools {
  display: flex;
  flex-wrap: wrap;
  align-items: center;
  gap: 0.4rem;
  min-height: 2.2rem;
  margin-block: -0.25rem;
}

.tools p { flex: 1 1 14rem; display: block; margin: 0; font-size: 0.9rem; line-height: 1.2 }

.mat { border-radius: var(--radius); background: var(--mat); overflow: hidden }

.mat .zoomable {
  position: relative;
  container-type: size;
  width: 100%;
  height: clamp(16rem, 37vw, 70dvh);
}

.mat .zoomable-frame { background: none }

#table { display: block; width: 100cqw; height: 100cqh; user-select: none; touch-action: none }
:is(.mat, .diagram) text { dominant-baseline: central }

.offcut { fill: #101817; opacity: 0.52 }
.beyond { fill: var(--mat); opacity: 0.6 }
.selvage, .fold, .tick, .end-line, .stitching, .pin path { vector-effect: non-scaling-stroke }
.selvage { stroke: #d9cfb8; stroke-width: 2 }
.fold { stroke: var(--chalk); stroke-dasharray: 12 4 2 4; opacity: 0.75 }
.tick { stroke: #a9b8b0 }
.note { color: #c5d1ca; fill: currentColor }
.end-line { stroke: var(--thread); stroke-width: 2; stroke-dasharray: 7 4 }

.notes { display: flex; flex-wrap: wrap; gap: 0.1rem 1.5rem; padding: 0 0.75rem 0.4rem }
.notes p { margin: 0; font-size: 0.82rem; line-height: 1.25 }
.end-note { color: var(--thread); font-weight: 600 }

.allowance { fill: none; stroke: #efe5cd; stroke-linejoin: round; opacity: 0.62 }
.stitching { stroke: var(--chalk); stroke-linejoin: round }
.overhanging .allowance { stroke: var(--flag); opacity: 1 }

.cut { cursor: grab; outline: none }
.cut:hover .allowance { opacity: 0.9 }
.cut[aria-pressed="true"] .allowance { stroke: var(--thread); opacity: 1 }
.dragging, .dragging .cut { cursor: grabbing }

@media (prefers-reduced-motion: no-preference) {
  #table:not(.dragging) :is(.cut path, .thread) { transition: d 0.35s ease }
  #table:not(.dragging) :is(.tag, .dot) { transition: translate 0.35s ease }
}

.tag { pointer-events: none }
.tag rect { fill: var(--chalk); opacity: 0.94 }
.tag text { fill: var(--ink); font-size: 10px; font-weight: 600; text-anchor: middle }
.pin path { stroke: #4a4a4a; stroke-width: 1.5 }
.pin circle { fill: var(--thread); stroke: var(--ink); stroke-width: 0.8 }
