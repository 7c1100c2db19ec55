/* On a narrow screen the cloth's form goes below the table, and the tabs get a row of their own. */

@media screen and (width < 70rem) {
  .figures { grid-template-columns: repeat(2, minmax(0, 1fr)); gap: 0.5rem }
  .drafting { grid-template-columns: minmax(0, 1fr) }

  /* The tools wrap when a piece is picked up, which mustn't move the table under the pointer. */
  .mat { order: -1 }
}

@media screen and (width < 54rem) {
  .app { grid-template: "top" auto "main" auto "side" 1fr / minmax(0, 1fr) }
  .masthead { flex-wrap: wrap; gap: 0.15rem 0.6rem; padding: 0.5rem 0.75rem 0.15rem }
  .masthead h1 { flex: 1 }
  .masthead .title { order: 1; flex-basis: 100%; font-size: 1rem }
  .masthead [role="tablist"] { order: 2; flex-basis: 100%; justify-content: space-around }
  main { padding: 0.75rem }

  aside {
    grid-template-columns: repeat(auto-fit, minmax(15rem, 1fr));
    border: 0;
    border-top: 1px solid var(--border);
  }

  .figures > div { padding: 0.45rem 0.65rem }
  .figures dt, .figures dd { font-size: 0.78rem; line-height: 1.25 }
  .figures dt + dd { font-size: 1.5rem }
  .figures .enough dt + dd { font-size: 1.15rem; line-height: 1.8rem }
  main > .reminders { max-height: calc(4.6lh + 0.35rem); padding-inline: 0.65rem; font-size: 0.8rem }
  #seam-count dd + dd { max-height: 3.5lh }
  .no-figures { max-height: 11rem }
  .mat .zoomable { height: clamp(16rem, 52vw, 80dvh) }
  .sheet { padding: 0.9rem }
}

@media (pointer: coarse) {
  .corner, .add-corner > * { transform-box: fill-box; transform-origin: center; scale: 2 }
}

@media print {
  body { background: none }
  .app { display: block }
  .masthead, aside, .tools, .sheet > header button { display: none }
  main:has(.sheet) > :is(.figures, .reminders, .size-choice) { display: none }
  main, .sheet { padding: 0; border: 0 }
  .mat, .diagram, .seam-card { print-color-adjust: exact; break-inside: avoid }

  /* The offcuts are pale on paper, to spare the ink. */
  .diagram { --mat: #fff; --thread: #8a1f2b }
  .diagram .offcut { fill: #fff; opacity: 0.82 }
  .diagram :is(.selvage, .fold, .tick, .stitching, .allowance) { stroke: var(--ink) }
  .diagram .allowance { opacity: 0.3 }
  .diagram .note { color: var(--ink) }
  .diagram .pin { display: none }
}
