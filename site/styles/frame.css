/* The frame of the page */

.app {
  display: grid;
  grid-template: "top top" auto "side main" 1fr / 17.5rem minmax(0, 1fr);
  min-height: 100dvh;
}

.app h2 { margin: 0; font-size: 1.15rem }
.hint { margin: 0; font-size: 0.82rem; line-height: 1.35; color: var(--muted-foreground) }

.masthead {
  grid-area: top;
  display: flex;
  align-items: center;
  gap: 0.5rem 0.75rem;
  padding: 0.5rem 1.25rem;
  border-bottom: 1px solid var(--border);
  background: var(--card);
}

.masthead h1 { margin: 0; font-size: 1.45rem; white-space: nowrap }
.masthead .mark { flex: none; width: 2rem; height: 2rem; border-radius: 6px }
.masthead [role="tablist"] { flex: none; margin: 0; border: 0; box-shadow: none }
.masthead .row { --gap: 0.15rem; flex-wrap: nowrap }

.masthead .title {
  flex: 1;
  min-width: 0;
  font: italic 1.1rem var(--font-heading);
  text-overflow: ellipsis;
}

.masthead .title:not(:hover, :focus) {
  border-color: transparent;
  background: none;
  box-shadow: none;
}

main {
  grid-area: main;
  display: grid;
  grid-template-columns: minmax(0, 1fr);
  gap: 0.75rem;
  align-content: start;
  padding: 1rem 1.25rem 2rem;
  min-width: 0;
}

.screen {
  display: grid;
  grid-template-columns: minmax(0, 1fr);
  gap: 0.75rem;
  margin: 0;
  padding: 0;
}

/* The cloth and the order */

aside {
  grid-area: side;
  display: grid;
  gap: 1.25rem;
  align-content: start;
  padding: 1rem 1.25rem;
  border-right: 1px solid var(--border);
  background: var(--card);
}

aside section { display: grid; gap: 0.65rem; align-content: start }
aside .row { --gap: 0.35rem }
aside header { display: flex; align-items: center; justify-content: space-between }

.pairs {
  display: grid;
  grid-template-columns: repeat(2, minmax(0, 1fr));
  gap: 0.6rem;
  align-items: start;
}

.field { gap: 0.2rem; font-size: 0.85rem }
.field input { width: 100%; min-width: 0 }

.tartans { display: grid; grid-template-columns: repeat(5, minmax(0, 3rem)); gap: 0.5rem }
.tartans button { padding: 0; border-radius: 6px; overflow: hidden }

.tartans button[aria-pressed="true"] {
  box-shadow: 0 0 0 2px var(--card), 0 0 0 4px var(--foreground);
}

.tartans svg { display: block; width: 100%; height: auto }

/* The figures */

.figures { display: grid; grid-template-columns: 1.15fr 1fr 1.15fr 0.9fr; gap: 0.75rem; margin: 0 }

.figures > div {
  padding: 0.6rem 0.9rem;
  border: 1px solid var(--border);
  border-radius: var(--radius);
  background: var(--card);
}

.figures dt, .figures dd { margin: 0; font-size: 0.85rem; color: var(--muted-foreground) }

.figures dt + dd {
  font: 600 1.9rem/1.2 var(--font-heading);
  font-variant-numeric: lining-nums;
  color: var(--foreground);
}

.figures .lead { border-color: transparent; background: #8a1f2b }
.figures .lead :is(dt, dd) { color: var(--chalk) }
.figures .stocked dd + dd { line-height: 1.15 }
/* This is as tall as the figures, so that nothing jumps when it takes their place. */
.no-figures { min-height: 6.05rem; margin: 0; align-items: center; align-content: center }

.figures .flagged { border-color: var(--destructive) }
.figures .flagged dd { color: var(--destructive) }

/* Reminders aren't flags, so they're not red. */

.reminders {
  padding: 0.35rem 0.9rem;
  border: 1px solid light-dark(#d9b95c, #6b5620);
  border-radius: var(--radius);
  background: light-dark(#fdf3d3, #2b2310);
  font-size: 0.9rem;
  line-height: 1.4;
}

.reminders ul { display: flex; flex-wrap: wrap; gap: 0 1.25rem; margin: 0; padding: 0; list-style: none }
.reminders li { display: flex; gap: 0.35rem; margin: 0; overflow-wrap: anywhere }
.reminders svg { flex: none; height: 1lh }

/* Above the table they scroll, and the half line shows that there's more. */
@media screen {
  main > .reminders { max-height: calc(3.6lh + 0.35rem); overflow-y: auto }
}
