/* Sizes */

.size-choice {
  display: flex;
  align-items: center;
  gap: 0.6rem;
  margin-block: -0.5rem;
  padding-block: 0.25rem;
}

/* It stays in sight above the cards. On the sheet, each size has its own heading. */
@media screen {
  main:not(:has(.sheet)) .size-choice { position: sticky; top: 0; z-index: 2; background: var(--bench) }
}

.size-choice label { display: flex; align-items: center; gap: 0.5rem; min-width: 0; white-space: nowrap }
.size-choice .hint { flex: 1 0 5.5rem; line-height: 1.15 }

.size-choice select {
  flex: 0 1 16rem;
  min-width: 0;
  min-height: 0;
  height: 1.8rem;
  padding-block: 0;
  font-weight: 600;
  text-overflow: ellipsis;
}

.sizes { display: grid; grid-template-columns: minmax(0, 1fr); gap: 0.15rem }

.sizes button {
  display: flex;
  align-items: baseline;
  justify-content: space-between;
  gap: 0.5rem;
  padding: 0.3rem 0.5rem;
  border: 1px solid var(--border);
  border-radius: var(--radius);
  font-size: 0.9rem;
  white-space: nowrap;
}

.sizes button[aria-pressed="true"] {
  border-color: var(--primary);
  box-shadow: 0 0 0 1px var(--primary);
  font-weight: 600;
}

.size-buttons { align-self: end }
.sizes span { overflow: hidden; text-overflow: ellipsis }
.sizes small { font-weight: 400; color: var(--muted-foreground) }

/* However long the names are, the figures and their message leave room for the table. */
.size-name {
  display: inline-block;
  max-width: 7em;
  overflow: hidden;
  text-overflow: ellipsis;
  white-space: nowrap;
  vertical-align: bottom;
}

.no-figures, #seam-count, .size-sums tbody tr > :first-child { overflow-wrap: anywhere }

@media screen {
  #seam-count dd + dd { max-height: 2.5lh; overflow-y: auto }
  .no-figures { max-height: 7.5rem; overflow-y: auto; align-items: safe center; align-content: safe center }
}
