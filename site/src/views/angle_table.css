.angles { gap: 0.3rem; min-height: 0; padding: 1rem 0 0; overflow: visible }
.angles h2 { padding-inline: 1.25rem }

.angle-table { --row-background: transparent; min-height: 0; margin: 0; padding: 0; font-size: 0.85rem; scrollbar-width: thin }

/* The column is narrow, so a row has its families on one line, and its figures below them. */
.angle-table :global(:is(table, thead, tbody)) { display: block; width: auto; min-width: 0; margin: 0 }
.angle-table :global(tr) {
  display: grid;
  grid-template-columns: minmax(0, 1fr) 3.6rem 3.7rem 2.6rem;
  align-items: baseline;
  height: auto;
  padding: 0.35rem 1.25rem;
  border-bottom: 1px solid var(--border);
}
.angle-table :global(:is(th, td)) { position: static; width: auto; height: auto; padding: 0; border: 0; overflow: visible; background: none; box-shadow: none; white-space: normal }
.angle-table :global(:is(th, td):first-child) { grid-column: 1 / -1 }
.angle-table :global(th) { font-size: 0.75rem; line-height: 1.15 }
.angle-table :global(thead tr) { align-items: end }
.angle-table :global(th:first-child) { position: absolute; top: 0.35rem }
.angle-table :global(td:nth-child(2) .indices) { color: var(--muted-foreground); letter-spacing: 0 }
.angle-table :global(tbody tr) { outline-offset: -2px; cursor: default }
.angle-table :global(tr.picked) { background: var(--accent); box-shadow: 3px 0 var(--picked) inset }
.form { display: inline-block; font: 0.9rem/1.3 var(--font-heading) }

/* The header stays in sight, which on a phone is just below the crystal. A focused row clears both. */
.angle-table :global(thead) { position: sticky; top: var(--stage-height, 0px); background: var(--card) }
.angle-table, .angle-table :global(tr) { scroll-margin-top: calc(var(--stage-height, 0px) + 3rem) }

@media (width < 70rem) {
  .angle-table { overflow: visible }
}
