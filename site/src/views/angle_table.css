.angles { gap: 0.3rem; min-height: 0; padding: 1rem 0 0; overflow: visible }
.angles h2 { padding-inline: 1.25rem }

.angle-table { position: relative; min-height: 0; overflow: auto; scroll-padding-top: 3rem; font-size: 0.85rem; scrollbar-width: thin }

/* The column is narrow, so a row has its families on one line, and its figures below them. */
table, thead, tbody { display: block; margin: 0; font: inherit }
tr {
  display: grid;
  grid-template-columns: minmax(0, 1fr) 3.6rem 3.7rem 2.6rem;
  align-items: baseline;
  padding: 0.35rem 1.25rem;
  border-bottom: 1px solid var(--border);
}
th, td { height: auto; padding: 0; border: 0; white-space: normal }
:is(th, td):first-child { grid-column: 1 / -1 }
th { color: var(--muted-foreground); font-size: 0.75rem; font-weight: 400; line-height: 1.15 }
thead tr { align-items: end }
th:first-child { position: absolute; top: 0.35rem }
td:nth-child(2) :global(.indices) { color: var(--muted-foreground); letter-spacing: 0 }
tbody tr { outline-offset: -2px; cursor: default }
tr.picked { background: var(--accent); box-shadow: 3px 0 var(--picked) inset }
.form { display: inline-block; font: 0.9rem/1.3 var(--font-heading) }
.figure { text-align: end; font-variant-numeric: tabular-nums }

.no-angles { display: grid; justify-items: center; gap: 0.875rem; margin: 0; padding: 4rem 1rem; font-size: 1rem; text-align: center; text-wrap: balance }
.no-angles :global(svg) { width: 2.75rem; height: 2.75rem; padding: 0.75rem; border-radius: 50%; background: var(--accent); color: var(--muted-foreground) }

/* The header stays in sight, which on a phone is just below the crystal. A focused row clears both. */
thead { position: sticky; top: var(--stage-height, 0px); background: var(--card) }
.angle-table, tr { scroll-margin-top: calc(var(--stage-height, 0px) + 3rem) }

@media (width < 70rem) {
  .angle-table { overflow: visible }
}

/* The paper comes after the last row, so a focused row is kept as low as the foot of the stage. */
@media (44rem <= width < 70rem) {
  tr { scroll-margin-top: calc(var(--tallest-stage) - 4rem) }
}
