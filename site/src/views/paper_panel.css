/* A scroll bar that came and went would have the whole net laid out twice. */
.paper { gap: 0.6rem; scrollbar-gutter: stable }
header, .settings { display: flex; align-items: center; justify-content: space-between; gap: 0.75rem }
.settings { color: var(--muted-foreground); font-size: 0.85rem }
.sizer { flex: 1; min-width: 0 }
.settings label { flex: none; color: inherit; font: inherit; white-space: nowrap }
.switches { flex-wrap: wrap; justify-content: start; gap: 0.4rem 1rem }
.size { min-width: 9rem; text-align: end; font-variant-numeric: tabular-nums }
/* The zoom buttons have a strip below the sheet, where they hide neither the ruler nor the net. */
.preview { flex: none; padding-bottom: 3.75rem; background: #e9e5de; box-shadow: 0 6px 22px #0009 }
@media (pointer: fine) { .preview { padding-bottom: 3rem } }
.pager { display: flex; align-items: center; justify-content: center; gap: 0.75rem }
.fiddly { color: var(--brass) }
