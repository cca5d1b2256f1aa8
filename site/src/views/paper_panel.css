.paper { gap: 0.6rem }
header, .settings { display: flex; align-items: center; justify-content: space-between; gap: 0.75rem }
.settings { color: var(--muted-foreground); font-size: 0.85rem }
.settings [type=range] { flex: 1; min-width: 0 }
.settings label { color: inherit; font: inherit; white-space: nowrap }
.size { min-width: 9rem; text-align: end; font-variant-numeric: tabular-nums }
.preview { flex: none; box-shadow: 0 6px 22px #0009 }
/* The zoom buttons go below the sheet, where they hide neither the ruler nor the net. */
.preview :global(.zoomable-buttons) { position: static; justify-content: end; padding: 0.3rem; border-top: 1px solid var(--border) }
.pager { display: flex; align-items: center; justify-content: center; gap: 0.75rem }
.fiddly { color: var(--brass) }
