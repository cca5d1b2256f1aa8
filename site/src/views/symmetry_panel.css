section { --gap: 0.5rem }
.fields { display: grid; grid-template-columns: 1fr 1fr; gap: 0.5rem }
label { gap: 2px; min-width: 0; color: var(--muted-foreground); font-weight: 400 }
select { width: 100%; color: var(--foreground) }
.both-columns { grid-column: 1 / -1 }

.tints { display: flex; align-items: center; justify-content: space-between; color: var(--muted-foreground) }
.tints button { width: 1.35rem; height: 1.35rem; min-width: 0; min-height: 0; padding: 0; border-radius: 50% }
.tints [aria-pressed=true] { box-shadow: 0 0 0 2px var(--card), 0 0 0 3.5px var(--brass) }
