.own-axes { display: grid; grid-template-columns: repeat(auto-fit, minmax(30%, 1fr)); gap: 0.4rem; max-width: none }
label { display: flex; gap: 0.3rem; min-width: 0; padding-inline: 0.45rem; color: var(--muted-foreground); font-weight: 400 }
i { color: var(--brass); font: italic 1.05rem var(--font-heading) }
input { width: 100%; min-width: 0; padding-inline: 0; color: var(--foreground) }
footer { grid-column: 1 / -1; display: flex; flex-wrap: nowrap; align-items: center; gap: 0; margin: 0; padding: 0; border: 0 }
footer p { margin: 0; font-size: 0.82rem; line-height: 1.4 }
button { flex: none; margin-left: auto }
footer p:not(:empty) { padding-right: 0.75rem }
