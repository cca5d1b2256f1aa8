.own-axes { display: grid; grid-template-columns: repeat(3, minmax(0, 1fr)); gap: 0.4rem; max-width: none }
label { display: flex; gap: 0.3rem; min-width: 0; padding-inline: 0.45rem; color: var(--muted-foreground); font-weight: 400 }
i { color: var(--brass); font: italic 1.05rem var(--font-heading) }
input { width: 100%; min-width: 0; padding-inline: 0; color: var(--foreground) }
.last-line { grid-column: 1 / -1; display: grid; grid-template-columns: minmax(0, 1fr) auto; align-items: center; gap: 0.75rem }
.danger { margin: 0; font-size: 0.82rem; line-height: 1.4 }
