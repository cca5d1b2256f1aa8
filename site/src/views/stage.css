.stage {
  display: flex;
  flex-direction: column;
  gap: 0.5rem;
  min-width: 0;
  min-height: 0;
  padding: 1rem 1.25rem;
  text-align: center;
  background: radial-gradient(closest-side, var(--glow), transparent) var(--background);
}
h2 { margin: 0; font: 400 2rem/1.15 var(--font-heading) }
/* The title is padded by the pencil's width, so that it stays centered. */
.title { display: flex; align-items: center; justify-content: center; gap: 0.25rem }
.title h2 { min-width: 0; padding-left: 2rem; overflow-wrap: anywhere; white-space: pre-wrap }
.title .long { font-size: 1.4rem }
.title button { flex: none; color: var(--brass) }
.note { min-height: 2lh; margin: 0; color: var(--muted-foreground); font: italic 1rem/1.25 var(--font-heading) }
.toolbar { display: flex; align-items: center; justify-content: center; gap: 0.35rem }
.euler { margin: 0; color: var(--muted-foreground); font: 1rem var(--font-heading) }
.euler b { color: var(--brass); font-size: 1.35rem; font-weight: 400 }

.unclosed { display: grid; justify-items: center; gap: 0.9rem; max-width: 24rem; margin: auto }
.unclosed p { margin: 0; color: var(--muted-foreground) }
.fold { min-width: 5.8rem }
.unfolder { flex: 0 1 9rem; min-width: 3rem }

/* Between three drawers, the usual titles still fit on one line. */
@media (width >= 70rem) {
  h2 { font-size: clamp(1.5rem, 2vw, 2rem) }
}

@media (width < 44rem) {
  .stage { gap: 0.1rem; padding: 0.5rem; border-bottom: 1px solid var(--border) }
  h2 { font-size: 1.35rem }
  .title .long { font-size: 1.05rem }
  .note, .euler { font-size: 0.85rem }
  .euler b { font-size: 1rem }
}
