@import "stet/look";

@palette { color: #d9b36c; gray: warm }

:root {
  --brass: #e3c283;
  --radius: 6px;
  --font-heading: "Iowan Old Style", "Palatino Linotype", Palatino, Georgia, "Liberation Serif", serif;
}

.cabinet { display: grid; grid-template: auto auto minmax(0, 1fr) / minmax(0, 1fr); height: 100dvh }

.masthead { display: flex; align-items: center; gap: 1rem; padding: 0.5rem 1.25rem }
.masthead h1 { margin: 0; color: var(--brass); font-size: 1.5rem; font-weight: 400 }
.masthead p { margin: 0; color: var(--muted-foreground); font: italic 1rem var(--font-heading) }

.bench { display: grid }
