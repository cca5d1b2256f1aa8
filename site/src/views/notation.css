.indices { color: var(--brass); font-family: var(--font-heading); letter-spacing: 0.04em; white-space: pre }
.face-label { font-family: var(--font-heading) }
.barred { text-decoration: overline }
