.sheet-of-paper { display: block; width: 100%; background: white; fill: #222 }
.glue-tab { fill: #ececec }
.panels { fill: #0007 }
path { fill: none; stroke: #222; stroke-width: 0.3; stroke-linecap: round }
.folds { stroke-width: 0.2 }
.tab-numbers, .edge-numbers { text-anchor: middle }
.tab-numbers { font-weight: 600 }
.legend { font: var(--small-type) var(--font-heading) }
.title { white-space: pre }

/* A name that reads from right to left mustn't take the model's size with it. */
.title tspan { unicode-bidi: plaintext }

@media screen {
  .printout { display: none }
  .sheet-of-paper { padding: 3% }
}

@media print {
  .sheet-of-paper { width: var(--sheet-width); height: var(--sheet-height); margin: auto; break-inside: avoid }
}
