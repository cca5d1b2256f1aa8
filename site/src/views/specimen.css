.specimen {
  flex: 1 1 0;
  width: 100%;
  min-height: 0;
  border-radius: var(--radius);
  cursor: grab;
  touch-action: none;
  user-select: none;
}
.specimen:active { cursor: grabbing }
.specimen:focus:not(:focus-visible) { outline: none }
.labels { fill: white; paint-order: stroke; stroke: #0006; stroke-width: 0.8 }
