section { --gap: 0.5rem }
ul { margin: 0; padding: 0; list-style: none; outline: none }

.family { display: flex; flex-wrap: wrap; align-items: center; margin: 0; padding: 0.35rem 0 0.5rem; border-top: 1px solid var(--border) }
h3 { flex: 1; margin: 0; font: 1.05rem/1.2 var(--font-heading); cursor: default }
.gone .form-name { color: var(--muted-foreground) }
.family p { display: flex; justify-content: space-between; width: 100%; margin: 0; color: var(--muted-foreground); font-size: 0.8rem }
.play { color: var(--brass) }
.distance { font-variant-numeric: tabular-nums }

/* The track is solid as far as the family has faces. It's inset by half a thumb at each end. */
.growth {
  --thumb: 16px;
  appearance: none;
  width: 100%;
  height: 1.5rem;
  min-height: 0;
  margin: 0;
  cursor: pointer;
  background:
    linear-gradient(90deg, var(--hue) var(--shows), transparent 0) center / calc(100% - var(--thumb)) 4px no-repeat,
    repeating-linear-gradient(90deg, #8a8378 0 3px, transparent 0 7px) center / calc(100% - var(--thumb)) 2px no-repeat;
}
.growth::-webkit-slider-thumb { appearance: none; width: var(--thumb); height: var(--thumb); border: 2px solid white; border-radius: 50%; background: var(--hue) }
.growth::-moz-range-thumb { box-sizing: border-box; width: var(--thumb); height: var(--thumb); border: 2px solid white; border-radius: 50%; background: var(--hue) }
