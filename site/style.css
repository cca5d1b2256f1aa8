@import "stet/look";

@palette { color: #d9b36c; gray: warm }

:root {
  --brass: #e3c283;
  --picked: #ffd95e;
  --radius: 6px;
  --font-heading: "Iowan Old Style", "Palatino Linotype", Palatino, Georgia, "Liberation Serif", serif;
}

.cabinet { display: grid; grid-template: auto auto minmax(0, 1fr) / minmax(0, 1fr); height: 100dvh; min-height: 36rem }

.masthead { display: flex; align-items: center; gap: 1rem; padding: 0.5rem 1.25rem }
.masthead h1 { margin: 0; color: var(--brass); font-size: 1.5rem; font-weight: 400 }
.masthead p { margin: 0; color: var(--muted-foreground); font: italic 1rem var(--font-heading) }

.tools { display: flex; gap: 0.25rem; margin-left: auto }

.bench {
  display: grid;
  grid-template: "controls stage angles paper" minmax(0, 1fr) / clamp(20rem, 23vw, 21.5rem) minmax(0, 1fr) clamp(18.5rem, 21vw, 22rem) clamp(18rem, 42vw - 17rem, 36rem);
}
.controls { grid-area: controls }
.stage { grid-area: stage }
.angles { grid-area: angles; border-right: 1px solid var(--border) }
.paper { grid-area: paper }

.drawer {
  position: relative;
  display: flex;
  flex-direction: column;
  gap: 1.1rem;
  padding: 1rem 1.25rem;
  overflow-y: auto;
  scrollbar-width: thin;
  background: var(--card);
}

.step { margin: 0; color: var(--brass); font: 400 1.25rem var(--font-heading) }
.hint { margin: 0; color: var(--muted-foreground); font-size: 0.82rem; line-height: 1.4 }

@media screen and (width < 78rem) {
  .bench { grid-template: "controls stage angles" minmax(0, 1fr) "controls stage paper" minmax(0, 1fr) / 21.5rem minmax(0, 1fr) 22rem }
  .angles { border-right: 0; border-bottom: 1px solid var(--border) }
}

@media screen and (width < 70rem) {
  .cabinet { display: block; height: auto; min-height: 100dvh }
  .masthead p { display: none }
  .bench { grid-template: "controls stage" minmax(36rem, auto) "angles stage" auto "paper paper" auto / 20rem minmax(0, 1fr) }
  .drawer { overflow: visible }
  /* The stage fits below the masthead and the shelf, unless that would leave the crystal too small. */
  .bench { --tallest-stage: clamp(min(100dvh - 1rem, 26rem), 100dvh - 10rem, 46rem) }
  .stage { position: sticky; top: 0; max-height: var(--tallest-stage) }
  /* The paper slides over the stage, and mustn't hide the keyboard's focus. */
  .stage:has(:focus-visible) { z-index: 3 }
  .paper { padding-inline: max(1.25rem, 50% - 18rem) }
}

/* On a phone, the crystal stays in sight while its sliders scroll under it. */
@media screen and (width < 44rem) {
  .masthead { gap: 0; padding-inline: 0.75rem 0.25rem }
  .masthead h1 { font-size: 1.2rem }
  .tools { gap: 0 }
  .bench { --stage-height: max(19rem, 50svh); display: flex; flex-direction: column }
  .stage { order: -1; z-index: 1; height: var(--stage-height) }
  .paper { z-index: 2 }

  /* The browser would count a control that's behind the stage as being in view. */
  .controls * { scroll-margin-top: calc(var(--stage-height) + 1rem) }
}

/* In a low window, that would leave no room for the sliders. */
@media screen and (width < 44rem) and (height < 30rem) {
  .stage { position: static }
  .controls * { scroll-margin-top: 0 }
  .angles { --stage-height: 0px }
}

@page { size: portrait; margin: 10mm }

@media print {
  :root, body { color-scheme: light !important; background: white }
  /* Only the sheets take up any room. The look pads the body while a notice is showing. */
  body { padding: 0 !important }
  .cabinet { display: block; height: auto; min-height: 0; background: none; color: black }
  body > :not(.cabinet), .cabinet > :not(.printout) { display: none !important }
}
