main {
  /* These are in the picture's own units, and scene/layout.stet draws by the same numbers. */
  --picture-width: 1800;
  --picture-height: 1000;
  --square-side: 728;
  /* The curb is 8 units wide. */
  --square-with-curb: calc(var(--square-side) + 2 * 8);
  /* The most of the picture's height that the stage shows. With less, the stones are larger. */
  --height-shown: var(--picture-height);
  /* At this scale a stone is just over 24 pixels across. */
  --least-unit: 0.232px;
  /* Notices lie over the title, beside the stage. */
  --notices-top: 0px;
  --notices-width: 19rem;
  display: grid;
  grid-template:
    "day title" 3.75rem
    "stage panel" minmax(0, 1fr)
    "caption panel" 3.4rem
    / minmax(0, 1fr) 22.5rem;
  height: 100dvh;
  max-width: calc(175dvh + 22.5rem);
  margin-inline: auto;
  background: var(--paper);
  color: var(--ink);
  font-variant-numeric: tabular-nums;
}

/* The title dries toward its end, as the signs do. */
h1 {
  grid-area: title;
  place-self: center start;
  margin: 0 1rem;
  font: italic 600 2rem/1.2 var(--font-heading);
  background: linear-gradient(90deg, var(--ink) 45%, #9aa3a2);
  background-clip: text;
  color: transparent;
}

/* The picture covers the stage, unless that would crop the square. The stage works this out from its
   own size. A narrow page does so too, from the size that it gives the stage, to place the notices. */
main, .stage {
  --cover-unit: max(var(--stage-width) / var(--picture-width), var(--stage-height) / var(--height-shown));
  --fit-unit: calc(min(var(--stage-width), var(--stage-height)) / var(--square-with-curb));
  --picture-unit: min(max(var(--cover-unit), var(--least-unit)), var(--fit-unit));
  --square-size: calc(var(--square-side) * var(--picture-unit));
}

.stage {
  --stage-width: 100cqw;
  --stage-height: 100cqh;
  grid-area: stage;
  position: relative;
  container-type: size;
  overflow: clip;
  border-radius: 0 0.75rem 0.75rem 0;
}

.panel {
  grid-area: panel;
  display: flex;
  flex-direction: column;
  gap: 0.5rem;
  overflow-y: auto;
  padding: 0 1rem 0.5rem;
}

.extras {
  display: flex;
  justify-content: center;
  gap: 0.25rem;
  margin-top: auto;
}

/* A phone on its side shows less of the park, so that the stones are large enough to tap. */
@media (max-height: 500px) {
  main {
    /* That's the square and its curb, with 18 units of park above and below. */
    --height-shown: 780;
    grid-template-rows: 2.6rem minmax(0, 1fr) 2.6rem;
  }
}

@media (max-aspect-ratio: 5/4), (max-width: 660px) {
  main {
    --stage-width: 100vw;
    --stage-height: max(min(104vw, 62svh), var(--square-with-curb) * var(--least-unit));
    /* On an upright phone this makes the square four fifths of the width, with the crowd around it. */
    --height-shown: 930;
    /* Notices lie under the square, which scrolling only takes further from them. */
    --notices-top: calc(5rem + (var(--stage-height) + var(--square-size)) / 2);
    --notices-width: calc(100vw - 1rem);
    grid-template: "title" "day" 2.8rem "stage" var(--stage-height) "caption" 3.9rem "panel" / minmax(0, 1fr);
    align-content: start;
    height: auto;
    min-height: 100dvh;
  }

  /* The copybook's square is lower down than the park's. */
  main:has(:global(dialog.copybook)) { --notices-top: 0px }

  h1 { margin: 0.5rem 0.75rem 0; font-size: 1.4rem }
  .stage { border-radius: 0 }
  .panel { padding-inline: 0.6rem }
}

/* A small phone on its side has no room under the square, so notices lie beside it. */
@media (min-aspect-ratio: 5/4) and (max-width: 660px) {
  main {
    --notices-top: 5rem;
    --notices-width: calc((100vw - var(--square-size)) / 2 - 1rem);
  }
}
