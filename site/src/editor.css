/* This still holds the longest caption in two lines, and leaves room for the buttons beside it. */
@media (width >= 75rem) {
  #family { flex-basis: 20.5rem }
}

.scroller {
  --margin-width: 64px;
  --least-step-width: 16px;
  overflow-x: auto;

  /* The focus stays a step clear of the note names, which cover the grid's left edge. */
  scroll-padding-inline: calc(var(--margin-width) + var(--least-step-width)) var(--least-step-width);
}

.roll {
  --row: 1.15rem;
  display: grid;
  grid-template-columns: var(--margin-width) minmax(0, 1fr);
  font-size: 0.75rem;
  line-height: var(--row);
  user-select: none;
}

@media (pointer: coarse) {
  .roll { --row: 1.75rem }
}

.margin {
  position: sticky;
  left: 0;
  z-index: 1;
  display: grid;
  padding-right: 0.4rem;
  background: var(--paper);
  color: var(--faint-ink);
  text-align: right;
  white-space: nowrap;
}

.links { width: 100%; height: 2.25rem }
.links path, .zoom-title { color: var(--airmail-red) }
.links path.second, .zoom-title.second { color: var(--airmail-blue) }
.links path { fill: none; stroke: currentColor; opacity: 0.13; vector-effect: non-scaling-stroke }
.links path.featured { stroke-width: 2; opacity: 1 }

.steps {
  display: grid;
  grid-auto-flow: column;
  grid-auto-columns: minmax(0, 1fr);
  text-align: center;
  white-space: nowrap;
}
.small-type .steps { font-size: 0.6rem; letter-spacing: -0.04em }

.step { display: grid; grid-auto-rows: var(--row); border-radius: 5px; outline-offset: -2px }
.step.featured { background: var(--shaded-paper) }
.step-number { color: var(--faint-ink) }
.featured .step-number { color: var(--airmail-red); font-weight: bold }

.cell { min-width: 0; box-shadow: inset -1px -1px 0 #8a744326; font-weight: 600; cursor: pointer }
.cell:hover { border-radius: 5px; background: color-mix(in srgb, var(--note) 45%, transparent) }
.cell.written { border-radius: 5px; background: var(--note) }
.cell.outlined {
  border-radius: 5px;
  outline: 1px dashed var(--ink);
  outline-offset: -2px;
  color: var(--faint-ink);
  font-style: italic;
  font-weight: normal;
}

.marked { position: relative }
.marked .written { outline: 2px solid var(--airmail-blue); outline-offset: -1px }
.pin { position: absolute; inset: auto 0 100%; display: grid; justify-content: center; color: var(--airmail-blue); font-size: 0.85rem }

.zoom-title { align-content: end; font-weight: 600 }
.zoomed { margin: 0.3rem 0 0; padding: 0; list-style: none }
.zoomed li { display: grid; margin: 0; padding-right: 1px }
.zoomed small { color: var(--faint-ink); font-size: inherit }
.zoomed b { min-width: 0; border-radius: 5px; background: var(--note) }

.heard .written, .heard b { box-shadow: inset 0 0 0 2px var(--ink) }
.heard .step-number, .heard small { border-radius: 5px; background: var(--ink); color: var(--paper) }

/* High contrast takes away backgrounds and shadows, except in the system's own colors. */
@media (forced-colors: active) {
  .step-number, .cell { border-bottom: 1px solid GrayText }
  .cell { border-right: 1px solid GrayText }
  .step:first-child .cell { border-left: 1px solid GrayText }
  .cell:hover { background: Highlight }
  .cell.written { forced-color-adjust: none; background: CanvasText; color: Canvas }
  .cell.outlined { outline-width: 2px }
  .marked .written { outline-color: Highlight; box-shadow: inset 0 0 0 2px Canvas }
  .pin :global(svg) { background: Canvas }
  .links path, .links path.second { color: Highlight }
  .featured .step-number { text-decoration: underline }
  .heard .step-number, .heard small { forced-color-adjust: none; background: Highlight; color: HighlightText }
}
