figure { margin: 0 0 1rem }
figcaption { margin: 0; color: var(--faint-ink) }

.skyline { display: flex; align-items: end; gap: 1px; height: 4.5rem }
.skyline div { flex: 1; min-width: 0; text-align: center }
.skyline i { display: block; border-radius: 4px 4px 0 0; background: #e8dfca }
.skyline small { display: block; color: var(--faint-ink); font-size: 0.65rem }
.skyline .highlighted i { background: var(--note); box-shadow: inset 0 0 0 1px var(--ink) }
.skyline .highlighted small { color: var(--ink); font-weight: bold }
.crowded div:not(:nth-child(5n + 1)) small { visibility: hidden }
.crowded small { white-space: nowrap }

.conflicts { display: grid; grid-template-columns: repeat(auto-fill, minmax(15rem, 1fr)); gap: 0.9rem }
fieldset { display: grid; align-content: start; gap: 0.3rem; margin: 0 }
label b {
  display: inline-block;
  min-width: 2.3rem;
  border-radius: 5px;
  background: var(--note);
  text-align: center;
}

.pin { display: flex; align-items: center; gap: 0.25rem; color: var(--airmail-blue) }
.skyline .pin { justify-content: center; font-size: 0.75rem }

footer p { flex-basis: 100%; margin: 0; color: var(--airmail-red); font-weight: 600 }

/* Where there are pins, the warning's room is kept, so that a pick moves nothing. */
#unpinning { min-height: 1lh }

/* The focus stays above the buttons and the warnings. */
.review { scroll-padding-bottom: 10rem }

@media (width < 30rem) {
  .review:has(#replacing:not([hidden])) { scroll-padding-bottom: 16rem }
  footer button { flex: auto }
  .crowded-on-phone div:not(:nth-child(5n + 1)) small { visibility: hidden }
}

/* In high contrast, a highlighted note is solid, and the rest are hollow. */
@media (forced-colors: active) {
  .skyline i { border: 1px solid CanvasText }
  .skyline .highlighted i { border-color: Highlight; background: Highlight }

  /* These are too thin to look hollow, so they have only their tops. */
  .crowded div:not(.highlighted) i { border-width: 2px 0 0; border-radius: 0 }
}
