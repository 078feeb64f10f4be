/* On a narrow screen the bars wrap, so that the best length is never out of sight, and each has room for
   its number. */
.chart { display: grid; grid-template-columns: repeat(var(--across, 61), minmax(0, 1fr)); row-gap: 0.6rem }

@media (width < 64rem) {
  .chart { --across: 31 }
}

@media (width < 36rem) {
  .chart { --across: 21 }
}

@media (width < 27rem) {
  .chart { --across: 16 }
}

@media (width < 22.5rem) {
  .chart { --across: 13 }
}

button {
  display: flex;
  flex-direction: column;
  align-items: stretch;
  justify-content: end;
  gap: 0;
  height: auto;
  min-width: 0;
  padding: 0 1px;
  border-radius: 4px;
  color: var(--faint-ink);
  font-size: 0.68rem;
  line-height: 1.5;
  text-align: center;
  outline-offset: -2px;
}
button:hover, button[aria-pressed="true"] { background: var(--shaded-paper) }

.bar { border-radius: 3px 3px 0 0; background: #a9c3cf }
.star { color: #b5760a; font-size: 0.9rem; line-height: 1 }
.roomy { color: var(--ink); font-weight: bold }
.roomy .bar { background: #eab036 }
[aria-pressed="true"] .bar { background: var(--airmail-red) }
[aria-pressed="true"] .length { color: var(--airmail-red); font-weight: bold }

.legend { margin: 0.5rem 0 0; color: var(--faint-ink) }

/* High contrast takes away backgrounds, except in the system's own colors. */
@media (forced-colors: active) {
  button { border: 0 }
  .bar, .roomy .bar { background: CanvasText }
  button[aria-pressed="true"] { background: Canvas; color: CanvasText; box-shadow: inset 0 0 0 1px Highlight }
  [aria-pressed="true"] .star { color: inherit }
  [aria-pressed="true"] .bar { background: Highlight }
  [aria-pressed="true"] .length { background: Highlight; color: HighlightText }
}
