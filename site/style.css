@import "stet/look";

@palette { color: #b93a2f; gray: warm }

:root {
  --desk: #14303a;
  --paper: #fbf4e4;
  --shaded-paper: #efdfb9;  /* Behind what's picked or pointed at. */
  --ink: #22313c;
  --faint-ink: #655f52;
  --rule: #dfd2b6;
  --airmail-red: #b93a2f;
  --airmail-blue: #27608f;
  --font-heading: "Iowan Old Style", "Palatino Linotype", Georgia, "Liberation Serif", serif;
}

/* A note has the same color wherever it's shown. The first is the rest. */
.note-0 { --note: #d5cbb5 }
.note-1 { --note: #ee7261 }
.note-2 { --note: #f59e4f }
.note-3 { --note: #f2c94c }
.note-4 { --note: #b1cf5b }
.note-5 { --note: #45bfb0 }
.note-6 { --note: #62a5ea }
.note-7 { --note: #a98fe8 }
.note-8 { --note: #f08fbf }

html, body { background: var(--desk) }

main {
  display: grid;
  grid-template-columns: minmax(0, 1fr);
  gap: 0.9rem;
  max-width: 78rem;
  margin: 0 auto;
  padding: 0.9rem clamp(0.6rem, 2.5vw, 2rem) 3rem;
  background: none;
  --secondary: #efe3c8;
  --accent: #efe3c8;
  --popover: #fffaf0;
  color: var(--ink);
}

main > header { display: flex; flex-wrap: wrap; align-items: baseline; gap: 0.1rem 1.25rem }
main > header h1 { margin: 0; font-size: clamp(1.5rem, 4vw, 2rem); font-weight: 500; color: var(--paper) }
main > header button { align-self: center; margin-inline-start: auto }
main > header p { flex: 1 1 12rem; margin: 0; color: #b9d0d3 }

/* Words that change move nothing, since an unseen copy of the longest that they can be keeps their room. */
[data-longest] { display: grid }
[data-longest]::before { content: attr(data-longest); visibility: hidden }
[data-longest]::before, [data-longest] > span { grid-area: 1 / 1 }

.front-and-back { display: grid; grid-template-columns: minmax(0, 4fr) minmax(0, 3fr); gap: 0.9rem }

@media (width < 60rem) {
  .front-and-back { grid-template-columns: minmax(0, 1fr) }
}

/* Each part of the page is a sheet of paper on the desk. */
.sheet { padding: 0.7rem 1rem 1rem; border-radius: 8px; background: var(--paper) }
.sheet > header { display: flex; flex-wrap: wrap; align-items: center; gap: 0.1rem 1rem }
h2 { margin: 0; font: italic 500 1.4rem / 1.2 var(--font-heading) }

/* These captions change under the pointer, so they keep their size and nothing moves. */
.sheet > header p { flex: 1 1 23rem; align-content: center; min-height: 2lh; margin: 0; line-height: 1.25 }

/* The controls are on the back of a card, which has an airmail border. */
.back {
  display: grid;
  grid-template-columns: minmax(0, 1fr);
  align-content: space-evenly;
  gap: 0.6rem;
  margin-block: 4px;
  padding-block: 0.7rem;
  border: 7px solid transparent;
  background:
    linear-gradient(var(--paper), var(--paper)) padding-box,
    repeating-linear-gradient(
      135deg,
      var(--airmail-red) 0 16px, var(--paper) 0 28px, var(--airmail-blue) 0 44px, var(--paper) 0 56px
    ) border-box;
}
.back .stack { --gap: 0.45rem }

.setting {
  display: grid;
  grid-template-columns: 6.2rem minmax(0, 1fr);
  align-items: center;
  gap: 0.15rem 0.5rem;
  font-weight: 500;
}
.setting > * { grid-column: auto }

.choices { display: flex; gap: 3px }
.choices button { flex: 1; min-width: 0; padding-inline: 0; font-size: 0.8rem }
.choices [aria-pressed="true"] { border-color: transparent; background: var(--airmail-red); color: #fff }
.choices.second [aria-pressed="true"] { background: var(--airmail-blue) }

/* The frame of the finder and of the review. The buttons stay in sight however far it scrolls. */
.paper-dialog { width: min(44rem, 100vw - 1.5rem); max-width: none; background: var(--paper); color: var(--ink) }
.paper-dialog h2 { margin-bottom: 0.5rem }
.paper-dialog footer {
  position: sticky;
  bottom: 0;
  padding-top: 0.6rem;
  background: var(--paper);
  box-shadow: 0 2rem var(--paper);
}

/* The buttons hide what scrolls below them with that shadow, which high contrast would take away. */
@media (forced-colors: active) {
  .paper-dialog footer { forced-color-adjust: none; --paper: Canvas }
  .paper-dialog footer > * { forced-color-adjust: auto }
}

/* A message may end in a link, which has no spaces to wrap at, and whose selection has to end with it. */
.toast > span { overflow-wrap: anywhere; white-space: pre-line }
.toast-dismiss { user-select: none }

@media (width < 30rem) {
  .sheet > header p { min-height: 3lh }
  .setting:has(.choices) { grid-template-columns: minmax(0, 1fr) }
}
