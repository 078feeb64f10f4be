/* It hangs from the top, so that the field stays put while the offers come and go. */
.finder { max-height: 92dvh; margin-block: 4dvh auto }

p { margin: 0.4rem 0 0 }
#phrase-help { color: var(--faint-ink) }
#phrase-help b { color: var(--ink); white-space: nowrap; word-spacing: 0.2em }
#finding { font-weight: 600; overflow-wrap: anywhere }

fieldset { display: grid; gap: 0.3rem; min-width: 0; margin: 0.7rem 0 0 }
#zoom-counts { grid-template-columns: repeat(auto-fill, minmax(max(6.2rem, 22%), 1fr)) }
.pair { grid-column: 1 / -1 }
#offers { grid-template-columns: repeat(auto-fill, minmax(min(19rem, 100%), 1fr)) }

fieldset label {
  align-items: center;
  margin: 0;
  padding: 0.4rem 0.45rem;
  border: 1px solid var(--rule);
  border-radius: 6px;
  line-height: 1.2;
}
fieldset label:has(:checked) { border-color: var(--airmail-red); background: var(--shaded-paper) }
small { display: block; color: var(--faint-ink); white-space: nowrap }

/* The focus stays above the buttons. */
.finder { scroll-padding-block: 1rem 6rem }
