.large { min-height: 2.6rem; font-size: 1rem }
.primary { min-width: 6.2rem }

.voices { display: grid; grid-template-columns: repeat(auto-fit, minmax(6rem, 1fr)); gap: 0.3rem }
.voices label { align-items: center; padding: 0.25rem 0.45rem; border: 1px solid var(--rule); border-radius: 6px; line-height: 1.2 }
.voices small { display: block; color: var(--faint-ink); white-space: nowrap }

#tempo { color: var(--faint-ink); font-variant-numeric: tabular-nums }

/* Four boxes need two rows on a phone, so three take two as well, and the fourth moves nothing. */
@media (width < 32rem) {
  .voices { grid-template-columns: 1fr 1fr }
}
