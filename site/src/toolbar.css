.tools, .phrase-tools { display: flex; flex-wrap: wrap }
small { display: block; color: var(--faint-ink) }
.sample { padding-block: 0.3rem }

@media (width < 30rem) {
  .tools { flex: 1; justify-content: space-between }
  .small { flex-direction: column; gap: 0.1rem; height: auto; padding: 0.3rem 0.4rem }
  .phrase-tools { flex-basis: 100%; justify-content: space-between }
  .phrase-tools .small { flex-direction: row; gap: 0.4rem }
}
