.tools, .phrase-tools, .history-tools { display: flex; flex-wrap: wrap }
.small { padding-inline: 0.45rem }
small { display: block; color: var(--faint-ink) }
.sample { padding-block: 0.3rem }

@media (width < 30rem) {
  .tools { flex: 1 }
  .small { flex: auto; flex-direction: column; gap: 0.1rem; height: auto; padding: 0.3rem 0.2rem }
  .history-tools { flex: 2 1 auto }
  .phrase-tools { flex-basis: 100%; justify-content: space-between }
  .phrase-tools .small { flex: none; flex-direction: row; gap: 0.4rem; padding-inline: 0.4rem }
}
