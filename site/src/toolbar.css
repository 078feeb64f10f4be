.tools { display: flex; flex-wrap: wrap }
small { display: block; color: var(--faint-ink) }
