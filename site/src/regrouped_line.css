#regrouped { margin-top: 0.2rem; padding: 0.15rem 0.5rem; border-radius: 6px; line-height: 1.25 }
#regrouped.shown { background: #dfe9ec }

/* An unseen copy of the longest message keeps the line's room, so nothing moves as it comes and goes. */
p { display: grid; align-items: center; margin: 0; font-variant-numeric: tabular-nums }
p::before { content: attr(data-longest); visibility: hidden }
p::before, p span { grid-area: 1 / 1 }
