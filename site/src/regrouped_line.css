/* The line's room is always kept, so that nothing moves as it comes and goes. The button has a fixed
   size, and the message's data-longest holds the rest open. */
#regrouped {
  --button-width: 8rem;
  --button-height: 2.25rem;
  display: grid;
  grid-template: minmax(var(--button-height), auto) / minmax(0, 1fr) var(--button-width);
  align-items: center;
  column-gap: 0.5rem;
  margin-top: 0.2rem;
  padding: 0.15rem 0.25rem 0.15rem 0.5rem;
  border-radius: 6px;
  font-size: 0.875rem;
  line-height: 1.25;
}
#regrouped.shown { background: #dfe9ec }

p { align-items: center; margin: 0; font-variant-numeric: tabular-nums }

button {
  height: var(--button-height);
  min-height: 0;
  padding: 0 0.3rem;
  background: var(--airmail-blue);
  color: #fff;
  line-height: 1.2;
  white-space: normal;
}

@media (width < 30rem) {
  #regrouped { --button-width: 4.5rem; --button-height: 2.75rem }
}
