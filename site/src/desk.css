footer {
  grid-area: desk;
  display: grid;
  grid-template-columns: auto auto minmax(0, 1fr);
  align-items: center;
  gap: 0.5rem 1rem;
  padding: 0.4rem 1.25rem 0.6rem;
}

.controls { display: grid; gap: 0.15rem; }
.buttons { display: flex; flex-wrap: wrap; gap: 0.3rem; }
.buttons button:first-child { min-width: 5.2rem; }

p { margin: 0; }
.hint { color: var(--pewter); font-style: italic; }
.counter { font: 1.25rem "Courier New", "Liberation Mono", monospace; }
.counter small { color: var(--pewter); font-size: 0.9rem; }

.buttons [aria-pressed="true"] { background: var(--silver); color: var(--soot); }

@media (max-width: 50rem) {
  footer { grid-template-columns: auto minmax(0, 1fr); column-gap: 0.6rem; padding-inline: 0.6rem; }
}

@media (min-width: 34rem) and (max-height: 30rem) {
  footer {
    grid-template-columns: auto minmax(0, 1fr);
    align-content: start;
    gap: 0.35rem 0.4rem;
    padding: 0.1rem 0.4rem 0;
    overflow-y: auto;
    font-size: 0.75rem;
  }

  /* The counter goes beside the crank, to leave room for a whole ticket. */
  .controls { display: contents; }
  .counter { line-height: 1; }
  .counter small { display: block; font-size: 0.75rem; }
  .buttons { grid-column: 1 / -1; gap: 0.2rem; }
  .buttons button:first-child { min-width: 3.9rem; }
}
