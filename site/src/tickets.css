ol, .blurb { min-height: 6rem; margin: 0; }

.blurb { align-content: center; justify-self: end; max-width: 34rem; color: var(--pewter); text-align: end; }

ol {
  --ticket: min(21.5rem, 100%);
  display: flex;
  gap: 0.5rem;
  padding: 0.2rem;
  overflow-x: auto;
  list-style: none;
  scrollbar-width: thin;
}

/* The tickets that the mouse came to can only keep still if they fill the strip. */
ol.held::after { content: ""; flex: 0 0 calc(100% - var(--held) * (var(--ticket) + 0.5rem)); }

li { display: grid; grid-template-rows: auto auto 1fr; flex: 0 0 var(--ticket); margin: 0; border: 1px solid #555; }
li.owed { background: var(--silver); color: var(--soot); }

li[aria-current] { outline: 2px solid #fff; }
li[aria-current] .landing { background: #000; color: #fff; }
li[aria-current] .landing::before { content: "Next"; float: inline-end; padding: 0 0.35em; background: #fff; color: #000; font-variant: small-caps; }

li > * { display: block; margin: 0; padding: 0 0.6rem; font-size: 0.85rem; line-height: 1.15; }
li p { align-content: center; }
li .complaint { padding-block: 0.1rem; font-style: italic; border-bottom: 1px dashed #777; }

button { color: inherit; text-align: start; white-space: normal; }
button:hover { background: rgb(128 128 128 / 0.3); }
button::after { content: "\a0↺" / ""; }
button.landing { padding-block: 0.15rem; font-size: 0.95rem; font-weight: bold; }

@media (max-width: 50rem) {
  ol, .blurb { grid-column: 1 / -1; }
  .blurb { justify-self: center; font-size: 0.9rem; text-align: center; }
}

@media (min-width: 34rem) and (max-height: 30rem) {
  ol, .blurb { grid-column: 1 / -1; }
  li > *, button.landing { padding-inline: 0.3rem; font-size: 0.75rem; }
}
