@import "stet/look";

@palette { color: #777777; gray: neutral; buttons: ink }

:root {
  --font-sans: Georgia, "Liberation Serif", serif;
  --font-heading: var(--font-sans);
  --font-size: 1rem;
  --radius: 2px;
  --soot: #0c0c0c;
  --silver: #ececec;
  --pewter: #a4a4a4;
}

body { background: var(--soot); color: var(--silver); }

/* A close-up can put an island or a number anywhere in the picture, so the words all keep off it.
   Their rows have fixed heights, so that it keeps still as they come and go. "news" is for the
   invitation, and then for the notices. */
main {
  display: grid;
  grid-template:
    "title" 1.375rem
    "account" 1.125rem
    "news" 2.25rem
    "screen" minmax(15rem, 1fr)
    "desk" auto
    / minmax(0, 1fr);
  height: 100dvh;
  background: var(--soot);
}

header { display: contents; }

h1 {
  grid-area: title;
  align-self: end;
  margin: 0 0.6rem;
  font-size: min(1.15rem, 5vw);
  letter-spacing: 0.14em;
  text-align: center;
  text-transform: uppercase;
  white-space: nowrap;
}

.account {
  grid-area: account;
  display: flex;
  align-items: center;
  justify-content: center;
  font-size: min(1rem, 3.6vw);
  font-style: italic;
}

.account p { margin: 0; line-height: 1.1; white-space: nowrap; }
.bought:not(:empty) { margin-inline-start: 0.4em; }

.invitation { grid-area: news; place-self: center; }

.invitation p {
  max-width: 27em;
  margin: 0;
  padding: 0.1em 0.7em;
  font-size: min(0.9rem, 3.6vw);
  line-height: 1.1;
  text-align: center;
  background: var(--silver);
  color: var(--soot);
}

/* The list is a popover, so it can't be put in the grid. It mustn't be fixed, or the picture could
   scroll under it. */
.toasts { --toasts-inset: 2.7rem 0 auto; position: absolute !important; width: fit-content; margin-inline: auto; }
.toasts, .toasts * { pointer-events: none; }
.toast button { display: none; }

.toast {
  gap: 0;
  margin: 0;
  padding: 0.1em 0.8em;
  font-size: 1.3rem;
  font-weight: bold;
  font-style: italic;
  line-height: 1.1;
  background: var(--silver);
  color: var(--soot);
  box-shadow: none;
  animation-name: fade-in;
}

@keyframes fade-in { from { opacity: 0; } }

/* A notice replaces any that's older. */
.toasts .toast ~ .toast { display: none; }

/* The picture */

.screen { grid-area: screen; position: relative; overflow: hidden; }

.screen canvas {
  position: absolute;
  width: 100%;
  height: 100%;
  cursor: grab;
  touch-action: none;
}

.screen canvas.aiming { cursor: crosshair; }

/* The projector's lamp doesn't reach the corners. */
.screen::after {
  content: "";
  position: absolute;
  inset: 0;
  background: radial-gradient(ellipse at center, transparent 58%, rgb(0 0 0 / 0.6));
  box-shadow: inset 0 0 1.2rem 0.4rem var(--soot);
  pointer-events: none;
}

/* Where there's room, the words share one row. */
@media (min-width: 44rem) and (height > 30rem) {
  main {
    grid-template:
      "title news account" 2.375rem
      "screen screen screen" minmax(15rem, 1fr)
      "desk desk desk" auto
      / auto minmax(0, 1fr) auto;
  }

  h1 { align-self: center; margin-inline-start: 1.25rem; font-size: min(1.35rem, 1.7vw); }
  .account { flex-wrap: wrap; place-content: center end; max-width: 31vw; margin-inline: 0.6rem 1.25rem; font-size: min(1.05rem, 1.8vw); }
  .invitation p { font-size: min(0.9rem, 1.7vw); }
  .toasts { --toasts-inset: 0.3rem 0 auto; }
}

/* A phone on its side has the controls beside the picture, and the news above those. */
@media (min-width: 34rem) and (max-height: 30rem) {
  main {
    grid-template:
      "title account news" 1.125rem
      "screen screen news" 2.5rem
      "screen screen desk" minmax(11.375rem, 1fr)
      / auto minmax(0, 1fr) 12rem;
  }

  h1 { align-self: center; font-size: min(1rem, 2vw); }

  /* Seconds are bought only once the invitation has gone, so they can run on into its place. */
  .account { justify-content: start; font-size: min(1rem, 2.4vw); }
  .invitation { margin-inline: 0.4rem; }
  .invitation p { padding-inline: 0.4em; font-size: 0.75rem; }
  .toasts { --toasts-inset: 1.5rem 0 auto calc(100% - 12rem); }
  footer .buttons > button { flex: auto; padding-inline: 0.25rem; font-size: 0.75rem; }
}

dialog p { color: var(--silver); }
