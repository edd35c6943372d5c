@import "stet/look";

@palette { color: #777777; gray: neutral; buttons: ink }

:root {
  --font-sans: Georgia, "Liberation Serif", serif;
  --font-heading: var(--font-sans);
  --font-size: 1rem;
  --radius: 2px;
  --soot: #0c0c0c;
  --silver: #ececec;
  --pewter: #a4a4a4;
}

body { background: var(--soot); color: var(--silver); }

main {
  display: grid;
  grid-template: auto minmax(15rem, 1fr) auto / minmax(0, 1fr);
  height: 100dvh;
  background: var(--soot);
}

header {
  display: flex;
  flex-wrap: wrap;
  align-items: baseline;
  justify-content: space-between;
  gap: 0 1.5rem;
  padding: 0.55rem 1.25rem;
}

h1 { margin: 0; font-size: 1.35rem; letter-spacing: 0.14em; text-transform: uppercase; }

.account { display: flex; font-size: 1.1rem; font-style: italic; white-space: nowrap; }
.account p { margin: 0; }
.bought:not(:empty) { margin-inline-start: 0.4em; }

/* Where the heading is above the picture, it keeps its height whatever has been bought. */
@media (width < 44rem) {
  .account { flex-basis: 100%; font-size: min(1.1rem, 3.6vw); line-height: 1.65rem; }
}

/* The picture */

.screen { position: relative; overflow: hidden; }

.screen canvas {
  position: absolute;
  width: 100%;
  height: 100%;
  cursor: grab;
  touch-action: none;
}

.screen canvas.aiming { cursor: crosshair; }

/* These two lie over the sky, and let clicks through. */
.invitation { position: absolute; z-index: 1; inset: 0.3rem 0.6rem auto; display: grid; justify-content: center; pointer-events: none; }

.invitation p {
  max-width: 24rem;
  margin: 0;
  padding: 0.3em 0.7em;
  font-size: min(0.9rem, 3.6vw);
  line-height: 1.2;
  text-align: center;
  background: var(--silver);
  color: var(--soot);
}

.toasts { --toasts-inset: 4.5rem 0 auto; width: fit-content; margin-inline: auto; }
.toasts, .toasts * { pointer-events: none; }
.toast { gap: 0; padding: 0.2em 0.8em; font-size: 1.3rem; font-weight: bold; font-style: italic; background: var(--silver); color: var(--soot); }
.toast button { display: none; }

/* Saying it again shouldn't cover any more of the picture, so only the newest shows. */
.toasts .toast ~ .toast { display: none; }

/* The projector's lamp doesn't reach the corners. */
.screen::after {
  content: "";
  position: absolute;
  inset: 0;
  background: radial-gradient(ellipse at center, transparent 58%, rgb(0 0 0 / 0.6));
  box-shadow: inset 0 0 1.2rem 0.4rem var(--soot);
  pointer-events: none;
}

/* Where there's room, the heading lies over the corners of the sky. */
@media (min-width: 44rem), (min-width: 34rem) and (max-height: 30rem) {
  main { grid-template-rows: minmax(15rem, 1fr) auto; }
  main > header { position: absolute; z-index: 1; inset: 0 0 auto; text-shadow: 0 0 0.4rem #000; pointer-events: none; }
  .invitation { inset: 2.5rem 1.25rem auto auto; }
}

/* A phone on its side has the controls beside the picture. */
@media (min-width: 34rem) and (max-height: 30rem) {
  main { grid-template-columns: minmax(0, 1fr) 12rem; }
  main > header { right: 12rem; column-gap: 0.5rem; }
  h1 { font-size: min(1.35rem, 2vw); }
  .account { flex-basis: auto; font-size: min(1.1rem, 2.4vw); }
  .invitation { inset: 2.1rem 0.6rem auto; justify-content: start; }
  .invitation p { max-width: 16rem; font-size: 0.75rem; }
  .toasts { --toasts-inset: 3.4rem auto auto 1rem; }
  footer .buttons > button { flex: auto; padding-inline: 0.25rem; font-size: 0.75rem; }
}

dialog p { color: var(--silver); }
