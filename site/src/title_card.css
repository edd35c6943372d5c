.titles {
  position: absolute;
  z-index: 1;
  inset: auto 0.6rem 0.4rem;
  display: grid;
  justify-content: center;
  pointer-events: none;
}

.title-card {
  position: relative;
  display: block;
  margin: 0;
  padding: 0.65em 2.6em;
  font-size: clamp(1rem, min(2.2vw, 3.6vh), 2.2rem);
  text-align: center;
  background: #050505;
  outline: 4px double var(--silver);
  outline-offset: -0.42em;
  box-shadow: 0 0 1.5rem rgb(0 0 0 / 0.7);
}

.title-card::before,
.title-card::after {
  content: "❦" / "";
  position: absolute;
  top: 50%;
  translate: 0 -50%;
  color: var(--pewter);
}

.title-card::before { left: 1em; rotate: 90deg; }
.title-card::after { right: 1em; rotate: -90deg; }

p { margin: 0; font-style: italic; line-height: 1.2; text-wrap: balance; }

figcaption {
  margin-top: 0.2em;
  color: var(--pewter);
  font-size: max(0.46em, 0.65rem);
  letter-spacing: 0.16em;
  text-transform: uppercase;
}
