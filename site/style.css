@import "stet/look";

@palette { color: #a5482a; gray: warm; buttons: ink }

:root {
  --radius: 10px;
  --font-heading: "Iowan Old Style", "Palatino Linotype", Georgia, "Liberation Serif", serif;
}

@media screen {
  body { background: light-dark(#f6f1e9, #171412); }
}

.studio {
  display: grid;
  grid-template: auto minmax(18rem, 1fr) auto auto / minmax(0, 1fr);
  gap: 0.75rem;
  max-width: 110rem;
  min-height: 100dvh;
  margin: 0 auto;
  padding: 0.75rem 1rem 1rem;
}

.pictures { display: grid; grid-template-columns: 3fr 2fr; gap: 0.75rem; }
.pictures.of-room { grid-template-columns: 2fr 3fr; }

.pictures > section {
  position: relative;
  overflow: hidden;
  border: 1px solid var(--border);
  border-radius: 1rem;
}

.pictures h2 {
  position: absolute;
  z-index: 1;
  inset: 0.8rem auto auto 1rem;
  margin: 0;
  color: var(--muted-foreground);
  font: 600 0.7rem var(--font-sans);
  letter-spacing: 0.09em;
  text-transform: uppercase;
  pointer-events: none;
}

/* At the bottom they would cover the buttons whose refusal they explain. */
.toasts { --toasts-inset: 5.25rem auto auto 1.75rem; }

.halves {
  display: grid;
  grid-template-columns: repeat(auto-fit, minmax(min(22rem, 100%), 1fr));
  gap: 1rem 2rem;
}

.hint { margin: 0.25rem 0 0; color: var(--muted-foreground); font-size: 0.82rem; }

/* On a phone the plan stays in sight, above whichever controls are being used. */
@media (width < 44rem) {
  html { scroll-padding-top: 16rem; }
  .studio { display: flex; flex-direction: column; gap: 0.6rem; padding-inline: 0.6rem; }
  .pictures { display: contents; }
  .pictures > section { height: 15rem; }
  .pictures > section:last-child { position: sticky; z-index: 2; top: 0; }
  .of-room > section:last-child { height: 18rem; }
  html:where(:has(.of-room)) { scroll-padding-top: 19rem; }
}

@media (width < 44rem) and (height < 32rem) {
  html { scroll-padding-top: 0; }
  .pictures > section:last-child { position: relative; }
}
