@import "stet/look";

@palette { color: #4fd0e6 }

:root {
  --font-heading: "Iowan Old Style", "Palatino Linotype", Palatino, Georgia, serif;
  background: #05121b;
}

.app {
  /* The look's grays would seem dirty beside the water, so its surfaces are blue. */
  --background: #05121b;
  --card: #081c29;
  --popover: #0b2433;
  --muted: #0d2836;
  --secondary: #10313f;
  --accent: #14404f;
  --border: #17394a;
  --muted-foreground: #93b3bd;

  /* The pool is as large as the window's height allows. */
  --stage-width: max(34rem, (100dvh - 14rem) * 4 / 3 + 2rem);
  min-height: 100dvh;
  background: radial-gradient(90rem 50rem at 35% 0, #0c2a39, #05121b 75%);
}

.app > header {
  display: flex;
  flex-wrap: wrap;
  align-items: center;
  gap: 0.4rem 1rem;
  max-width: max(80rem, var(--stage-width) + 26.25rem);
  margin-inline: auto;
  padding: 0.6rem 1.25rem;
}

h1 { margin: 0; font-size: 1.4rem; font-weight: 600; white-space: nowrap; }
h1 em { font-weight: 400; color: var(--primary-text); }


main {
  display: grid;
  grid-template-columns: 3.75rem minmax(0, var(--stage-width)) 19rem;
  grid-template-rows: auto 1fr;
  justify-content: center;
  align-items: start;
  column-gap: 0.75rem;
  padding: 0.25rem 1rem 0.5rem;
}

@media (width >= 60rem) {
  main > .toolbox { grid-area: 1 / 1 / 3; }
  main > .selection-bar { grid-area: 2 / 2; }
  main > aside { grid-area: 1 / 3 / 3; }
}

.stage { display: grid; grid-template-columns: 2rem minmax(0, 1fr); }
.zoom { display: none; }

aside { display: grid; gap: 0.75rem; margin-inline-start: 0.5rem; }

.panel {
  display: grid;
  gap: 0.6rem;
  padding: 0.85rem 1rem 1rem;
  border: 1px solid var(--border);
  border-radius: 10px;
  background: var(--card);
  font-size: 0.85rem;
}

.panel header { display: flex; align-items: center; justify-content: space-between; }
.panel h2 { margin: 0; font-size: 1.1rem; }
.panel p { margin: 0; }
.panel .segmented { display: flex; flex: 1; background: var(--muted); }
.panel .segmented button { flex: 1 1 auto; padding-inline: 0.4rem; font-size: 0.8rem; }
.panel .segmented [aria-pressed=true] { background: #1f6275; color: #fff; }

/* On a laptop's screen the panels close up, so that both fit, even if it's a touch screen. */
@media (width >= 60rem) and (height < 49rem) {
  .app > header { padding-block: 0.4rem; }
  aside { gap: 0.5rem; }
  .panel { gap: 0.35rem; padding-block: 0.4rem 0.6rem; }
  .panel :is(.segmented, button) { min-height: 0; max-height: 2rem; }
  .panel :is(.segmented, header) button { max-height: 1.625rem; }
}

@media (width < 74rem) {
  h1 { font-size: 1.1rem; line-height: 1; }
  h1 em { display: block; font-size: 0.8rem; }
}

/* On a narrow screen everything is in one column, with the tools just under the pool. */
@media (width < 60rem) {
  .app > header { gap: 0.25rem 0; padding: 0.5rem 0.75rem; }
  main { grid-template: none / minmax(0, 1fr); row-gap: 0.75rem; padding: 0 0.5rem 1rem; }
  .window { order: -1; }
  .stage { grid-template-columns: 1.5rem minmax(0, 1fr); padding-inline-end: 0.4rem; }
  aside { grid-template-columns: repeat(auto-fit, minmax(clamp(40%, 18rem, 100%), 1fr)); align-items: start; margin: 0; }
}

@media (width < 40rem) {
  .zoom { display: flex; margin: 0.4rem 0 0 1.5rem; font-size: 0.8rem; font-weight: 400; }
  .window:has(.zoom :checked) .scroller { overflow-x: auto; }
  .window:has(.zoom :checked) .stage { width: 44rem; }
}
