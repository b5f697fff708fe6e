@import "stet/look";

@palette { color: #4fd0e6 }

:root {
  --font-heading: "Iowan Old Style", "Palatino Linotype", Palatino, Georgia, serif;
  background: #05121b;
}

.app {
  --muted: #0d2836;
  --accent: #12374a;
  min-height: 100dvh;
  background: radial-gradient(90rem 50rem at 35% 0, #0c2a39, #05121b 75%);
}

.app > header { display: flex; align-items: center; gap: 1rem; padding: 0.6rem 1.25rem; }
h1 { margin: 0; font-size: 1.4rem; font-weight: 600; white-space: nowrap; }
h1 em { font-weight: 400; color: var(--primary-text); }

/* The pool is as large as the window's height allows, with the tools and the panels beside it. */
main {
  display: grid;
  grid-template-columns: 3.75rem minmax(0, max(34rem, (100dvh - 12rem) * 4 / 3 + 2rem)) 19rem;
  justify-content: center;
  align-items: start;
  column-gap: 0.75rem;
  padding: 0.25rem 1rem 1rem;
}

.stage { display: grid; grid-template-columns: 2rem minmax(0, 1fr); }

aside { display: grid; gap: 0.75rem; margin-inline-start: 0.5rem; }

.panel {
  display: grid;
  gap: 0.6rem;
  padding: 0.85rem 1rem 1rem;
  border: 1px solid #17394a;
  border-radius: 10px;
  background: #081c29;
  font-size: 0.85rem;
}

.panel header { display: flex; align-items: baseline; justify-content: space-between; }
.panel h2 { margin: 0; font-size: 1.1rem; }
.panel p { margin: 0; }
.panel .segmented { display: flex; flex: 1; }
.panel .segmented button { flex: 1 1 auto; padding-inline: 0.4rem; font-size: 0.8rem; }
.panel .segmented [aria-pressed=true] { background: #1f6275; color: #fff; }
