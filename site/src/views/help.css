.help { width: min(60rem, 100vw - 2rem); max-width: none; }
header { display: flex; align-items: center; justify-content: space-between; }
h2 { margin: 0; font-family: var(--font-heading); font-size: 1.5rem; }
.parts { display: flex; flex-wrap: wrap; gap: 0 2.5rem; font-size: 0.875rem; }
.story { flex: 1 1 20rem; }
.parts > :global(dl) { flex: 1 1 13rem; gap: 0.3rem 1rem; margin-top: 1rem; font-size: 0.8rem; }
h3 { margin: 1rem 0 0.2rem; font-size: 0.95rem; color: var(--primary-text); }
p { margin: 0; }
