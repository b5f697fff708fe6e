.heading { display: flex; align-items: center; justify-content: space-between; gap: 0.5rem; }
h3 { margin: 0; font: 600 0.8rem var(--font-sans); letter-spacing: 0; }
label { gap: 0.35rem; font-size: 0.75rem; font-weight: 400; color: var(--muted-foreground); }

.accept:enabled { border: 1px solid var(--primary); background: #10313f; color: #bdf4ff; }
.accept:enabled:hover { background: #1f6275; }
