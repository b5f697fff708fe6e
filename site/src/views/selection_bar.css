.selection-bar { display: flex; flex-wrap: wrap; gap: 0.25rem 0.5rem; }
.selection-bar > div { display: flex; align-items: center; gap: 2px; }

/* This lines the buttons up with the pool, as far as there's room. */
.selection-bar::before { content: ""; flex: 1 1 0; max-width: 1.5rem; }
.choosing, .steps { margin-inline-end: auto; }

button {
  gap: 0.3rem;
  min-width: 1.75rem;
  height: 1.9rem;
  min-height: 0;
  padding: 0 0.3rem;
  border: 0;
  background: #10313f;
  font-size: 0.75rem;
}

button:enabled:hover { background: #1f6275; }
label { gap: 0.3rem; margin-inline: 0.3rem; font-size: 0.75rem; font-weight: 400; white-space: nowrap; }
.word { display: none; }
.summary { color: #f2fdff; }
.summary em { display: block; color: #ffd479; font-style: normal; }

/* On a narrow screen they come with the Select tool, and are large enough for a finger. */
@media (width < 60rem) {
  .selection-bar { gap: 4px; }
  .selection-bar.idle, .selection-bar::before { display: none; }
  .selection-bar > div { flex: 1 0 19rem; gap: 4px; }
  button { flex: 1 1 auto; height: 2.75rem; }
  .word { display: inline; }
}
