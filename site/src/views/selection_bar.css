.selection-bar { display: flex; flex-wrap: wrap; justify-content: space-between; gap: 0.25rem 0.5rem; }
.selection-bar > div { display: flex; align-items: center; gap: 2px; }

button {
  gap: 0.3rem;
  min-width: 1.75rem;
  height: 1.9rem;
  min-height: 0;
  padding: 0 0.3rem;
  border: 0;
  background: #10313f;
  font-size: 0.75rem;
}

button:enabled:hover { background: #1f6275; }
label { gap: 0.3rem; margin-inline: 0.3rem; font-size: 0.75rem; font-weight: 400; white-space: nowrap; }
.word { display: none; }
.summary { color: #f2fdff; }
.summary em { color: #ffd479; font-style: normal; }
