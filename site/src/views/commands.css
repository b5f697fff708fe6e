.commands { display: flex; align-items: center; gap: 0.25rem; margin-inline-start: auto; }
