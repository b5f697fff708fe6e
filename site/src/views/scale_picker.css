.scale-picker { display: grid; grid-template-columns: 2fr 3fr; gap: 0.5rem; }

.scale-picker > :global(button) {
  justify-content: space-between;
  border: 1px solid var(--border);
  border-radius: 10px;
  background: var(--card);
  font-size: 0.85rem;
}

.scale-picker > :global(button:hover) { background: var(--secondary); }
.choice small { margin-inline-end: 0.25rem; font-size: inherit; font-weight: 400; color: var(--muted-foreground); }

@media (width >= 60rem) and (height < 49rem) {
  .scale-picker > :global(button) { height: 1.9rem; min-height: 0; }
}

@media (width < 60rem) {
  .scale-picker { grid-column: 1 / -1; }
}
