.commands { display: flex; align-items: center; gap: 0.25rem; margin-inline-start: auto; }
.example { display: grid; padding-block: 0.25rem; line-height: 1.3; }
.example b { font-weight: 500; }
.example small { color: var(--muted-foreground); }

.kept { display: grid; grid-template-columns: 1fr 2.75rem; }
.kept > :global(:last-child) { justify-content: center; }
:global(:not(.kept)) + .kept { margin-top: 0.25rem; padding-top: 0.25rem; border-top: 1px solid var(--border); }

@media (width < 40rem) {
  .commands { gap: 0; }
}
