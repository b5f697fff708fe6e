.commands { display: flex; align-items: center; gap: 0.25rem; margin-inline-start: auto; }
.example { display: grid; padding-block: 0.25rem; line-height: 1.3; }
.example b { font-weight: 500; }
.example small { color: var(--muted-foreground); }

@media (width < 40rem) {
  .commands { gap: 0; }
}
