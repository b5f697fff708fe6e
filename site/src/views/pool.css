.pool {
  position: relative;
  aspect-ratio: 4 / 3;
  cursor: crosshair;
  touch-action: none;
  user-select: none;
  background: #0b2536;
  border-radius: 3px;
  box-shadow: 0 0 0 1px #2b5866, 0 18px 60px -20px #1a7f9655;
}

.pool > :global(canvas), svg {
  position: absolute;
  inset: 0;
  width: 100%;
  height: 100%;
  border-radius: inherit;
}

.scanner line { stroke: #f2fdff; stroke-width: 0.1; }
.scanner .halo { stroke-width: 0.8; opacity: 0.12; }
.scanner circle { fill: #fff; stroke: #04141f; stroke-width: 0.06; }

.pitches { grid-column: 1; position: relative; font-size: 0.7rem; color: var(--muted-foreground); }
.pitches span { position: absolute; right: 0.5rem; line-height: 1; translate: 0 50%; }
.pitches i { position: absolute; right: 2px; width: 4px; height: 1.6%; translate: 0 50%; background: #3d8ea3; }
.pitches .key { background: #f2fdff; }

.cursor { fill: none; stroke: #fff; stroke-width: 0.12; }
.cursor .row-guide { fill: #fff; stroke: none; opacity: 0.06; }

.selection {
  fill: #bdf4ff0d;
  stroke: #fff;
  stroke-width: 2px;
  stroke-dasharray: 5 3;
  vector-effect: non-scaling-stroke;
}

.caption {
  display: flex;
  justify-content: space-between;
  gap: 1rem;
  min-height: 2lh;
  margin: 0.3rem 0 0.15rem 2rem;
  font-size: 0.8rem;
  color: var(--muted-foreground);
}

.place { flex: 0 0 11.5rem; text-align: end; font-variant-numeric: tabular-nums; }

@media (width < 60rem) {
  .caption { margin-inline-start: 1.5rem; }
  .pitches { font-size: 0.6rem; }
  .pitches span { right: 0.4rem; }
  .pitches i { width: 3px; }
}

@media (width < 40rem) {
  .place { display: none; }
}
