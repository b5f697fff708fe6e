.stepper { display: flex; align-items: center; margin-inline-end: -0.5rem; }
.stepper small { min-width: 4.4rem; text-align: center; font-variant-numeric: tabular-nums; }

/* It keeps its height, so the buttons under it don't move from one column to the next. */
.verdict { display: flex; flex-direction: column; gap: 0.5rem; min-height: 10.4rem; }
.note { color: var(--muted-foreground); }
.note b { margin-inline-end: 0.3rem; font: 600 2.1rem/1 var(--font-heading); }
.note:not(.muted) b { color: #f2fdff; }

.ladder { display: flex; gap: 3px; height: 3.25rem; margin-bottom: 1rem; }
.rung { position: relative; flex: 1; border-radius: 3px; background: #0d2836; }
.rung i { position: absolute; inset: auto 0 0; border-radius: 3px; }
.rung .laid { background: var(--primary); }
.rung .offered { border: 1px dashed #bdf4ff; }
.rung.outside { background: none; opacity: 0.4; }

.rung span {
  position: absolute;
  top: 100%;
  width: 100%;
  padding-top: 2px;
  font-size: 0.6rem;
  text-align: center;
  color: var(--muted-foreground);
}
