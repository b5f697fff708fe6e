.toolbox { display: flex; flex-direction: column; gap: 0.9rem; }
.tools { display: grid; gap: 2px; }

.tools button {
  flex-direction: column;
  gap: 0.2rem;
  height: auto;
  padding: 0.5rem 0.25rem;
  font-size: 0.75rem;
}

.tools [aria-pressed=true] { background: #14404f; color: #bdf4ff; }

.swatches { display: flex; flex-direction: column; align-items: center; gap: 6px; }
.swatches small { font-size: 0.7rem; color: var(--muted-foreground); }
.swatch { width: 2.25rem; height: 1.5rem; min-height: 0; padding: 0; border-radius: 4px; }
.glazes .swatch { width: 1.5rem; border-radius: 50%; }
.swatch[aria-pressed=true] { box-shadow: 0 0 0 2px #05121b, 0 0 0 4px #f2fdff; }

@media (width < 60rem) {
  .toolbox { flex-flow: row wrap; justify-content: space-around; gap: 0.5rem; }
  .tools { flex: 1 0 18rem; grid-auto-flow: column; grid-auto-columns: 1fr; }
  .swatches { display: grid; grid-template-columns: repeat(5, auto); }

  /* The selection's buttons take their place. */
  .selecting .swatches { display: none; }
  .swatches small { grid-column: 1 / -1; }
  .swatch, .glazes .swatch { width: 1.8rem; height: 1.8rem; }
}

@media (width >= 60rem) and (height < 46rem) {
  .toolbox { gap: 0.5rem; }
  .tools button { gap: 0.1rem; padding-block: 0.25rem; }
}
