.playback { display: flex; flex-wrap: wrap; align-items: center; gap: 0.5rem 1.25rem; }
.primary { margin-inline-end: -1rem; min-width: 6.5rem; }
label { display: flex; align-items: center; gap: 0.5rem; font-weight: 400; white-space: nowrap; }
.slider input { width: 5.5rem; }

@media (width < 74rem) {
  .playback { gap: 0.25rem 1rem; }
  .primary { margin-inline-end: -0.75rem; }
  .slider input { width: 3.5rem; }
}

@media (width < 60rem) {
  .playback { order: 1; width: 100%; }
  .switch { margin-inline-start: auto; }
  .slider { flex: 1 0 9.5rem; }
  .slider input { flex: 1; }
}
