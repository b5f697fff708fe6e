.playback { display: flex; flex-wrap: wrap; align-items: center; gap: 0.5rem 1.25rem; }
.primary { margin-inline-end: -1rem; min-width: 6.5rem; }
label { display: flex; align-items: center; gap: 0.5rem; font-weight: 400; white-space: nowrap; }
.slider input { width: 5.5rem; }
