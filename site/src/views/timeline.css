.timeline { grid-column: 2; position: relative; }

/* The thumb's middle travels from the middle of the first column to the middle of the last. */
input {
  --thumb: 14px;
  appearance: none;
  display: block;
  width: calc(100% * 63 / 64 + var(--thumb));
  max-width: none;
  height: 1.1rem;
  min-height: 0;
  margin: 0 calc(100% / 128 - var(--thumb) / 2);
  background: repeating-linear-gradient(90deg, #4a7684 0 1px, transparent 1px 12.5%)
    50% 100% / calc((100% - var(--thumb)) * 64 / 63) 5px no-repeat;
  cursor: ew-resize;
}

input::-webkit-slider-thumb {
  appearance: none;
  width: var(--thumb);
  height: 1.1rem;
  background: #f2fdff;
  clip-path: polygon(0 20%, 100% 20%, 100% 60%, 50% 100%, 0 60%);
}

input::-moz-range-thumb {
  width: var(--thumb);
  height: 1.1rem;
  border: 0;
  border-radius: 0;
  background: #f2fdff;
  clip-path: polygon(0 20%, 100% 20%, 100% 60%, 50% 100%, 0 60%);
}

.lane { position: relative; height: 1.6rem; }

.drop {
  position: absolute;
  bottom: 0;
  isolation: isolate;
  width: 1.25rem;
  height: 1.25rem;
  min-height: 0;
  padding: 0;
  translate: -50%;
  color: #04141f;
  font-size: 0.68rem;
  font-weight: 700;
  line-height: 1.25rem;
  text-align: center;
  cursor: ew-resize;
  touch-action: none;
}

.drop::before {
  content: "";
  position: absolute;
  inset: 0;
  z-index: -1;
  border-radius: 0 50% 50%;
  rotate: 45deg;
  background: #4fa9c0;
}

.drop[aria-pressed=true] { z-index: 1; }
.drop[aria-pressed=true]::before { background: #bdf4ff; }
