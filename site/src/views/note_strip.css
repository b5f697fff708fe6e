.notes { grid-column: 2; position: relative; height: 1.6rem; margin-top: 0.45rem; }

button {
  position: absolute;
  height: 100%;
  min-height: 0;
  padding: 0;
  overflow: hidden;
  border: solid #05121b;
  border-width: 0 1px;
  border-radius: 5px;
  background: #10313f;
  color: #b5dbe4;
  font-size: 0.72rem;
  font-weight: 600;
  text-align: center;
  white-space: nowrap;
}

/* One column has no room for its name across it. */
.narrow { font-size: 0.55rem; line-height: 1; writing-mode: vertical-rl; text-orientation: sideways; }
[aria-pressed=true] { background: #1f6275; color: #fff; }
button.sounding { background: #3cbfe3; color: #04141f; }

/* This marks the column that's being examined. */
i {
  position: absolute;
  top: -0.35rem;
  width: calc(100% / 64);
  height: 0.2rem;
  border-radius: 1px;
  background: var(--primary);
}

@media (width < 40rem) {
  button { font-size: 0.6rem; }
  .narrow { font-size: 0; }
}
