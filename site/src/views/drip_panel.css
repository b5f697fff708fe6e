.numbers { display: flex; flex-wrap: wrap; gap: 4px; }

.numbers button {
  width: 1.6rem;
  height: 1.6rem;
  min-height: 0;
  padding: 0;
  border-radius: 50%;
  background: #14404f;
  font-size: 0.75rem;
  font-weight: 600;
  text-align: center;
}

.numbers [aria-pressed=true] { background: #bdf4ff; color: #04141f; }
.schedule { min-height: 2lh; }
.actions { display: flex; justify-content: space-between; gap: 0.5rem; }
