.dial { position: relative; display: grid; gap: 0.125rem }

label {
  display: flex;
  align-items: center;
  justify-content: space-between;
  gap: 0.5rem;
}

.entry { display: flex; align-items: center; gap: 0.375rem }

.entry input {
  width: 3.25rem;
  min-height: 1.875rem;
  padding: 0 0.5rem;
  font-variant-numeric: tabular-nums;
  text-align: end;
}

.unit { width: 1.125rem; color: var(--muted-foreground); font-weight: 400 }

input[type="range"] { width: 100%; height: 1.25rem; min-height: 0; margin: 0 }

small { color: var(--muted-foreground); font-size: 0.8125rem; line-height: 1.35 }

/* A refusal appears as a press elsewhere begins, so it mustn't move or shield what's pressed. */
small[role="alert"] {
  position: absolute;
  z-index: 2;
  inset: 1.875rem 0 auto;
  padding: 0.25rem 0.5rem;
  border: 1px solid var(--bad);
  border-radius: 8px;
  background: var(--panel);
  color: var(--bad);
  pointer-events: none;
}

@media print {
  input[type="range"], small[role="alert"] { display: none }
}
