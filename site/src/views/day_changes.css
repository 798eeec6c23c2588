.stand-ins {
  display: flex;
  flex-wrap: wrap;
  gap: 0.3rem;
  font-size: 0.75rem;
}

.stand-ins button {
  border: 1px solid var(--border);
  background: var(--card);
  font-size: inherit;
}

.stand-ins button:hover {
  border-color: var(--primary-text);
}

.duty {
  display: inline-flex;
  align-items: center;
  gap: 0.15rem;
  width: auto;
  min-height: 1.5rem;
  padding: 0 0.5rem;
  border-radius: 4px;
  background: var(--fill);
  color: var(--ink);
  font-weight: 600;
}

.duty.double {
  --fill: var(--muted);
  --ink: var(--foreground);
}

.add {
  display: inline-grid;
  flex: none;
  place-items: center;
  width: 1.5rem;
  min-height: 1.5rem;
  padding: 0;
  border: 1px solid var(--border);
  border-radius: 4px;
  color: var(--muted-foreground);
}
