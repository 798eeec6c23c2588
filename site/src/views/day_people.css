.person {
  display: grid;
  gap: 0.2rem;
  padding-block: 0.5rem;
}

.person + .person {
  border-top: 1px solid var(--border);
}

.summary, .cycle {
  display: flex;
  align-items: center;
  gap: 0.5rem;
}

.post, .position {
  flex: 1 0 auto;
  max-width: 70%;
  margin-right: auto;
}

.shift {
  display: flex;
  flex-wrap: wrap;
  gap: 0 0.5rem;
}

.name {
  min-width: 3.5rem;
  padding-inline: 0.5rem;
  border-radius: 4px;
  background: var(--fill);
  color: var(--ink);
  font-weight: 600;
}

.position, .rest, .double {
  font-size: 0.75rem;
}

.beads {
  display: flex;
  flex-wrap: wrap;
  justify-content: end;
  gap: 4px;
}

.beads i {
  width: 10px;
  height: 10px;
  border-radius: 50%;
  background: var(--fill);
  box-shadow: inset 0 0 0 1px color-mix(in srgb, var(--foreground) 25%, transparent);
}

.beads .here {
  outline: 2px solid var(--foreground);
  outline-offset: 1px;
}
