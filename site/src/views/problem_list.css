.problems {
  display: flex;
  flex-direction: column;
  flex: none;
  height: clamp(7rem, 20dvh, 15rem);
  border-top: 1px solid var(--border);
  font-size: 0.8125rem;
}

header {
  display: flex;
  justify-content: space-between;
  padding: 0.4rem 0.875rem;
  background: var(--quiet-wash);
}

h2 {
  font-size: inherit;
  line-height: inherit;
}

/* On a short screen, the button would take most of the list's room. */
.problems:has(.call-in) {
  min-height: 10rem;
}

.call-in {
  display: flex;
  align-items: center;
  gap: 0.625rem;
  padding: 0 0.875rem 0.4rem;
  background: var(--quiet-wash);
  font-size: 0.75rem;
}

.call-in button {
  flex: none;
}

ul {
  overflow-y: auto;
}

.problem, .mistake {
  display: flex;
  align-items: baseline;
  gap: 0.625rem;
  padding: 0.25rem 0.875rem;
}

li :global(button) {
  flex: none;
}

.problem {
  flex-wrap: wrap;
  justify-content: end;
  row-gap: 0;
}

.mistake {
  background: var(--mistake-wash);
}

.date {
  flex: none;
  width: 5.25rem;
  justify-content: start;
  text-align: start;
}

.description {
  flex: auto;
}

.all-clear {
  display: flex;
  align-items: center;
  gap: 0.5rem;
  padding: 0.875rem;
  color: light-dark(#166534, #86efac);
}
