.day {
  display: flex;
  flex: none;
  flex-direction: column;
  width: 21.5rem;
  border-left: 1px solid var(--border);
  background: var(--card);
  font-size: 0.8125rem;
}

@container (width < 42rem) {
  .day {
    width: auto;
    height: 62%;
    border-top: 1px solid var(--border);
    border-left: 0;
  }
}

header {
  display: flex;
  align-items: center;
  padding: 0.5rem 0.5rem 0.5rem 0.875rem;
  border-bottom: 1px solid var(--border);
}

h2 {
  flex: 1;
  font-size: 1rem;
}

.body {
  display: grid;
  flex: 1;
  align-content: start;
  gap: 1rem;
  padding: 0.75rem 0.875rem;
  overflow-y: auto;

  /* Without this, each change here lays out the whole grid beside it again. */
  contain: strict;
}

.clocks {
  padding: 0.375rem 0.5rem;
  border-radius: 4px;
  background: var(--rest-wash);
}

.lifts, li {
  display: grid;
  gap: 0.3rem;
}

li {
  padding-block: 0.15rem;
}

li.gap {
  margin: 0.2rem -0.5rem;
  padding: 0.4rem 0.5rem;
  border-radius: 6px;
  background: var(--gap-wash);
}

.cover {
  display: grid;
  grid-template-columns: 7.5rem 2.5rem 1fr;
  overflow-wrap: anywhere;
}

.cause {
  display: flex;
  flex-wrap: wrap;
  align-items: baseline;
  gap: 0.3rem;
  font-size: 0.75rem;
}
