.schedule {
  display: flex;
  flex-direction: column;
  min-height: 0;
}

header {
  display: flex;
  flex-wrap: wrap;
  align-items: center;
  gap: 0.5rem;
  padding: 0.625rem 0.875rem;
}

select {
  width: auto;
  max-width: 100%;
  font-weight: 700;
}

header p {
  margin-right: auto;
}

.calendar {
  display: grid;
  grid-template-columns: repeat(auto-fill, minmax(min(100%, 32rem), 1fr));
  gap: 1.25rem;
  padding: 0 0.875rem 1rem;
  overflow-y: auto;
  scroll-padding-block: 4rem;
}

h3 {
  margin-bottom: 0.25rem;
  font-size: 0.9375rem;
}

.weeks {
  display: grid;
  grid-template-columns: repeat(7, minmax(0, 1fr));
  gap: 3px;
}

.square {
  --inset: 0.3rem;
  position: relative;
  display: grid;
  align-content: start;
  justify-content: start;
  gap: 0;
  min-height: 3.375rem;
  padding: 0.2rem var(--inset);
  border-radius: 5px;
  background: var(--fill);
  color: var(--ink);
  font-size: 0.6875rem;
  line-height: 1.35;
  text-align: start;
  white-space: normal;
  cursor: pointer;
}

.square:first-of-type {
  grid-column-start: var(--first-column);
}

.square.duty-off {
  box-shadow: inset 0 0 0 1px var(--border);
}

.square:hover, .square[aria-pressed=true] {
  outline: 2px solid var(--primary-text);
}

.square span {
  overflow-wrap: anywhere;
}

.square b {
  font-size: 0.8125rem;
}

.square .short-rest-text {
  justify-self: start;
  padding: 0 0.2rem 0.15rem;
  border-radius: 3px;
  background: var(--background);
}

/* Each shift of a double has its own color, and all of the square's width. */
.square:has(.shift) {
  grid-template-columns: 100%;
}

.shift {
  display: grid;
  margin: 0 calc(-1 * var(--inset)) 2px;
  padding: 0.1rem var(--inset);
  border-radius: 5px;
  background: var(--fill);
  color: var(--ink);
}

@container (width < 28rem) {
  .weeks { gap: 2px; }
  .square { --inset: 0.15rem; font-size: 0.625rem; }
}

@media print {
  .weeks .square { outline: 0; }
  .schedule, .calendar { display: block; overflow: visible; }
  section { margin-bottom: 1rem; break-inside: avoid; print-color-adjust: exact; }
  select { padding: 0; border: 0; background: none; font-size: 1.5rem; appearance: none; }
  header button { display: none; }
}
