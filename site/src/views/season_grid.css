.scroller {
  /* The headings leave room for five days and a scroll bar. */
  --names: min(7.5rem, 100cqw - 5.5 * var(--day));
  flex: 1;
  min-height: 0;
  overflow: auto;
  contain: strict;
  scroll-padding-inline: calc(var(--names) + 2 * var(--day)) calc(2 * var(--day));
}

.sheet {
  position: relative;
  width: calc(var(--names) + var(--days) * var(--day));
}

.chosen {
  position: absolute;
  inset: 0 auto 0 var(--names);
  width: var(--day);
  border-radius: 4px;
  background: color-mix(in srgb, var(--primary) 8%, transparent);
  box-shadow: 0 0 0 1.5px var(--primary-text);
  translate: calc(var(--column) * var(--day));
  will-change: translate;
  pointer-events: none;
}

table {
  display: table;
  table-layout: fixed;
  width: 100%;
  border-collapse: separate;
  border-spacing: 0;
  font-size: 0.75rem;
}

col.names { width: var(--names); }
col.weekend { background: var(--quiet-wash); }

th, td {
  padding: 1.5px;
  border: 0;
  color: var(--foreground);
  font-size: inherit;
  text-align: center;
  white-space: nowrap;
}

/* Only the cells that need it are positioned, since thousands of layers are slow to paint. */
td.changed, td.underlined {
  position: relative;
}

thead {
  position: sticky;
  top: 0;
  z-index: 3;
  background: var(--background);
  box-shadow: 0 1px var(--border);
}

tbody th, .corner {
  position: sticky;
  left: 0;
  z-index: 2;
  padding: 0.25rem 0.25rem 0.25rem 0.875rem;
  background: var(--background);
  box-shadow: 1px 0 var(--border);
  font-size: 0.8125rem;
  font-weight: 500;
  line-height: 1.1;
  text-align: start;
  white-space: normal;
  text-wrap: balance;
  overflow-wrap: anywhere;
}

small {
  color: var(--muted-foreground);
  font-weight: 400;
}

.months th {
  overflow: clip;
  box-shadow: inset 1px 0 var(--border);
  font-weight: 700;
  text-align: start;
}

.months span {
  position: sticky;
  left: var(--names);
  padding: 0 0.5rem;
}

.days button {
  display: block;
  width: 100%;
  min-height: 0;
  padding: 2px 0;
  border-radius: 4px;
  font-weight: 600;
  line-height: 1.2;
  text-align: center;
}

.days button:hover {
  background: var(--chosen-wash);
}

.days button[aria-pressed=true] {
  background: var(--primary);
  color: var(--primary-foreground);
  --muted-foreground: currentColor;
}

.days button, td span {
  cursor: pointer;
}

.days small {
  display: block;
  font-size: 0.625rem;
}

td span {
  display: block;
  border-radius: 4px;
  background: var(--fill);
  color: var(--ink);
  font-weight: 600;
  line-height: 1.25rem;
}

/* A tile stays by its dot in a row that a double or a long name has made taller. */
.duties > *, .covers > * {
  vertical-align: top;
}

/* A double's shifts are stacked, so that each keeps its full width. */
td span + span {
  margin-top: 1px;
}

td.framed {
  border-radius: 5px;
  background: var(--double-color);
  box-shadow: 0 0 0 1px var(--double-color);
}

.covers {
  --fill: light-dark(#e3f3e8, #173323);
  --ink: light-dark(#1c5c34, #9bdcb0);
  font-size: 0.6875rem;
}

.covers .gap {
  --fill: var(--gap-color);
  --ink: var(--background);
}

.idle {
  --fill: transparent;
  --ink: var(--muted-foreground);
}

.spare > * {
  color: var(--muted-foreground);
}

.duties button {
  display: block;
  min-height: 0;
  padding: 0;
  line-height: inherit;
  text-align: start;
  white-space: inherit;
  cursor: pointer;
}

.duties button:hover {
  text-decoration: underline;
}

.crew td {
  background: var(--background);
}

.crew th {
  padding-block: 0.5rem 0.125rem;
  color: var(--muted-foreground);
  font-size: 0.625rem;
  font-weight: 700;
  letter-spacing: 0.08em;
  text-transform: uppercase;
}

/* The underline reaches back to the shift before the rest. */
.short-rest {
  position: absolute;
  z-index: 1;
  right: 2px;
  bottom: -1px;
  width: calc((var(--reach) + 1) * var(--day) - 4px);
  height: 6px;
  border-bottom: 4px solid var(--rest-color);
}

/* With no double to pass under, it stays by its tiles, however many lines the name takes. */
.duties:not(.stacked) .short-rest {
  bottom: auto;
  margin-top: -3.5px;
}

td:hover span {
  outline: 1px solid var(--primary-text);
}

td.traced span {
  outline: 2px solid var(--primary-text);
}

tr.traced th {
  background: var(--chosen-wash);
}

@media print {
  .scroller { contain: none; print-color-adjust: exact; }
}
