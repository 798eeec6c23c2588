.editor {
  flex: 1;
  min-height: 0;
  overflow-y: auto;
  background: linear-gradient(to left, var(--quiet-wash) var(--margin), transparent 0);

  /* The bands line up with the code field's rows by these two sizes. Its rows keep their height
     whatever the browser's font size is, but the space above them doesn't. */
  --row: 20px;
  --first-row: 0.5rem;
  --margin: 7rem;

  /* The field colors the notation as YAML, which only gets its comments and numbers right. */
  --code-type: var(--foreground);
  --code-string: var(--foreground);
  --code-keyword: var(--foreground);
  --code-number: var(--primary-text);
  --code-min-height: 20rem;
}

.sheet {
  position: relative;
  padding-right: var(--margin);
}

.sheet :global(.viewer-frame) {
  border: 0;
  border-radius: 0;
  outline: 0;
  box-shadow: none;
}

.gaps { --ink: var(--gap-color); }
.rests { --ink: var(--rest-color); }
.doubles { --ink: var(--double-color); }
.mistake { --ink: var(--mistake-color); }
.chosen { --ink: var(--primary-text); }

.band {
  position: absolute;
  top: calc(var(--first-row) + (var(--line) - 1) * var(--row));
  inset-inline: 0;
  height: var(--row);
  display: flex;
  justify-content: end;
  background: color-mix(in srgb, var(--ink) 7%, transparent);
  pointer-events: none;
}

.band.chosen {
  box-shadow: inset 3px 0 var(--ink);
  scroll-margin-block: 3rem;
}

.note {
  display: flex;
  align-items: center;
  justify-content: start;
  gap: 3px;
  width: auto;
  min-width: var(--margin);
  min-height: 0;
  padding: 0 0.25rem;
  pointer-events: auto;
  cursor: pointer;
}

.note span {
  padding: 0 0.35rem;
  border-radius: 0.5rem;
  background: var(--ink);
  color: var(--background);
  font-size: min(0.6875rem, 0.7 * var(--row));
  font-weight: 600;
  line-height: calc(var(--row) - 4px);
  white-space: nowrap;
}

@media (width < 600px) {
  .editor { --margin: 3.75rem; }
}
