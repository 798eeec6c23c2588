.preview {
  display: flex;
  flex-direction: column;
  container-type: inline-size;
  height: 100%;
}

header {
  display: flex;
  flex: none;
  align-items: center;
  justify-content: space-between;
  gap: 1rem;
  padding-inline: 0.875rem;
  box-shadow: inset 0 -1px var(--border);
}

header p {
  font-size: 0.8125rem;
}

.beside {
  display: flex;
  flex: 1;
  min-height: 0;
}

.main {
  display: flex;
  flex: 1;
  flex-direction: column;
  min-width: 0;
  min-height: 0;
  overflow: hidden;
}

/* With no room beside the rota, the day goes under it. */
@container (width < 42rem) {
  .beside { flex-direction: column; }
  .has-day .legend { display: none; }
}

.paused {
  padding: 0.625rem 0.875rem;
  background: var(--mistake-wash);
  color: var(--mistake-color);
  font-weight: 600;
}

.legend {
  display: flex;
  flex-wrap: wrap;
  gap: 0.25rem 0.75rem;
  padding: 0.5rem 0.875rem;
  border-top: 1px solid var(--border);
  color: var(--muted-foreground);
  font-size: 0.75rem;
}

.legend li {
  display: flex;
  align-items: center;
  gap: 0.3rem;
}

.legend b {
  position: relative;
  min-width: 1.125rem;
  height: 1.125rem;
  border-radius: 4px;
  background: var(--fill, var(--muted));
  color: var(--ink);
  font-size: 0.6875rem;
  line-height: 1.125rem;
  text-align: center;
}

.legend .framed {
  box-shadow: inset 0 0 0 2.5px var(--double-color);
}

@media print {
  .preview, .beside, .main { display: block; height: auto; overflow: visible; }
  header, .preview :global(:is(.cable, .day)) { display: none; }
}
