.app, .column {
  display: flex;
  flex-direction: column;
}

main {
  flex: 1;
  min-height: 0;
}

@media screen {
  .app { height: 100dvh; }
  .column { height: 100%; }
}

.bar {
  display: flex;
  align-items: center;
  gap: 0.25rem;
  flex: none;
  height: 3.25rem;
  padding: 0 0.875rem;
  background: url(/ridge.svg) bottom center / auto 100% no-repeat #10263f;
  color: white;
}

h1 {
  display: flex;
  align-items: center;
  gap: 0.625rem;
  margin: 0 auto 0 0;
  font-size: 1.0625rem;
  white-space: nowrap;
}

.mark {
  display: grid;
  place-items: center;
  width: 2rem;
  height: 2rem;
  border-radius: 0.375rem;
  background: #d52b1e;
}

/* Paper gets the preview alone, freed from the panes so that it can run over several sheets. */
@media print {
  .bar, .column, main :global([role=separator]), main :global(:has(> .column)) {
    display: none;
  }

  .app, main :global(:has(.preview)) {
    display: block;
    height: auto;
    overflow: visible;
  }
}
