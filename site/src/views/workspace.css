main {
  flex: 1;
  min-height: 0;
}

.half, .column {
  height: 100%;
}

.column {
  display: flex;
  flex-direction: column;
}

.switch {
  display: flex;
  flex: none;
  width: auto;
  margin: 0.375rem;
}

.switch button {
  flex: 1;
}

/* Paper gets the preview alone, freed from the panes so that it can run over several sheets. */
@media print {
  .switch, .column, main :global([role=separator]), main :global(:has(> .column)) {
    display: none;
  }

  main :global(:has(.preview)) {
    display: block;
    height: auto;
    overflow: visible;
  }
}
