main {
  flex: 1;
  min-height: 0;
}

.half, .column {
  height: 100%;
}

.column {
  display: flex;
  flex-direction: column;
}

.switch {
  display: none;
  flex: none;
  width: auto;
  margin: 0.375rem;
}

.switch button {
  flex: 1;
}

/* One pane fills a narrow window, even if it was collapsed in a wide one. */
@media screen and (width < 1000px) {
  .switch { display: flex; }
  main :global(:has(> * > .half)) { display: block; }
  main :global(:has(> .half)) { display: block !important; min-width: 0; height: 100%; }
  main :global(:has(> .behind)), main > :global(* > [role=separator]) { display: none !important; }
}

/* Paper gets the preview alone, freed from the panes so that it can run over several sheets. */
@media print {
  .switch, .column, main :global([role=separator]), main :global(:has(> * > .column)) {
    display: none;
  }

  main :global(:has(.preview)) {
    display: block;
    height: auto;
    overflow: visible;
  }
}
