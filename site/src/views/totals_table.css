.totals {
  padding: 0.875rem;
  overflow-y: auto;
}

/* This lets all the columns fit beside the notation on a laptop. */
.totals :global(tr > :not(:first-child, :last-child)) {
  padding-inline: 0.375rem;
}

.totals :global(.wrap) {
  overflow-wrap: anywhere;
}
