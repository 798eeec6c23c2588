.totals {
  padding: 0.875rem;
  overflow-y: auto;
}

/* This lets all the columns fit beside the notation on a laptop. In a narrower window the rows are
   cards, whose padding holds their labels. */
@media (width > 48rem) {
  .totals :global(tr > :not(:first-child, :last-child)) { padding-inline: 0.375rem; }
}

.totals :global(.wrap) {
  overflow-wrap: anywhere;
}
