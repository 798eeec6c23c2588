.totals {
  padding: 0.875rem;
  overflow-y: auto;
}
