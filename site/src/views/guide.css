.guide {
  width: min(34rem, 100vw);
  max-width: none;
}

header {
  display: flex;
  align-items: center;
  justify-content: space-between;
}

section {
  display: grid;
  gap: 0.4rem;
}

pre {
  margin: 0;
  padding: 0.625rem 0.75rem;
  overflow-x: auto;
  background: var(--chosen-wash);
  font-size: 0.8125rem;
}
