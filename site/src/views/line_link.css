.quoted {
  display: flex;
  align-items: baseline;
  justify-content: space-between;
  gap: 0.5rem;
  padding: 0.25rem 0.5rem;
  border-radius: 4px;
  background: var(--chosen-wash);
  font-size: 0.75rem;
}

.quoted span {
  flex: none;
}

code {
  padding: 0;
  background: none;
  font-size: 0.6875rem;
  overflow-wrap: anywhere;
  text-wrap: wrap;
}

.overruled {
  background: var(--quiet-wash);
  color: var(--muted-foreground);
}

.overruled code {
  text-decoration: line-through;
}
