.figures {
  display: grid;
  grid-template-columns: 1fr 1fr;
  align-items: end;
  gap: 0.4rem 0.75rem;
  margin: 0 0 0.75rem;
  padding: 0;
  list-style: none;

  label { min-width: 0; gap: 0.1rem; color: var(--muted-foreground); font-size: 0.8rem }
  input { width: 100%; min-width: 0; color: var(--foreground) }
  li { margin: 0 }
}
