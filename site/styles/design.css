.figures {
  display: grid;
  grid-template-columns: 1fr 1fr;
  align-items: end;
  gap: 0.4rem 0.75rem;
  margin: 0 0 0.75rem;
  padding: 0;
  list-style: none;

  label { min-width: 0; gap: 0.1rem; color: var(--muted-foreground); font-size: 0.8rem }
  input { width: 100%; min-width: 0; color: var(--foreground) }
  li { margin: 0 }
}

.verdict .design-result {
  display: flex;
  align-items: center;
  gap: 0.4rem;
  margin: 0.75rem -1rem -0.85rem;
  padding: 0.55rem 1rem;
  border-radius: 0 0 calc(var(--radius) * 1.5) calc(var(--radius) * 1.5);
  --tone: var(--safe);
  background: color-mix(in srgb, var(--tone) 12%, var(--background));
  box-shadow: inset 0 0 0 1px color-mix(in srgb, var(--tone) 30%, transparent);
  color: var(--tone);
  font-weight: 600;

  &.fails { --tone: var(--escape) }
  &.idle { --tone: var(--muted-foreground) }
  svg { flex: none }
}

.design .alert { margin: 0 0 0.75rem; overflow-wrap: anywhere }

.design .bund {
  padding: 0.6rem 0;
  border-top: 1px solid var(--border);
  outline: none;

  h3 { display: flex; justify-content: space-between; gap: 1rem; margin: 0; font: 600 1rem/1.4 var(--font-sans) }
  h3 b { color: var(--safe); font-weight: inherit; white-space: nowrap }
  &.short h3 b { color: var(--escape) }
  p { margin: 0.1rem 0 0; overflow-wrap: anywhere }
  strong { white-space: nowrap }
  button { margin: 0.4rem 0 0.2rem }
  details { margin: 0; padding: 0; border: 0 }
  summary { width: fit-content; min-height: 0; padding: 0.2rem 0; color: var(--primary-text); font-weight: inherit }
  .working { margin: 0.25rem 0 0 }
}
