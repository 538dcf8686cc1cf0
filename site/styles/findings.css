.findings {
  grid-area: findings;
  display: flex;
  flex-direction: column;
  gap: 1rem;
  padding: 1rem 1.25rem;
  overflow-y: auto;
  border-left: 1px solid var(--border);
  font-variant-numeric: tabular-nums;

  h2 { margin: 0 0 0.5rem; font-size: 1.15rem; overflow-wrap: anywhere }
}

.ledger {
  container-type: inline-size;

  .in-tank, [data-tone="in-tank"] { --tone: light-dark(#6b3a1e, #b9774a) }
  .held, [data-tone="held"] { --tone: var(--spirit) }
  .lost, [data-tone="lost"] { --tone: var(--escape) }

  details { margin: 0; padding: 0; border: 0 }
  summary { display: block; min-height: 0; padding: 0; font-weight: inherit; cursor: pointer }
  summary::before, summary::after { content: none }
  summary:hover { background: var(--muted) }
}

.shares {
  display: flex;
  height: 0.9rem;
  margin-bottom: 0.4rem;
  overflow: hidden;
  border-radius: 4px;

  i { background: var(--tone); box-shadow: -2px 0 var(--background) }
}

.line {
  display: flex;
  align-items: baseline;
  gap: 0.5rem;
  padding: 0.25rem 0;
  white-space: nowrap;

  &::before { content: ""; width: 0.65rem; height: 0.65rem; border-radius: 2px; background: var(--tone) }
  small { color: var(--muted-foreground) }
  b { margin-left: auto; font-weight: 500 }
  &[data-tone="lost"]:not(.nothing) { color: var(--escape); font-weight: 700; b { font-weight: 700 } }
  &[data-tone="total"] { margin-top: 0.25rem; border-top: 1px solid var(--border); b { font-weight: 700 } }
}

summary .line small::after { content: " · working ▸"; color: var(--primary-text) }
[open] > summary .line small::after { content: " · working ▾" }

@container (width < 22rem) {
  summary .line small::after { content: " ▸" }
  [open] > summary .line small::after { content: " ▾" }
}

.working {
  margin: 0.1rem 0 0.5rem 1.15rem;
  padding: 0.4rem 0.7rem;
  border-radius: var(--radius);
  background: var(--muted);
  font-size: 0.9em;
  list-style: none;

  li { display: flex; justify-content: space-between; gap: 1rem; margin: 0; padding: 0.1rem 0 }
  li > :last-child { white-space: nowrap }
  li:last-child { border-top: 1px solid var(--border); font-weight: 600 }
}

.verdict {
  --tone: var(--muted-foreground);
  padding: 0.85rem 1rem;
  border-radius: calc(var(--radius) * 1.5);
  outline: none;
  background: color-mix(in srgb, var(--tone) 9%, var(--background));
  box-shadow: inset 0 0 0 1px color-mix(in srgb, var(--tone) 30%, transparent);

  &.escapes { --tone: var(--escape) }
  &.holds { --tone: var(--safe) }
  h2 { margin: 0.2rem 0 0.35rem; font-size: 1.5rem; line-height: 1.15 }
  p { margin: 0 }
  strong { white-space: nowrap }
  .eyebrow { display: flex; align-items: center; gap: 0.4rem; color: var(--tone); font-weight: 600 }
  .row:not(:empty) { margin-top: 0.7rem }
}

.ranking {
  :is(th, td) { height: 2.3rem; min-width: 0; padding: 0 0.5rem }
  tr:has([aria-current="true"]) { --row-background: color-mix(in srgb, var(--spirit) 20%, var(--background)) }
  .row-link { overflow-wrap: anywhere; white-space: normal }
}

.caveat { margin: auto 0 0; color: var(--muted-foreground); font-size: 0.85rem }
