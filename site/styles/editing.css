/* It keeps its height, so that the plan doesn't jump under the pointer when something is selected. */
.workbar {
  display: grid;
  align-items: center;
  flex: none;
  min-height: 4.9rem;
  padding: 0.35rem 1rem;
  border-bottom: 1px solid var(--border);
}

.hint {
  margin: 0;
  color: var(--muted-foreground);

  strong { display: block; color: var(--foreground); font: 700 1.15rem/1.4 var(--font-heading) }
}

.inspector {
  display: flex;
  align-items: end;
  gap: 0.35rem 0.5rem;

  label { flex: 0 1 5rem; grid-template-columns: 1fr; min-width: min-content; gap: 0.1rem; color: var(--muted-foreground); font-size: 0.8rem; white-space: nowrap }
  label.name { flex: 0 100 12rem; min-width: 4rem }
  label.tick { flex: 0 0 4.25rem; grid-template-columns: auto 1fr; align-items: center; gap: 0.35rem; line-height: 1.25; white-space: normal }
  input:not([type="checkbox"]) { width: 100%; min-width: 0; padding-inline: 0.5rem 0.2rem; color: var(--foreground) }
  .buttons { display: flex; margin-left: auto }
}

.piece { outline: none; cursor: move }
.piece:hover .body { filter: brightness(1.08) }

/* A wall can be held from a few pixels away, and this shows the cursor there. */
.reach { fill: none; stroke: transparent; stroke-width: 12; vector-effect: non-scaling-stroke; pointer-events: all }
#plan .piece:focus-visible .body { stroke: var(--chosen); stroke-width: 6; stroke-dasharray: 5 4 }
.selection { fill: none; stroke: var(--chosen); stroke-width: 3; vector-effect: non-scaling-stroke; pointer-events: none }

.handle { cursor: crosshair }
.knob { fill: var(--background); stroke: var(--chosen); stroke-width: 2.5 }

.refused {
  fill: var(--escape);
  fill-opacity: 0.2;
  stroke: var(--escape);
  stroke-width: 2;
  stroke-dasharray: 6 4;
  vector-effect: non-scaling-stroke;
  pointer-events: none;
}

.sketch { fill: var(--chosen); fill-opacity: 0.3; stroke: var(--chosen); vector-effect: non-scaling-stroke }
.dimensions { fill: var(--chosen); stroke: var(--background); stroke-width: 4; paint-order: stroke; font-weight: 700 }
#plan.drawing { cursor: crosshair; * { pointer-events: none } }
.inspector .hint { flex: 1 }

.toolbox {
  position: absolute;
  z-index: 1;
  top: 5.65rem;
  left: 0.75rem;
  display: grid;
  padding: 0.2rem;
  border-radius: calc(var(--radius) * 1.5);
  background: var(--background);
  box-shadow: 0 0 0 1px var(--border), 0 2px 8px #0002;

  button { flex-direction: column; gap: 0.1rem; height: auto; padding: 0.4rem 0.5rem; font-size: 0.8rem }
  button[aria-pressed="true"] { background: var(--primary); color: var(--primary-foreground) }
  svg { width: 1.3rem; height: 1.3rem }
}
