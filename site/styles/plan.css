.plan { position: relative; flex: 1; min-height: 14rem; background: var(--ground) }

#plan {
  position: absolute;
  width: 100%;
  height: 100%;
  touch-action: none;
  user-select: none;
  cursor: grab;

  text { text-anchor: middle; dominant-baseline: central; font-size: 11px }
  .body, .lid, .cross, .ground { vector-effect: non-scaling-stroke }
}

.ground { stroke: var(--muted-foreground); stroke-dasharray: 8 6 }
.grid-line { fill: none; stroke: var(--grid) }
.shadow { fill: #000; opacity: 0.14; pointer-events: none }

.piece[data-kind="wall"] .body { fill: var(--wall) }
.piece[data-kind="plinth"] .body { fill: var(--plinth); stroke: #0004 }
.piece[data-kind="pump"] .body { fill: var(--pump); stroke: #0006 }
.piece[data-kind="pump"] text { fill: #fff }
.piece[data-kind="tank"] .body { fill: url(#copper); stroke: var(--copper-edge); stroke-width: 1.5 }
.piece[data-kind="tank"] text { fill: #33190a }
.piece[data-kind="tank"] .name { font-weight: 700 }
.lid { fill: none; stroke: var(--copper-edge); opacity: 0.35 }

/* A caption is edged in the tank's own color, so that it can be read over the cross. */
.piece.out-of-service {
  --shell: #cfccc6;

  .body { fill: var(--shell); stroke: #55514b }
  .cross { stroke: #55514b; stroke-width: 2.5 }
  text { stroke: var(--shell); stroke-width: 10; stroke-linejoin: round; paint-order: stroke }
  &.failed { --shell: #4a2412; .cross { stroke: #fff } }
}

.wall-height {
  rect { fill: var(--wall) }
  text { fill: var(--background); font-weight: 600 }
}

.scale-bar {
  position: absolute;
  left: 1rem;
  bottom: 0.75rem;
  margin: 0;
  border-bottom: 2px solid;
  color: var(--muted-foreground);
  font-size: 0.8rem;
  white-space: nowrap;
  pointer-events: none;
}
