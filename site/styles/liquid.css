.slab { fill: var(--slab) }
.pool { fill: var(--spirit) }
.ripple { fill: none; stroke: #fff; stroke-width: 2.5; stroke-linecap: round; opacity: 0.4 }
.film { fill: var(--spirit); opacity: 0.55 }
.lip { fill: var(--spirit); stroke: var(--spirit-edge); stroke-width: 1.5; opacity: 0.6 }
.lip.escaping { fill: var(--escape); stroke: none; opacity: 1 }
.puddle { fill: color-mix(in srgb, var(--escape) 20%, var(--ground)); stroke: var(--escape) }
.slab, .pool, .film, .lip, .puddle, .spout, .compartment, .escaped, .wall-height { pointer-events: none }

.piece.failed[data-kind="tank"] {
  .body { fill: #4a2412; stroke: var(--escape); stroke-width: 3 }
  .lid { stroke: #fff }
  text { fill: #fff }
}

.gauge { fill: none; stroke: var(--spirit) }

.spout {
  circle { fill: #7a4a00; stroke: #fff; stroke-width: 2 }
  path { fill: none; stroke: #fff; stroke-width: 2.5; stroke-linecap: round; stroke-linejoin: round }
  &.escaping circle { fill: #c8321f }
}

#plan .compartment {
  fill: var(--muted-foreground);

  &.wet { fill: light-dark(#4a2c00, #fff4dc) }
  .name { font: 700 20px var(--font-heading) }
}

#plan .escaped {
  rect { fill: #c8321f }
  text { fill: #fff; font-size: 12px; font-weight: 700 }
}

.playback {
  display: flex;
  align-items: center;
  gap: 0.75rem;
  flex: none;
  height: 3rem;
  padding: 0.25rem 1rem 0;
  border-top: 1px solid var(--border);

  strong { overflow: hidden; text-overflow: ellipsis; white-space: nowrap }
  input { flex: 1; min-width: 5rem }
  span { min-width: 3.8rem; text-align: end; white-space: nowrap }
}
