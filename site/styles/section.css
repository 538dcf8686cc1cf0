.section {
  flex: none;
  min-height: 164px;
  overflow-x: auto;

  svg { display: block; max-width: none; mask-image: linear-gradient(transparent 2px, #000 26px) }
  p { margin: 0; padding: 4.5rem 1rem 0; color: var(--muted-foreground); text-align: center }
  text { fill: var(--foreground); font-size: 12px; text-anchor: middle; dominant-baseline: central }

  .earth { fill: var(--grid) }
  .wall, .back-wall { fill: var(--wall) }
  .back-wall { opacity: 0.3 }
  .liquid, .contents { fill: var(--spirit) }
  .shape[data-kind="tank"] { fill: color-mix(in srgb, var(--copper) 75%, var(--background)); stroke: var(--copper-edge) }
  rect[data-kind="plinth"] { fill: var(--plinth); stroke: #0004 }
  rect[data-kind="pump"] { fill: var(--pump) }
  .shape.failed { fill: #4a2412; stroke: var(--escape); stroke-width: 2 }

  .stream { fill: none; stroke: var(--spirit); stroke-width: 4; stroke-linecap: round }
  .stream.escaping { stroke: var(--escape) }
  .runoff { fill: var(--escape) }
  .extension { fill: none; stroke: var(--safe); stroke-width: 1.5; stroke-dasharray: 3 2 }

  .wall-label, .needed { stroke: var(--background); stroke-width: 3; paint-order: stroke; font-weight: 600 }
  .wall-label.beside { text-anchor: end; translate: -10px }
  .needed { fill: var(--safe); text-anchor: start }
  .lost { fill: var(--escape); font-weight: 700 }
}
