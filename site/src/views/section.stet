// The spill's route from the side, unrolled into a line from the failed tank to the outside.
import ../rules/basin { microns_per_cm }
import ../rules/network { outside }
import ../rules/spill { Spill }
import ../state/camera
import ../state/document
import ../state/scenario
import ../words { depth, liters, meters }
import ./bays { Bay, Shape, Span, bays, wall_width }

const height = 164.0
const ground = 138.0
const left_margin = 20.0
const outside_width = 104.0

live space = Span { left: left_margin, width: camera.size.0 - left_margin - outside_width }

live route: List<Bay> = if scenario.trial is some(it) {
  bays(document.yard, scenario.survey, it, @space)
} else {
  []
}

live needed: Int? = if scenario.trial is some(it) { scenario.remedy_for(it)?.height } else { none }

// Heights are stretched so that the walls fill the drawing, and the tanks run off the top.
live pixels_per_cm =
  92.0 / F64(max(@route.map(bay => Int(bay.exit.height)).max() else 1, @needed else 0))

fn y_of(cm: F64) -> F64 { max(0.0, ground - cm * @pixels_per_cm) }

fn in_cm(microns: Int) -> F64 { F64(microns) / F64(microns_per_cm) }

pub view Section() {
  <div class="section">
    if scenario.spill is some(spill) and @route.last() is some(last) {
      width = max(last.span.right() + wall_width + outside_width, camera.size.0).floor()
      <svg
        viewBox="0 0 {width} {height}"
        width={width}
        height={height}
        role="img"
        aria-label="The spill's route, from the side"
      >
        <Column
          class="back-wall"
          span={Span { left: left_margin - wall_width, width: wall_width }}
          top={ground / @pixels_per_cm}
        />
        for bay in @route { <Compartment bay={bay} spill={spill}/> }
        <rect class="earth" y={ground} width={width} height={height - ground}/>
        for bay in @route { <Exit bay={bay} spill={spill}/> }
        <Beyond last={last} escaped={spill.escaped}/>
      </svg>
    } else {
      <p>"When a tank fails inside a bund, its spill is shown here from the side."</p>
    }
  </div>
}

// `base` and `top` are in centimeters.
view Column(span: Span, top: F64, base: F64 = 0.0, ...rect) {
  <rect x={span.left} y={y_of(top)} width={span.width} height={y_of(base) - y_of(top)} .../>
}

view Compartment(bay: Bay, spill: Spill) {
  level = in_cm(spill.levels.get(bay.basin) else return)

  <Column class="liquid" span={bay.span} top={level}/>
  for shape in bay.shapes key shape.item.id {
    <Standing shape={shape} in_tank={spill.in_tank}/>
  }
}

view Standing(shape: Shape, in_tank: Int) {
  Shape { item, span, base } = shape
  has_failed = scenario.trial?.tank.id == item.id

  <Column
    class="shape"
    class.failed={has_failed}
    data-kind={item.kind.name}
    span={span}
    base={F64(base)}
    top={F64(base + item.height)}
  />
  if has_failed {
    inside = Span { left: span.left + 2.0, width: max(0.0, span.width - 4.0) }
    <Column
      class="contents"
      span={inside}
      base={F64(base)}
      top={F64(base) + F64(in_tank) * 1_000.0 / F64(item.area())}
    />
  }
}

// The wall at the end of a bay, anything that's pouring over it, and the bay's labels.
view Exit(bay: Bay, spill: Spill) {
  level = spill.levels.get(bay.basin) else return
  beyond = spill.levels.get(bay.exit.to) else return
  wall = Span { left: bay.span.right(), width: wall_width }
  top = F64(bay.exit.height)
  edge = scenario.survey.layout.edge_at(bay.exit)

  <Column class="wall" data-kind={edge?.kind.name} span={wall} top={top}/>
  if in_cm(level) > top {
    <Column class="liquid over" span={wall} base={top} top={in_cm(level)}/>
  } else if spill.crossings.has(bay.exit) {
    <path
      class="stream"
      class.escaping={bay.exit.to == outside}
      d="M{wall.left - 3.0} {y_of(top) - 1.0}h13q11 0 12 {y_of(in_cm(beyond)) - y_of(top) + 1.0}"
    />
  }

  is_last = bay.exit.to == outside
  surface = scenario.surface_of(bay.basin)
  microns = surface.depth(level)

  <text
    class="wall-label"
    class.beside={is_last and @needed is not none}
    x={wall.middle()}
    y={y_of(top) - 11.0}
  >
    // The liquid may leave from an earlier bay, which is by then one pool with this one.
    if bay.exit.from != bay.basin { "from {scenario.label_of(bay.exit.from)}, " }
    {meters(bay.exit.height)}
  </text>
  <text class="bay-label" x={bay.span.middle()} y={ground + 14.0}>
    {scenario.label_of(bay.basin)}
    if microns > 0 {
      " · {depth(microns)}"
      if bay.span.width > 100.0 { " deep" }
    } else if surface is :compartment(_) {
      " · dry"
    }
  </text>
}

view Beyond(last: Bay, escaped: Int) {
  wall = Span { left: last.span.right(), width: wall_width }

  if @needed is some(cm) and cm > last.exit.height {
    <Column class="extension" span={wall} base={F64(last.exit.height)} top={F64(cm)}/>
    <text class="needed" x={wall.right() + 6.0} y={y_of(F64(cm)) - 4.0}>"{meters(cm)} needed"</text>
  }
  if escaped > 0 {
    <rect
      class="runoff"
      x={wall.right()}
      y={ground - 4.0}
      width={outside_width - 14.0}
      height="4"
      rx="2"
    />
  }
  <text
    class="bay-label"
    class.lost={escaped > 0}
    x={wall.right() + outside_width / 2.0 - 4.0}
    y={ground + 14.0}
  >
    if escaped > 0 { "{liters(escaped)} out" } else { "Outside" }
  </text>
}
