// The spill, as it's drawn on the plan.
import ../rules/basin { microns_per_cm }
import ../rules/item { Item, site }
import ../rules/layout { is_divided }
import ../rules/network { Crossing, outside }
import ../rules/rect { Rect }
import ../state/camera
import ../state/document
import ../state/scenario
import ../words { depth, liters }
import ./pieces { Outline, Pinned }
import ./spots { Spout, clearing, path_of, spout }

// Liquid is drawn spreading across a floor until it's this deep, in micrometers.
const spread_depth = 120_000.0

live layout = scenario.survey.layout
live terrain = scenario.survey.terrain

live floors: List<List<Rect>> =
  @layout.floors.map(cells => cells.map(cell => @layout.grid.rect_of(cell)))

live compartments = @layout.compartments()

live levels = scenario.spill?.levels else List.filled(@floors.size, 0)
live crossings = scenario.spill?.crossings else []
live escaped = scenario.spill?.escaped else 0

live middle = (document.yard.extent() else site).center()

fn spout_of(crossing: Crossing) -> Spout { spout(@terrain.lips(crossing), @middle) }

// Where the liquid comes into a basin: over a wall, or out of the tank.
fn inlet(basin: Int) -> Spout? {
  if @crossings.first_where(it => it.to == basin) is some(crossing) { return spout_of(crossing) }

  trial = try scenario.trial
  if trial.leak.basin == basin { Spout { at: trial.tank.rect.center(), turn: 90 } } else { none }
}

pub view Floors() {
  for basin in @compartments { <Floor basin={basin} floor={@floors[basin]}/> }
}

view Floor(basin: Int, floor: [Rect]) {
  live path = path_of(floor)
  live extent = rect.around(floor) else floor[0]
  live source = inlet(basin)

  <path class="slab" d={@path}/>

  level = F64(@levels.get(basin) else return)
  (x, y) = @source?.at else return
  reach = F64(@extent.width + @extent.depth)
  spread = if @crossings.any(it => it.from == basin) or not scenario.is_leaking {
    1.0
  } else {
    min(level / spread_depth, 1.0)
  }

  if level > 0.0 {
    <clipPath id="wet-{basin}"><circle cx={x} cy={y} r={reach * spread}/></clipPath>
    <g class="pool" data-basin={scenario.label_of(basin)} clip-path="url(#wet-{basin})">
      <path d={@path} fill-opacity={min(0.4 + level / 1_400_000.0, 0.95)}/>
      <path d={@path} fill="url(#ripples)"/>
    </g>
  }
}

fn is_covered(plinth: Item, basin: Int) -> Bool { @levels[basin] > plinth.height * microns_per_cm }

fn covered_parts(plinth: Item) -> List<Rect> {
  basins = List.filled_by(@floors.size, it => it).filter(it => is_covered(plinth, it))
  basins.flat_map(it => @floors[it]).filter(it => plinth.rect.contains(it))
}

// The liquid that's on top of something: a wall that it's crossing, or a wall or plinth it covers.
pub view Overflow() {
  <path class="film" d={path_of(@terrain.covered(@levels))}/>
  for plinth in document.yard.all(:plinth) {
    if is_divided(@layout.barriers, plinth) {
      <path class="film" d={path_of(covered_parts(plinth))}/>
    } else if is_covered(plinth, @layout.basin_of(plinth)) {
      <Outline class="film" item={plinth}/>
    }
  }
  for crossing in @crossings key crossing.to {
    <path
      class="lip"
      class.escaping={crossing.to == outside}
      d={path_of(@terrain.lips(crossing).map(it => it.rect))}
    />
  }
}

// Its size only hints at the amount, since nothing is known about the ground outside.
live puddle_radius = {
  least = if scenario.trial is some(it) and it.leak.basin == outside {
    F64(it.tank.rect.width) * 0.5
  } else {
    0.0
  }

  least + 50.0 + min(F64(@escaped).sqrt() * 2.0, 170.0)
}

pub view Puddle() {
  if @escaped == 0 { return }

  Spout { at, turn } = inlet(outside) else return

  <path
    class="puddle"
    transform="translate({at.0} {at.1}) rotate({turn}) scale({@puddle_radius / 100.0})"
    d="M0-120C25-150 62-128 64-92S112-62 102-20 112 44 78 66 62 134 22 132-30 90-62 72-92 20-84-16-80-62-48-78-20-96 0-120z"
  />
}

pub view SpillLabels() {
  live obstacles = document.yard.items.map(item => item.rect)

  for basin in @compartments {
    <FloorLabel basin={basin} floor={@floors[basin]} obstacles={@obstacles}/>
  }
  for crossing in @crossings key crossing.to {
    Spout { at, turn } = spout_of(crossing)
    <Pinned class="spout" class.escaping={crossing.to == outside} at={at} turn={turn}>
      <title>"From {scenario.label_of(crossing.from)} to {scenario.label_of(crossing.to)}"</title>
      <circle r="13"/>
      <path d="M-7 0H6M1-6 7 0 1 6"/>
    </Pinned>
  }
  if @escaped > 0 and inlet(outside) is some(exit) { <EscapeLabel exit={exit}/> }
}

// On a narrow plan there's only room for it along the wall.
view EscapeLabel(exit: Spout) {
  text = "{liters(@escaped)} out"
  width = F64(text.size) * 6.4 + 12.0
  is_sideways = exit.turn % 180 == 0
  is_turned = is_sideways and camera.is_narrow
  gap = (if is_sideways and not is_turned { width / 2.0 + 16.0 } else { 27.0 }) * camera.pixel
  reach = if @crossings.is_empty() { @puddle_radius * 0.8 } else { gap }
  angle = F64(exit.turn).to_radians()

  <Pinned
    class="escaped"
    at={(exit.at.0 + angle.cos() * reach, exit.at.1 + angle.sin() * reach)}
    turn={if is_turned { -90 } else { 0 }}
  >
    <rect x={-width / 2.0} y="-10" width={width} height="20" rx="10"/>
    <text>{text}</text>
  </Pinned>
}

view FloorLabel(basin: Int, floor: [Rect], obstacles: [Rect]) {
  live spot = clearing(floor, obstacles)

  level = @levels.get(basin) else return
  has_depth = level > 0 and F64(@spot.room) / camera.pixel > 36.0

  <Pinned class="compartment" class.wet={level > 0} at={@spot.at}>
    <text class="name" y={if has_depth { -8 } else { 0 }}>
      {scenario.label_of(basin)}
    </text>
    if has_depth { <text y="11">"{depth(level)} deep"</text> }
  </Pinned>
}
