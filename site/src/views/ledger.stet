// Where every liter of the failed tank is.
import ../rules/basin { microns_per_cm }
import ../rules/survey { Trial }
import ../state/document
import ../state/scenario
import ../words { depth, liters, meters, place, square_meters }

// The basins that the spill gets to, in the order that it does. The top of a plinth or a pump
// is left out if the spill only runs over it.
fn wet_basins(trial: Trial) -> List<Size> {
  route = [trial.leak.basin] + trial.spill.crossings.map(it => it.to)
  route.filter(basin => match scenario.surface_of(basin) {
    :open_ground => false
    :compartment(_) => true
    :top(_, _) => trial.spill.held[basin] > 0
  })
}

pub view Ledger() {
  trial = scenario.trial else return
  spill = scenario.spill else return

  <section class="ledger">
    <h2>"If {trial.tank.name} fails"</h2>
    <div class="shares" aria-hidden="true">
      <i class="in-tank" style.flex-grow={spill.in_tank}></i>
      for basin in wet_basins(trial) { <i class="held" style.flex-grow={spill.held[basin]}></i> }
      <i class="lost" style.flex-grow={spill.escaped}></i>
    </div>
    <Line
      tone="in-tank"
      label={if scenario.is_leaking { "Still in the tank" } else { "Left in the tank" }}
      amount={spill.in_tank}
    />
    for basin in wet_basins(trial) {
      surface = scenario.surface_of(basin)
      <details>
        <summary>
          <Line
            tone="held"
            label={place(surface)}
            note="{depth(surface.depth(spill.levels[basin]))} deep"
            amount={spill.held[basin]}
          />
        </summary>
        <Working basin={basin} level={trial.spill.levels[basin]}/>
      </details>
    }
    <Line tone="lost" label="Escaped" amount={spill.escaped}/>
    <Line tone="total" label="The tank held" amount={trial.tank.contents()}/>
  </section>
}

view Line(tone: Literal, label: Str, amount: Int, note: Str = "") {
  <span class="line" data-tone={tone} class.nothing={amount == 0}>
    <span>{label}</span>
    if not note.is_empty() { " " <small>{note}</small> }
    " " <b>{liters(amount)}</b>
  </span>
}

// The room is given up to the lowest wall, or up to the liquid if that has covered it.
view Working(basin: Int, level: Int) {
  network = scenario.survey.terrain.network
  compartment = network.basins.get(basin) else return
  height = max(network.lowest_wall(basin), level.ceil_div(microns_per_cm))
  working = compartment.working(height * microns_per_cm)

  <ul class="working" aria-label="Room in compartment {scenario.label_of(basin)}">
    <Term
      label="{square_meters(compartment.floor)} of floor × {meters(height)}"
      amount={working.over_floor}
    />
    if working.over_walls > 0 {
      <Term label="Above covered walls" sign="+" amount={working.over_walls}/>
    }
    for i, solid in compartment.solids key solid.id {
      if working.taken[i] == 0 { continue }
      <Term label={document.yard.find(solid.id)?.name else ""} sign="−" amount={working.taken[i]}/>
    }
    <Term label="Room up to {meters(height)}" amount={working.room}/>
  </ul>
}

pub view Term(label: Str, amount: Int, sign: Str = "") {
  <li><span>{label}</span> " " <span>"{sign}{liters(amount)}"</span></li>
}
