// The worst tank, and the wall that would contain it.
import icons { Icon }
import ../rules/network { Crossing }
import ../rules/remedy { Remedy }
import ../rules/survey { Trial }
import ../state/document
import ../state/editor
import ../state/scenario
import ../words { liters, meters, outer_walls }
import ./design { DesignResult }

pub view Verdict() {
  live count = scenario.survey.trials.size
  live leaks = scenario.survey.trials.count(trial => trial.spill.escaped > 0)

  <section
    class="verdict"
    class.escapes={@leaks > 0}
    class.holds={@leaks == 0 and @count > 0}
    tabindex="-1"
  >
    if scenario.worst is some(worst) {
      <p class="eyebrow">
        <Icon name={if @leaks > 0 { icons.triangle_alert } else { icons.shield_check }}/>
        "{@count.with_noun("tank", "tanks")} tried, {if @leaks == 0 { "all held" } else { "{@leaks} not held" }}"
      </p>
      <div role="status">
        if @leaks > 0 { <Escape worst={worst}/> } else { <Held worst={worst}/> }
      </div>
      <Actions worst={worst}/>
      <DesignResult/>
    } else {
      <h2>"There are no tanks yet"</h2>
      <p>"Draw a bund, put a tank in it, and this will say whether the walls would hold a leak."</p>
    }
  </section>
}

view Escape(worst: Trial) {
  <h2>"{worst.tank.name} would lose {liters(worst.spill.escaped)}"</h2>
  <p>
    if worst.spill.crossings.last() is some(exit) {
      "It's the worst case, and gets out over {way_out(exit)}. "
      if scenario.remedy_for(worst) is some(remedy) {
        "Raising {low_walls(remedy)} to "
        <strong>{meters(remedy.height)}</strong>
        " would contain it."
        if remedy.staying.higher { " The higher walls have to stay as they are." }
      } else {
        "No wall that can be built here would contain it, so it needs a bigger bund."
      }
    } else {
      "It's the worst case, and no walls close it in. Draw a bund around it, or close the gap in the one it has."
    }
  </p>
}

fn way_out(exit: Crossing) -> Text {
  if scenario.survey.is_over_barrier(document.yard, exit) {
    return "a plinth or a pump, at {meters(exit.height)}, and the lower wall behind that"
  }

  "the {meters(exit.height)} wall of compartment {scenario.label_of(exit.from)}"
}

fn low_walls(remedy: Remedy) -> Text {
  match remedy.low_walls(document.yard) {
    [only] => "“{only.name}”"
    walls => "the {walls.size} lowest outer walls"
  }
}

view Held(worst: Trial) {
  <h2>"The walls hold every tank"</h2>
  <p>
    if scenario.cut is some(cut) {
      "The worst case is {worst.tank.name}, with {liters(worst.spare)} to spare. "
      {outer_walls(cut.staying)}
      " need be no higher than " <strong>{meters(cut.height)}</strong> " to hold every tank."
      if cut.set_by is some(tank) { " That height is set by {tank.name}." }
      if not cut.staying.lower.is_empty() {
        " It only works if {must_stay(cut.staying.lower)} raised to it."
      }
    } else {
      "There's nothing in them to spill."
    }
  </p>
}

fn must_stay(ids: [Int]) -> Text {
  match document.yard.items.filter(it => ids.has(it.id)).map(it => "“{it.name}”") {
    [only] => "{only} stays as it is, and isn't"
    names => "{names.join(" and ")} stay as they are, and aren't"
  }
}

view Actions(worst: Trial) {
  <div class="row">
    if scenario.remedy_for(worst) is some(remedy) {
      <button class="primary" on.click={editor.raise_walls(remedy)}>
        "Raise {remedy.low_walls(document.yard).size.with_noun("wall", "walls")} to {meters(remedy.height)}"
      </button>
    }
    if scenario.trial?.tank.id != worst.tank.id {
      <button on.click={scenario.pick(none)}>"Show this leak"</button>
    }
  </div>
}
