// Every bund, checked against the design rule.
import icons { Icon }
import ../rules/design { Design, Finding, Outcome }
import ../rules/item { Item }
import ../rules/remedy { Remedy }
import ../state/document
import ../state/editor
import ../state/scenario
import ../words { figure_text, letter, liters, meters, outer_walls, square_meters }
import ./figure_fields { FigureFields }
import ./ledger { Term }

// It goes with the verdict, so that "all held" isn't taken for a pass.
pub view DesignResult() {
  live passes = scenario.design.passes()
  live is_idle = not scenario.design.has_tank_to_check()

  <p class="design-result" class.fails={not @passes} class.idle={@is_idle} role="status">
    <Icon
      name={
        if @is_idle {
          icons.info
        } else if @passes {
          icons.shield_check
        } else {
          icons.triangle_alert
        }
      }
    />
    {result_of(scenario.design)}
  </p>
}

fn result_of(design: Design) -> Text {
  if not design.has_tank_to_check() {
    return "Design check: there's no tank to check, as all are out of service."
  }

  if design.passes() {
    undrained = design.out_of_service.count(tank => tank.contents() > 0)
    if undrained == 0 { return "Design check passed: every bund meets the rule." }
    tanks = undrained.with_noun("tank that isn't", "tanks that aren't")
    return "Design check passed, but it leaves out {tanks} empty."
  }

  faults = [
    (design.short_count(), "bund falls short", "bunds fall short"),
    (design.loose.size, "tank is in no bund", "tanks are in no bund"),
    (design.losses.size, "tank isn't held", "tanks aren't held"),
  ]
  found = faults.filter(it => it.0 > 0).map(((count, one, many)) => count.with_noun(one, many))
  "Design check failed: {found.join(", and ")}."
}

pub view DesignCheck() {
  live loose = scenario.design.loose.map(tank => tank.name)
  live losses = scenario.design.losses.map(it => "{it.tank.name} would lose {liters(it.liters)}")
  live left_out = scenario.design.out_of_service.map(name_and_contents)

  <section class="design">
    <h2>"Design check"</h2>
    <FigureFields/>
    if not @loose.is_empty() {
      <p class="alert danger">"In no bund, and so failing the check: {@loose.join(", ")}."</p>
    } else if scenario.design.findings.is_empty() {
      <p class="muted">
        "Each bund is checked once it has a tank"
        if @left_out.is_empty() { "." } else { " in service." }
      </p>
    }
    if not @losses.is_empty() {
      <p class="alert danger not-held">
        "Not held, and so failing the check: {@losses.join("; ")}."
      </p>
    }
    if not @left_out.is_empty() {
      <p class="alert left-out">"Out of service, and so left out: {@left_out.join(", ")}."</p>
    }
    for finding in scenario.design.findings key finding.enclosure.basins_in_yard[0] {
      <BundCheck finding={finding}/>
    }
  </section>
}

fn name_and_contents(tank: Item) -> Text {
  if tank.contents() == 0 { return tank.name }
  "{tank.name} (still holds {liters(tank.contents())})"
}

fn name_of(finding: Finding) -> Text {
  "Bund {finding.enclosure.compartments.map(letter).join(", ")}"
}

fn margin(spare: Int) -> Text {
  if spare < 0 { "{liters(-spare)} short" } else { "{liters(spare)} spare" }
}

view BundCheck(finding: Finding) {
  <article
    class="bund"
    class.short={finding.spare() < 0}
    aria-label={name_of(finding)}
    tabindex="-1"
  >
    <h3><span>{name_of(finding)}</span> " " <b>{margin(finding.spare())}</b></h3>
    <p><Worst finding={finding}/><Height finding={finding}/></p>
    if finding.spare() < 0 and finding.need is :raise_to(remedy) {
      <RaiseButton remedy={remedy}/>
    }

    // A print can't open the working, so it has a copy of its own.
    <details><summary>"Working"</summary><Working outcome={finding.worst()}/></details>
    <div class="on-paper"><Working outcome={finding.worst()}/></div>
  </article>
}

view Worst(finding: Finding) {
  Outcome { tank, rating, .. } = finding.worst()
  escapes = finding.undrained.filter(it => it.escaped > 0)

  if escapes.max_by(it => it.escaped) is some(worst) {
    "{worst.tank.name} is out of service, but {liters(worst.escaped)} of what's in it would get out. "
    "The worst tank in service is {tank.name}, at {margin(rating.spare())}. "
  } else {
    "Its worst tank is {tank.name}. "
  }
}

view Height(finding: Finding) {
  passes = finding.spare() >= 0

  if passes and finding.need is not :cut_to(_) {
    "It passes as it stands, but could fall short if its walls were raised. "
  }

  match finding.need {
    :cut_to(fix) => {
      "{outer_walls(fix.staying)} need " <strong>{meters(fix.height)}</strong> "."
    }
    :raise_to(fix) => {
      "{outer_walls(fix.staying)} need " <strong>{meters(fix.height)}</strong>
      if passes { " to be sure of any margin" }
      if fix.staying.higher { ", with the higher ones left as they are." } else { "." }
    }
    :out_of_reach => "Outer walls of 30 m wouldn't do."
  }

  if not finding.undrained.is_empty() {
    " That allows for what's still in {finding.undrained.map(it => it.tank.name).join(", ")}, which gets no rain or freeboard."
  }
}

view RaiseButton(remedy: Remedy) {
  walls = remedy.low_walls(document.yard).size.with_noun("wall", "walls")

  <button class="small" on.click={editor.raise_walls(remedy)}>
    "Raise {walls} to {meters(remedy.height)}"
  </button>
}

view Working(outcome: Outcome) {
  Outcome { test, rating, .. } = outcome
  figures = document.yard.figures
  share = figure_text(test.share, figures.get(test.share))
  tanks = if test.share == :one_tank { "this tank" } else { "all tanks no larger" }

  <ul class="working">
    <Term label="Room, below {meters(figures.freeboard)} of freeboard" amount={rating.room}/>
    <Term
      label="Rain, {figure_text(:rain, figures.rain)} on {square_meters(rating.floor)}"
      sign={if rating.rain > 0 { "−" } else { "" }}
      amount={rating.rain}
    />
    <Term
      label="Test leak, {share} of {liters(test.capacity)} in {tanks}"
      sign="−"
      amount={test.liters}
    />
    <Term
      label={if rating.spare() < 0 { "Short" } else { "To spare" }}
      amount={rating.spare().abs()}
    />
  </ul>
}
