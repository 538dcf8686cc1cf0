// Which tank has failed, and how far its leak has got.
import ../rules/basin { microns_per_cm }
import ../rules/design { Design }
import ../rules/item { Item }
import ../rules/remedy { Remedy, deepest_cut, remedies }
import ../rules/spill { Spill }
import ../rules/survey { Survey, Trial }
import ../words { letter }
import ./document

pub const finished = 1_000

const thousandths_per_ms = 0.2

// The id of the tank that someone chose. Until they do, the page follows the worst one.
var picked: Int? = none

// How much of the leak has happened, in thousandths.
pub var progress = finished

pub live survey = Survey(document.yard)
pub live worst = @survey.trials.first()
pub live trial: Trial? = @survey.trials.first_where(it => it.tank.id == @picked) else @worst
pub live is_leaking = @progress < finished
pub live spill = @trial.map(it => @survey.partway(it, @progress))

pub live cut = deepest_cut(document.yard, @survey)

pub live design = Design(document.yard, @survey)

live fixes = remedies(document.yard, @survey)

pub fn remedy_for(trial: Trial) -> Remedy? {
  @fixes[try @survey.trials.find_where(it => it.tank.id == trial.tank.id)]
}

// A compartment goes by its letter, and the top of a plinth or a pump by what it is.
pub fn label_of(basin: Int) -> Text {
  if top_of(basin) is some(block) {
    block.kind.label
  } else {
    letter(@survey.layout.number_of(basin))
  }
}

// The plinth or pump that this basin is the top of, if it isn't a compartment.
pub fn top_of(basin: Int) -> Item? {
  layout = @survey.layout
  tier = try layout.tiers.get(basin)
  if not tier.is_top() { return none }
  solid = try layout.basins[basin].solids.first_where(it => it.top == tier.height)
  document.yard.find(solid.id)
}

// A compartment's depth is from the ground, and that on a plinth or a pump is from its top.
pub fn depth_in(basin: Int, spill: Spill) -> Int {
  tier = @survey.layout.tiers[basin]
  if tier.is_top() {
    max(0, spill.levels[basin] - tier.height * microns_per_cm)
  } else {
    spill.levels[basin]
  }
}

pub fn pick(id: Int?) {
  @picked = id
  show_leak()
}

pub fn show_leak() {
  if Window.matches_media("(prefers-reduced-motion: reduce)") { skip_to(finished) } else { play(0) }
}

pub action play(from: Int) {
  restart if running

  @progress = from
  start = await Window.next_frame()
  while @progress < finished {
    elapsed = (await Window.next_frame()) - start
    @progress = (F64(from) + elapsed * thousandths_per_ms).to_int_clamped(0, finished)
  }
}

pub fn skip_to(thousandths: Int) {
  play.stop()
  @progress = thousandths.clamp(0, finished)
}

task open_with_a_leak { show_leak() }
