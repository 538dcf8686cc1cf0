// Which tank has failed, and how far its leak has got.
import ../rules/design { Design }
import ../rules/remedy { Remedy, deepest_cut, remedies }
import ../rules/surface { Surface }
import ../rules/survey { Survey, Trial }
import ../words { label }
import ./document

pub const finished = 1_000

const thousandths_per_ms = 0.2

// The id of the tank that someone chose. Until they do, the page follows the worst one.
var picked: Int? = none

// How much of the leak has happened, in thousandths.
pub var progress = finished

pub live survey = Survey(document.yard)
pub live worst = @survey.trials.first()
pub live trial: Trial? = @survey.trials.first_where(it => it.tank.id == @picked) else @worst
pub live is_leaking = @progress < finished
pub live spill = @trial.map(it => @survey.partway(it, @progress))

pub live cut = deepest_cut(document.yard, @survey)

pub live design = Design(document.yard, @survey)

live fixes = remedies(document.yard, @survey)

pub fn remedy_for(trial: Trial) -> Remedy? {
  @fixes[try @survey.trials.find_where(it => it.tank.id == trial.tank.id)]
}

pub fn surface_of(basin: Int) -> Surface { @survey.layout.surfaces[basin] }

pub fn label_of(basin: Int) -> Text { label(surface_of(basin)) }

pub fn pick(id: Int?) {
  @picked = id
  show_leak()
}

pub fn show_leak() {
  if Window.matches_media("(prefers-reduced-motion: reduce)") { skip_to(finished) } else { play(0) }
}

pub action play(from: Int) {
  restart if running

  @progress = from
  start = await Window.next_frame()
  while @progress < finished {
    elapsed = (await Window.next_frame()) - start
    @progress = (F64(from) + elapsed * thousandths_per_ms).to_int_clamped(0, finished)
  }
}

pub fn skip_to(thousandths: Int) {
  play.stop()
  @progress = thousandths.clamp(0, finished)
}

task open_with_a_leak { show_leak() }
