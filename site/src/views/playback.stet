// Plays the leak, or stops it at any moment.
import icons { Icon }
import ../state/scenario { finished }

// The strip is there even with no tanks, or the plan would jump when the first one was added.
pub view Playback() {
  <div class="playback">
    if scenario.trial is some(trial) { <Controls name={trial.tank.name}/> }
  </div>
}

view Controls(name: Str) {
  if scenario.play.running {
    <button class="icon" aria-label="Pause" on.click={scenario.play.stop()}>
      <Icon name={icons.pause}/>
    </button>
  } else {
    <button
      class="icon"
      aria-label="Play the leak"
      on.click={scenario.play(scenario.progress % finished)}
    >
      <Icon name={icons.play}/>
    </button>
  }
  <strong>"{name} fails"</strong>
  <input
    type="range"
    aria-label="How far the leak has got"
    aria-valuetext="{scenario.progress / 10}%"
    min="0"
    max={finished}
    step="5"
    value={scenario.progress}
    on.keydown={if event.key.starts_with("Arrow") { event.stop_propagation() }}
    on.input={scenario.skip_to(value)}
  />
  <span class="muted">
    if scenario.is_leaking { "Leaking" } else { "At rest" }
  </span>
}
