// Swapping the whole yard for another, and saving it as a file.
import browser
import json
import widgets/toasts
import ../rules/examples { Example }
import ../rules/yard { Yard }
import ./camera
import ./document
import ./editor
import ./pointer
import ./scenario
import ./tools

pub type Answer = save_and_replace | replace | cancel

// The yard that's to be opened, while the page asks whether it may replace the present one.
var waiting: Yard? = none

pub live is_asking = @waiting is not none

pub fn open(next: Yard) {
  // A file can finish loading during a drag, which mustn't change the yard behind the question.
  pointer.abandon()
  if is_own_work(document.saved) and document.saved != next {
    @waiting = next
  } else {
    swap_in(next)
  }
}

fn is_own_work(yard: Yard) -> Bool {
  yard != Yard.empty() and not Example.all.any(example => example.yard() == yard)
}

pub fn answer(choice: Answer) {
  next = @waiting.take() else return
  if choice == :save_and_replace { download() }
  if choice != :cancel { swap_in(next) }
}

fn swap_in(next: Yard) {
  document.commit(next)
  editor.select(none)
  tools.take_up(none)
  camera.fit()
  scenario.pick(none)
}

pub fn download() {
  Files.download(File([json.encode(document.saved)], "yard.json"))
}

pub action open_file(file: File) {
  queue if running

  text = (await Files.read_text(file)) else ""
  if json.try_decode<Yard>(text) is some(found) {
    open(found)
  } else {
    toasts.show("That file isn't a yard that could be built. Nothing was changed.", kind: :error)
  }
}
