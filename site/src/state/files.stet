// Swapping the whole yard for another, and saving it as a file.
import browser
import json
import widgets/toasts
import ../rules/yard { Yard }
import ./camera
import ./document
import ./editor
import ./scenario
import ./tools

pub fn open(next: Yard) {
  document.commit(next)
  editor.select(none)
  tools.take_up(none)
  camera.fit()
  scenario.pick(none)
}

pub fn download() {
  Files.download(File([json.encode(document.saved)], "yard.json"))
}

pub action open_file(file: File) {
  queue if running

  text = (await Files.read_text(file)) else ""
  if json.try_decode<Yard>(text) is some(found) {
    open(found)
  } else {
    toasts.show("That file isn't a yard that could be built. Nothing was changed.", kind: :error)
  }
}
