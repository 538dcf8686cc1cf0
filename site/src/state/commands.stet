// The keyboard's shortcuts.
import widgets/shortcuts { Command, Listener }
import ../rules/adding { Tool }
import ../rules/dragging { step }
import ./camera
import ./document
import ./editor
import ./files
import ./pointer
import ./tools

pub type Action = escape | undo | redo | remove | nudge(Int, Int) | duplicate | fit | take_up(Tool)

pub const commands: List<Command<Action>> = [
  Command { id: :take_up(:bund), label: "Add a bund", keys: "b" },
  Command { id: :take_up(:wall), label: "Add a wall", keys: "w" },
  Command { id: :take_up(:tank), label: "Add a tank", keys: "t" },
  Command { id: :take_up(:plinth), label: "Add a plinth", keys: "l" },
  Command { id: :take_up(:pump), label: "Add a pump", keys: "p" },
  Command { id: :nudge(-step, 0), label: "Move 10 cm west", keys: "left" },
  Command { id: :nudge(step, 0), label: "Move 10 cm east", keys: "right" },
  Command { id: :nudge(0, -step), label: "Move 10 cm north", keys: "up" },
  Command { id: :nudge(0, step), label: "Move 10 cm south", keys: "down" },
  Command { id: :duplicate, label: "Duplicate", keys: "d" },
  Command { id: :remove, label: "Delete", keys: "delete" },
  Command { id: :undo, label: "Undo", keys: "mod+z" },
  Command { id: :redo, label: "Redo", keys: "mod+shift+z" },
  Command { id: :fit, label: "Show the whole yard", keys: "0" },
  Command { id: :escape, label: "Cancel", keys: "escape" },
]

// A Mac's delete key is Backspace.
const aliases: List<Command<Action>> = [Command { id: :remove, label: "Delete", keys: "backspace" }]

var listener = Listener()

pub fn press(event: KeyEvent) {
  usable = (commands + aliases).filter(command => is_usable(command.id))
  if @listener.press(event, usable) is some(action) { run(action) }
}

// The arrows are left alone when there's nothing to move, and only Escape interrupts a drag.
fn is_usable(action: Action) -> Bool {
  if files.is_asking { return false }
  if pointer.is_busy { return action == :escape }
  editor.selected is not none or action is not (:nudge(_, _) | :remove | :duplicate)
}

fn run(action: Action) {
  match action {
    :escape => escape()
    :undo => document.step_back()
    :redo => document.step_forward()
    :remove => if editor.selected is some(item) { editor.remove(item.id) }
    :nudge(dx, dy) => if editor.selected is some(item) { editor.nudge(item.id, dx, dy) }
    :duplicate => if editor.selected is some(item) { tools.duplicate(item) }
    :fit => camera.fit()
    :take_up(tool) => tools.take_up(tool)
  }
}

fn escape() {
  if pointer.is_busy { return pointer.abandon() }
  tools.take_up(none)
  editor.select(none)
}
