// The item that's selected, and the changes that can be made to it or to the yard's figures.
import widgets/toasts
import ../rules/dragging { dragged }
import ../rules/figures { Figure }
import ../rules/item { Item }
import ../rules/measure { Measure, with_measure }
import ../rules/moving { replaced }
import ../rules/remedy { Remedy }
import ../rules/yard { Refusal, Yard }
import ../words { explain, explain_range, read_figure }
import ./document
import ./scenario

const warning_time = 5s

var selected_id: Int? = none

pub live selected: Item? = if @selected_id is some(id) { document.yard.find(id) } else { none }

pub fn select(id: Int?) { @selected_id = id }

// Choosing a tank on the plan also fails it.
pub fn choose(item: Item) {
  select(item.id)
  if item.kind == :tank { scenario.pick(item.id) }
}

pub fn refuse(refusal: Refusal) { warn(explain(refusal)) }

// A key that's held down would otherwise bury the page in copies of one message.
action warn(message: Text) {
  skip if running for message

  toasts.show(message, kind: :warning, duration: warning_time)
  await sleep(warning_time)
}

fn change_item(id: Int, change: fn(Yard, Item) -> Yard fails Refusal) {
  item = document.saved.find(id) else return
  next = change(document.saved, item) catch refusal { return refuse(refusal) }
  document.commit(next)
}

pub fn set_measure(id: Int, measure: Measure, cm: Int) {
  change_item(id, (yard, item) => with_measure(yard, item, measure, cm))
}

pub fn set_fill(id: Int, percent_full: Int) {
  change_item(id, (yard, item) => replaced(yard, Item { ..item, percent_full }))
}

pub fn set_out_of_service(id: Int, is_out_of_service: Bool) {
  change_item(id, (yard, item) => replaced(yard, Item { ..item, is_out_of_service }))
}

pub fn rename(id: Int, name: Str) {
  if name.is_blank() { return }
  change_item(id, (yard, item) => replaced(yard, Item { ..item, name: name.trim() }))
}

pub fn nudge(id: Int, dx: Int, dy: Int) {
  change_item(id, (yard, item) => dragged(yard, item, :whole, (dx, dy)))
}

pub fn set_figure(figure: Figure, entry: Str) {
  amount = read_figure(figure, entry) else return warn(explain_range(figure))
  figures = document.saved.figures.changed(figure, amount) else return warn(explain_range(figure))
  document.commit(document.saved.with_figures(figures))
}

pub fn raise_walls(remedy: Remedy) {
  document.commit(document.yard.with_items(remedy.applied_to(document.yard)))
  scenario.pick(none)
}

pub fn remove(id: Int) {
  change_item(id, (yard, _) => yard.with_items(yard.items.filter(item => item.id != id)))
  select(none)
}
