// The yard that's being planned, which is kept in the browser, and its history.
import storage
import extra/undo
import ../rules/examples { Example }
import ../rules/yard { Yard }

live slot = storage.slot("yard", Example.still_house.yard(), on.outside_change: forget_history())

var history = undo.History<Yard>.new(200)

// What the yard would be if the drag that's under way ended now.
var draft: Yard? = none

pub live saved = @slot.value
pub live yard = @draft else @saved
pub live can_undo = @history.can_undo()
pub live can_redo = @history.can_redo()
pub live is_unreadable = @slot.is_unreadable

pub fn preview(yard: Yard?) { @draft = yard }

pub fn commit(next: Yard) {
  if next != @saved {
    @history.record(@saved)
    @slot.set(next)
  }

  @draft = none
}

pub fn step_back() {
  var earlier = copy @saved
  if @history.undo(edit earlier) { @slot.set(earlier) }
}

pub fn step_forward() {
  var later = copy @saved
  if @history.redo(edit later) { @slot.set(later) }
}

// Another tab has changed the yard, and Undo here would erase its work.
fn forget_history() {
  @history.clear()
  @draft = none
}
