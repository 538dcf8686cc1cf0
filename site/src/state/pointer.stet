// What the pointer is doing on the plan. A drag is only a preview until it's let go.
import extra/gestures { Pointers }
import ../rules/dragging { dragged }
import ../rules/item { Item }
import ../rules/picking { Hold, distance, hold_at }
import ../rules/yard { Refusal }
import ./camera
import ./document
import ./editor
import ./tools
import ./typing

// A finger has to go farther than a mouse before it's dragging. That can be a meter of a large
// yard, so the selected thing, which needs no tap, starts to move after this many pixels.
const slack = 4.0

// What's held is only tapped, unless it starts `moving`. A gesture that's `abandoned` does nothing
// more until the pointer is lifted.
type Gesture = looking | holding(Hold, by: Press) | moving(Hold, by: Press) | drawing | abandoned

// Which pointer went down, and on which pixel.
data Press { id: Int, at: (F64, F64) }

var pointers = Pointers.new()
var gesture = Gesture.looking
var origin = (0, 0)

// Where the pointer is in the yard, while it's over the plan.
var position: (Int, Int)? = none

// Why the pointer's latest position can't be used.
pub var refusal: Refusal? = none

pub live is_busy = @gesture is :holding(_, _) | :moving(_, _) | :drawing

// What the tool in hand would add, if the pointer were clicked or lifted now.
pub live outline: List<Item> = if @position is some(at) and @gesture != :abandoned {
  tools.sketched(if @gesture == :drawing { @origin } else { at }, at)
} else {
  []
}

pub fn press(event: PointerEvent) {
  typing.finish_entry()
  @pointers.press(event)
  @origin = camera.point_under(event.x, event.y)
  @position = @origin
  if event.button == 0 { @gesture = gesture_from(event) }

  // A second finger means that this was the start of a pinch.
  if @pointers.count() > 1 { end_gesture(:looking) }
}

fn gesture_from(event: PointerEvent) -> Gesture {
  if tools.tool is not none { return :drawing }
  at = camera.placement.point_under(event.x, event.y)
  hold = hold_at(document.saved, editor.selected, at, camera.pixel) else return :looking
  :holding(hold, Press { id: event.id, at: (event.x, event.y) })
}

pub fn move(event: PointerEvent) {
  (x, y) = camera.point_under(event.x, event.y)
  @position = (x, y)
  motion = @pointers.move(event)
  if @gesture is :holding(hold, by) and by.id == event.id {
    is_nudged = editor.selected?.id == hold.id and distance(by.at, (event.x, event.y)) >= slack
    if is_nudged or motion is not none { @gesture = :moving(hold, by) }
  }

  match @gesture {
    :looking => if motion is some(it) { camera.follow(it) }
    :moving(hold, by) if by.id == event.id => drag(hold, (x - @origin.0, y - @origin.1))
    else => {}
  }
}

// Where an item doesn't fit, it waits at the last place that it did.
fn drag(hold: Hold, by: (Int, Int)) {
  item = document.saved.find(hold.id) else return
  editor.select(hold.id)
  @refusal = none
  document.preview(dragged(document.saved, item, hold.grip, by) catch why {
    @refusal = why
    return
  })
}

pub fn lift(event: PointerEvent) {
  is_tap = @pointers.lift(event)
  match @gesture {
    :holding(hold, _) => if is_tap
        and hold.grip == :whole
        and document.saved.find(hold.id) is some(item) {
      editor.choose(item)
    }
    :moving(_, _) => finish()
    :drawing => tools.add(@outline)
    :looking => if is_tap { editor.select(none) }
    :abandoned => {}
  }

  end_gesture(:looking)
}

fn finish() {
  document.commit(document.yard)
  if @refusal is some(why) { editor.refuse(why) }
}

pub fn cancel(event: PointerEvent) {
  @pointers.cancel(event)
  end_gesture(:looking)
}

pub fn leave() { @position = none }

pub fn abandon() {
  if @is_busy { end_gesture(:abandoned) }
}

fn end_gesture(next: Gesture) {
  (@gesture, @refusal) = (next, none)
  document.preview(none)
}
