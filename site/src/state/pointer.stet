// What the pointer is doing on the plan. A drag is only a preview until it's let go.
import extra/gestures { Pointers }
import ../rules/dragging { Grip, dragged }
import ../rules/item { Item }
import ../rules/yard { Refusal }
import ./camera
import ./document
import ./editor
import ./tools

// A gesture that's `abandoned` does nothing more until the pointer is lifted.
type Gesture = looking | holding(id: Int, grip: Grip) | drawing | abandoned

var pointers = Pointers.new()
var gesture = Gesture.looking
var origin = (0, 0)

// Where the pointer is in the yard, while it's over the plan.
var position: (Int, Int)? = none

// Why the pointer's latest position can't be used.
pub var refusal: Refusal? = none

pub live is_busy = @gesture is :holding(_, _) | :drawing

// What the tool in hand would add, if the pointer were clicked or lifted now.
pub live outline: List<Item> = if @position is some(at) and @gesture != :abandoned {
  tools.sketched(if @gesture == :drawing { @origin } else { at }, at)
} else {
  []
}

// A piece or a handle calls this, just before the same event gets to `press`.
pub fn grab(event: PointerEvent, id: Int, grip: Grip) {
  if event.button == 0 and @pointers.count() == 0 and tools.tool is none {
    @gesture = :holding(id, grip)
  }
}

pub fn press(event: PointerEvent) {
  @pointers.press(event)
  @origin = camera.point_under(event.x, event.y)
  @position = @origin
  if event.button == 0 and tools.tool is not none { @gesture = :drawing }

  // A second finger means that this was the start of a pinch.
  if @pointers.count() > 1 { end_gesture(:looking) }
}

pub fn move(event: PointerEvent) {
  (x, y) = camera.point_under(event.x, event.y)
  @position = (x, y)
  motion = @pointers.move(event) else return
  match @gesture {
    :looking => camera.follow(motion)
    :holding(id, grip) => drag(id, grip, (x - @origin.0, y - @origin.1))
    :drawing | :abandoned => {}
  }
}

// Where an item doesn't fit, it waits at the last place that it did.
fn drag(id: Int, grip: Grip, by: (Int, Int)) {
  item = document.saved.find(id) else return
  editor.select(id)
  @refusal = none
  document.preview(dragged(document.saved, item, grip, by) catch why {
    @refusal = why
    return
  })
}

pub fn lift(event: PointerEvent) {
  is_tap = @pointers.lift(event)
  match @gesture {
    :holding(id, :whole) if is_tap => if document.saved.find(id) is some(item) {
      editor.choose(item)
    }
    :holding(_, _) => finish()
    :drawing => tools.add(@outline)
    :looking => if is_tap { editor.select(none) }
    :abandoned => {}
  }

  end_gesture(:looking)
}

fn finish() {
  document.commit(document.yard)
  if @refusal is some(why) { editor.refuse(why) }
}

pub fn cancel(event: PointerEvent) {
  @pointers.cancel(event)
  end_gesture(:looking)
}

pub fn leave() { @position = none }

pub fn abandon() {
  if @is_busy { end_gesture(:abandoned) }
}

fn end_gesture(next: Gesture) {
  (@gesture, @refusal) = (next, none)
  document.preview(none)
}
