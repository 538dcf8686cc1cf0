// The drawing tool that's in hand, and what it adds.
import widgets/toasts
import ../rules/adding { Tool, copy_of, freestanding, in_free_spot, sketch, with_added }
import ../rules/item { Item, max_height }
import ./camera
import ./document
import ./editor

pub var tool: Tool? = none

// The height of the next thing to be drawn, in centimeters.
pub var height = 0

pub fn take_up(chosen: Tool?) {
  @tool = chosen
  if chosen is some(it) {
    @height = it.height
    editor.select(none)
  }
}

pub fn set_height(cm: Int) { @height = cm.clamp(1, max_height) }

pub fn sketched(from: (Int, Int), to: (Int, Int)) -> List<Item> {
  in_hand = @tool else return []
  at_height(sketch(document.saved, in_hand, from, to))
}

fn at_height(items: [Item]) -> List<Item> { items.map(it => Item { ..it, height: @height }) }

// The tool stays in hand if there's no room, for another try.
pub fn add(items: [Item]) {
  first = items.first() else return
  document.commit(with_added(document.saved, items) catch refusal { return editor.refuse(refusal) })
  editor.select(if @tool == :bund { none } else { first.id })
  @tool = none
}

fn add_nearby(items: [Item]) {
  if in_free_spot(document.saved, items) is some(placed) {
    add(placed)
    camera.keep_in_view(placed[0].rect)
  } else {
    toasts.show("There's no room for it nearby.", kind: :warning)
  }
}

// This is for someone who isn't using a pointer.
pub fn add_in_view() {
  in_hand = @tool else return
  middle = camera.point_under(camera.size.0 / 2.0, camera.size.1 / 2.0)
  add_nearby(at_height(freestanding(document.saved, in_hand, middle)))
}

pub fn duplicate(item: Item) { add_nearby(copy_of(document.saved, item)) }
