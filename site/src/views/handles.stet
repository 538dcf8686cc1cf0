// The outlines and handles that are drawn over the plan while it's being edited.
import ../rules/picking { handle_reach, handles }
import ../rules/rect
import ../rules/yard { Refusal }
import ../state/camera
import ../state/document
import ../state/editor
import ../state/pointer
import ../words { Meters, meters }
import ./pieces { Outline, Pinned }

pub view Selection() {
  item = editor.selected else return

  <Outline class="selection" item={item}/>
  for handle in handles(item, camera.pixel) {
    <Pinned class="handle" data-grip={handle.grip.name} at={handle.at}>
      <circle r={handle_reach} fill="transparent"/>
      <circle class="knob" r="5.5"/>
    </Pinned>
  }
}

// Shows where things would have been, and what's in the way.
pub view Refused(refusal: Refusal) {
  match refusal {
    :clash(a, b) => {
      <Outline class="refused" item={a}/>
      <Outline class="refused" item={b}/>
    }
    :flawed(item, _) => if item.rect.width > 0 and item.rect.depth > 0 {
      <Outline class="refused" item={item}/>
    }
  }
}

// What the tool in hand would add, with its overall size.
pub view Sketch() {
  live items = pointer.outline.filter(item => item.rect.width > 0 and item.rect.depth > 0)

  extent = rect.around(@items.map(item => item.rect)) else return

  for item in @items {
    <Outline
      class={
        if document.saved.items.any(it => it.clashes_with(item)) { "refused" } else { "sketch" }
      }
      item={item}
    />
  }
  <Pinned class="dimensions" at={(extent.center().0, F64(extent.y))}>
    <text y="-14">"{Meters.units(extent.width)} × {meters(extent.depth)}"</text>
  </Pinned>
}
