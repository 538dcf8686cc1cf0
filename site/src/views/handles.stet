// The outlines and handles that are drawn over the plan while it's being edited.
import ../rules/dragging { handles }
import ../rules/rect
import ../rules/yard { Refusal }
import ../state/document
import ../state/editor
import ../state/pointer
import ../words { Meters, meters }
import ./pieces { Outline, Pinned }
import ./spots { center }

pub view Selection() {
  item = editor.selected else return

  <Outline class="selection" item={item}/>
  for (grip, x, y) in handles(item) key grip {
    <Pinned
      class="handle"
      data-grip={grip.name}
      at={(F64(x), F64(y))}
      on.pointerdown={pointer.grab(event, item.id, grip)}
    >
      <circle r="14" fill="transparent"/>
      <circle class="knob" r="5.5"/>
    </Pinned>
  }
}

// Shows where things would have been, and what's in the way.
pub view Refused(refusal: Refusal) {
  match refusal {
    :clash(a, b) => {
      <Outline class="refused" item={a}/>
      <Outline class="refused" item={b}/>
    }
    :flawed(item, _) => if item.rect.width > 0 and item.rect.depth > 0 {
      <Outline class="refused" item={item}/>
    }
  }
}

// What the tool in hand would add, with its overall size.
pub view Sketch() {
  live items = pointer.outline.filter(item => item.rect.width > 0 and item.rect.depth > 0)

  extent = rect.around(@items.map(item => item.rect)) else return

  for item in @items {
    <Outline
      class={
        if document.saved.items.any(it => it.clashes_with(item)) { "refused" } else { "sketch" }
      }
      item={item}
    />
  }
  <Pinned class="dimensions" at={(center(extent).0, F64(extent.y))}>
    <text y="-14">"{Meters.units(extent.width)} × {meters(extent.depth)}"</text>
  </Pinned>
}
