// The outline of the selected item, and the handles that resize it.
import ../rules/dragging { handles }
import ../rules/yard { Refusal }
import ../state/editor
import ../state/pointer
import ./pieces { Outline, Pinned }

pub view Selection() {
  item = editor.selected else return

  <Outline class="selection" item={item}/>
  for (grip, x, y) in handles(item) key grip {
    <Pinned
      class="handle"
      data-grip={grip.name}
      at={(F64(x), F64(y))}
      on.pointerdown={pointer.grab(event, item.id, grip)}
    >
      <circle r="14" fill="transparent"/>
      <circle class="knob" r="5.5"/>
    </Pinned>
  }
}

// Shows where things would have been, and what's in the way.
pub view Refused(refusal: Refusal) {
  match refusal {
    :clash(a, b) => {
      <Outline class="refused" item={a}/>
      <Outline class="refused" item={b}/>
    }
    :flawed(item, _) => if item.rect.width > 0 and item.rect.depth > 0 {
      <Outline class="refused" item={item}/>
    }
  }
}
