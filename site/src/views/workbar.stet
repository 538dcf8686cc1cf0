// The strip above the plan, which has whatever is useful for the job in hand.
import ../state/editor
import ./inspector { Inspector }

pub view Workbar() {
  <div class="workbar">
    if editor.selected is some(item) {
      <Inspector key={item.id} item={item}/>
    } else {
      <p class="hint">
        <strong>"Would the walls hold? "</strong>
        "Click a tank to make it fail. Drag anything to move it, or click it to type its size."
      </p>
    }
  </div>
}
