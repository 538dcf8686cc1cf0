// The strip above the plan, which has whatever is useful for the job in hand.
import ../rules/adding { Tool }
import ../state/document
import ../state/editor
import ../state/tools
import ../words { Meters }
import ./inspector { Inspector }

pub view Workbar() {
  <div class="workbar">
    if tools.tool is some(tool) {
      <ToolOptions tool={tool}/>
    } else if editor.selected is some(item) {
      <Inspector key={item.id} item={item}/>
    } else if document.yard.items.is_empty() {
      <Hint title="An empty yard">"Choose Bund, and drag on the plan to lay out its walls."</Hint>
    } else {
      <Hint title="Would the walls hold a leak?">
        "Click a tank to make it fail. Drag anything to move it, or click it to type its size."
      </Hint>
    }
  </div>
}

view Hint(title: Str, children: view()) {
  <p class="hint"><strong>{title}</strong> children()</p>
}

table instructions(tool: Tool) -> Str {
  :bund   => "Drag from corner to corner, or click for one of 8 × 6 m."
  :wall   => "Drag from one wall to another to divide a bund."
  :tank   => "Click to place it, or drag out from its center."
  :plinth => "Click to place it, or drag it out around a tank to lift that up."
  :pump   => "Click to place it, or drag from corner to corner."
}

view ToolOptions(tool: Tool) {
  <div class="inspector">
    <Hint title="Add a {tool.name}">{instructions(tool)}</Hint>
    <label>
      "Height (m)"
      <input
        type="number"
        step="0.01"
        value={Meters.units(tools.height)}
        on.change={tools.set_height(value.units)}
      />
    </label>
    <button on.click={tools.add_in_view()}>"Place it for me"</button>
    <button class="ghost" on.click={tools.take_up(none)}>"Cancel"</button>
  </div>
}
