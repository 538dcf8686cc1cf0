// The selected item's name and sizes.
import icons { Icon }
import ../rules/item { Item }
import ../rules/measure { Measure, measured, measures_of }
import ../state/editor
import ../state/tools
import ../words { Meters }

pub view Inspector(item: Item) {
  <div class="inspector" role="group" aria-label="Selected {item.kind.name}">
    <label class="name">
      "Name"
      <input maxlength="40" value={item.name} on.change={editor.rename(item.id, value)}/>
    </label>
    for measure in measures_of(item.kind) { <MeasureField item={item} measure={measure}/> }
    if item.kind == :tank {
      <label>
        "Full (%)"
        <input
          type="number"
          min="0"
          max="100"
          value={item.percent_full}
          on.change={editor.set_fill(item.id, value)}
        />
      </label>
      <label class="tick">
        <input
          type="checkbox"
          checked={item.is_out_of_service}
          on.change={editor.set_out_of_service(item.id, checked)}
        />
        "Out of service"
      </label>
    }
    <div class="buttons">
      <button
        class="ghost icon"
        aria-label="Duplicate"
        data-tip="Duplicate"
        on.click={tools.duplicate(item)}
      >
        <Icon name={icons.copy_plus}/>
      </button>
      <button
        class="ghost icon"
        aria-label="Delete"
        data-tip="Delete"
        on.click={editor.remove(item.id)}
      >
        <Icon name={icons.trash_2}/>
      </button>
    </div>
  </div>
}

view MeasureField(item: Item, measure: Measure) {
  <label>
    "{measure.label} (m)"
    <input
      type="number"
      step="0.01"
      value={Meters.units(measured(item, measure))}
      on.change={editor.set_measure(item.id, measure, value.units)}
    />
  </label>
}
