// The four figures of the design rule, to read and to change.
import ../rules/figures { Figure }
import ../state/document
import ../state/editor
import ../words { figure_number, figure_text, figure_unit }

pub view FigureFields() {
  <div class="figures" role="group" aria-label="Design rule">
    for figure in Figure.all {
      // The entry is taken as text, so that one message explains whatever is wrong with it.
      <label>
        "{figure.label} ({figure_unit(figure)})"
        <input
          type="number"
          min={figure_number(figure, figure.least)}
          max={figure_number(figure, figure.most)}
          step={figure_number(figure, 1)}
          value={figure_number(figure, document.yard.figures.get(figure))}
          on.change={editor.set_figure(figure, value)}
        />
      </label>
    }
  </div>
  <ul class="figures on-paper">
    for figure in Figure.all {
      <li>"{figure.label} " <b>{figure_text(figure, document.yard.figures.get(figure))}</b></li>
    }
  </ul>
}
