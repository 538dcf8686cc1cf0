// Every bund, checked against the design rule.
import ./figure_fields { FigureFields }

pub view DesignCheck() {
  <section class="design">
    <h2>"Design check"</h2>
    <FigureFields/>
  </section>
}
