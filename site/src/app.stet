import ./views/plan { Plan }

view Page() {
  <div class="app">
    <header class="top"><h1>"Spill Wall Planner"</h1></header>
    <main class="bench"><Plan/></main>
  </div>
}
