import ./views/ledger { Ledger }
import ./views/plan { Plan }
import ./views/playback { Playback }

view Page() {
  <div class="app">
    <header class="top"><h1>"Spill Wall Planner"</h1></header>
    <main class="bench"><Plan/><Playback/></main>
    <aside class="findings" aria-label="Findings"><Ledger/></aside>
  </div>
}
