import ./views/ledger { Ledger }
import ./views/plan { Plan }
import ./views/playback { Playback }
import ./views/ranking { Ranking }
import ./views/verdict { Verdict }

view Page() {
  <div class="app">
    <header class="top"><h1>"Spill Wall Planner"</h1></header>
    <main class="bench"><Plan/><Playback/></main>
    <aside class="findings" aria-label="Findings"><Verdict/><Ranking/><Ledger/></aside>
  </div>
}
