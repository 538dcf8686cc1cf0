import widgets/toasts
import widgets/tooltips
import ./state/commands
import ./state/document
import ./views/ledger { Ledger }
import ./views/plan { Plan }
import ./views/playback { Playback }
import ./views/ranking { Ranking }
import ./views/section { Section }
import ./views/top_bar { TopBar }
import ./views/verdict { Verdict }
import ./views/workbar { Workbar }

view Page() {
  <div class="app" on.keydown={commands.press(event)}>
    <TopBar/>
    <main class="bench"><Workbar/><Plan/><Playback/><Section/></main>
    <aside class="findings" aria-label="Findings">
      if document.is_unreadable {
        <p class="alert warning" role="alert">
          "The yard that was saved here couldn't be read, so this is an example."
        </p>
      }
      <Verdict/><Ranking/><Ledger/>
    </aside>
    <toasts.ToastList/>
    <tooltips.Tooltips/>
  </div>
}
