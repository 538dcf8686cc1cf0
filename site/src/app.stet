import widgets/toasts
import widgets/tooltips
import ./state/commands
import ./state/document
import ./views/design { DesignCheck }
import ./views/ledger { Ledger }
import ./views/plan { Plan }
import ./views/playback { Playback }
import ./views/ranking { Ranking }
import ./views/replace_question { ReplaceQuestion }
import ./views/section { Section }
import ./views/toolbox { Toolbox }
import ./views/top_bar { TopBar }
import ./views/verdict { Verdict }
import ./views/workbar { Workbar }

view Page() {
  <div class="app" on.keydown={commands.press(event)}>
    <TopBar/>
    <main class="bench"><Workbar/><Toolbox/><Plan/><Playback/><Section/></main>
    <aside class="findings" aria-label="Findings">
      if document.is_unreadable {
        <p class="alert warning" role="alert">
          "The yard that was saved here couldn't be read, so this is an example."
        </p>
      }
      <Verdict/><Ranking/><Ledger/><DesignCheck/>
      <p class="caveat">
        "Heights are the least that work. The verdict and the tank table have no margin for rain, "
        "foam or surge. The design check has just the rain and the freeboard that you give it."
      </p>
    </aside>
    <ReplaceQuestion/>
    <toasts.ToastList/>
    <tooltips.Tooltips/>
  </div>
}
