// Asks before another yard takes the place of someone's own work.
import widgets/dialog
import ../state/files

pub view ReplaceQuestion() {
  if not files.is_asking { return }
  <dialog.AlertDialog aria-label="Replace this yard?" on.close={files.answer(:cancel)}>
    <h2>"Replace this yard?"</h2>
    <p>
      "The browser keeps only one yard. Undo can bring this one back, but not after a reload, so "
      "save it as a file if you want to keep it."
    </p>
    <footer>
      <button autofocus on.click={files.answer(:cancel)}>"Cancel"</button>
      <button on.click={files.answer(:replace)}>"Replace"</button>
      <button class="primary" on.click={files.answer(:save_and_replace)}>"Save and replace"</button>
    </footer>
  </dialog.AlertDialog>
}
