import icons { Icon }
import uploads
import widgets/menus
import ../rules/examples { Example }
import ../rules/yard { Yard }
import ../state/document
import ../state/files
import ./help { Help }

pub view TopBar() {
  var shows_help = false

  <header class="top">
    <img src="/icon.svg" alt="" width="28" height="28"/>
    <h1>"Spill Wall Planner"</h1>
    <button
      class="ghost icon"
      aria-label="Undo"
      data-tip="Undo"
      disabled={not document.can_undo}
      on.click={document.step_back()}
    >
      <Icon name={icons.undo_2}/>
    </button>
    <button
      class="ghost icon"
      aria-label="Redo"
      data-tip="Redo"
      disabled={not document.can_redo}
      on.click={document.step_forward()}
    >
      <Icon name={icons.redo_2}/>
    </button>
    <uploads.FileButton
      class="ghost"
      aria-label="Open a file"
      accept=".json"
      multiple={false}
      on.files={for file in value { files.open_file(file) }}
    >
      <Icon name={icons.folder_open}/><span class="wide-only">"Open a file"</span>
    </uploads.FileButton>
    <button class="ghost" aria-label="How it works" on.click={@shows_help = true}>
      <Icon name={icons.info}/><span class="wide-only">"How it works"</span>
    </button>
    <YardMenu/>
    if @shows_help { <Help on.close={@shows_help = false}/> }
  </header>
}

view YardMenu() {
  <menus.Menu class="ghost" aria-label="Yard">
    view label() { "Yard" <Icon name={icons.chevron_down}/> }
    <menus.MenuItem on.click={files.open(Yard.empty())}>"Start an empty yard"</menus.MenuItem>
    <menus.MenuItem on.click={files.download()}>"Save as a file"</menus.MenuItem>
    <menus.MenuItem on.click={Window.print()}>"Print"</menus.MenuItem>
    <hr/>
    for example in Example.all {
      <menus.MenuItem on.click={files.open(example.yard())}>
        "Example: {example.title}"
      </menus.MenuItem>
    }
  </menus.Menu>
}
