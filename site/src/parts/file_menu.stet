// What can be done with the catalog as a whole. With no server, a file is how members share it.
import browser
import icons { Icon }
import json
import widgets/menus
import widgets/toasts
import ../rules/flaws { find_clutter }
import ../rules/notebook { Notebook }
import ../rules/sample { sample }
import ../rules/wording { problem_text }
import ../store
import ../store/saving { saved_text }
import ./editing { form_editor }
import ./form_dialog { FormDialog }
import ./merge_dialog { MergeDialog }
import ./redundancy_dialog { RedundancyDialog }
import ./replacing { OpenDialog, StartOverDialog }

type Dialog = title | opening | merging | redundancy | emptying | restoring

pub view FileMenu() {
  var shown: Dialog? = none

  <menus.Menu class="ghost icon" aria-label="Catalog" data-tip="Catalog">
    view label() { <Icon name={icons.ellipsis}/> }
    <menus.MenuItem on.click={download()}>
      <Icon name={icons.download}/>"Download a copy"
    </menus.MenuItem>
    <menus.MenuItem on.click={@shown = :opening}>
      <Icon name={icons.folder_open}/>"Open a file…"
    </menus.MenuItem>
    <menus.MenuItem on.click={@shown = :merging}>
      <Icon name={icons.merge}/>"Merge a file…"
    </menus.MenuItem>
    <menus.MenuItem on.click={@shown = :redundancy}>
      <Icon name={icons.eraser}/>"Delete redundant entries…"
    </menus.MenuItem>
    <menus.MenuItem on.click={@shown = :title}><Icon name={icons.pencil}/>"Rename…"</menus.MenuItem>
    <menus.MenuItem on.click={@shown = :emptying}>
      <Icon name={icons.file}/>"Start an empty catalog…"
    </menus.MenuItem>
    <menus.MenuItem on.click={@shown = :restoring}>
      <Icon name={icons.rotate_ccw}/>"Restore the sample…"
    </menus.MenuItem>
  </menus.Menu>
  match @shown {
    some(:title) => <TitleDialog on.close={@shown = none}/>
    some(:opening) => <OpenDialog on.close={@shown = none}/>
    some(:merging) => <MergeDialog on.close={@shown = none}/>
    some(:redundancy) => <RedundancyDialog on.close={@shown = none}/>
    some(:emptying) => <StartOverDialog
      notebook={Notebook("Our seminar")}
      description="an empty one"
      on.close={@shown = none}
    />
    some(:restoring) => <StartOverDialog
      notebook={sample().notebook}
      description="the sample"
      on.close={@shown = none}
    />
    none => {}
  }
}

fn download() {
  Files.download(File([json.pretty(json.encode(store.notebook))], "{store.notebook.title}.json"))
  if find_clutter(store.notebook) is some(problem) {
    reason = problem_text(problem, store.notebook)
    warning = "This copy won't open until it's corrected in a text editor. {reason}"
    toasts.show(warning, kind: :warning, duration: 0s)
  }
}

view TitleDialog(on.close) {
  var title = copy store.notebook.title
  var problem: Text? = none
  live editor = form_editor()

  fn save() {
    @problem = @editor.save("Renamed.", () => :retitle(@title))
    if @problem is none { on.close() }
  }

  <FormDialog
    heading="Rename the catalog"
    problem={@problem}
    is_changed={@title != store.notebook.title}
    on.save={save()}
    on.close={on.close()}
  >
    <label>"Name" <input autofocus autocomplete="off" value={edit @title}/></label>
  </FormDialog>
}

pub view UnreadableNotice() {
  fn download_text() {
    Files.download(File([saved_text()], "unreadable catalog.json"))
  }

  if store.is_unreadable {
    <div class="alert warning row" role="alert">
      "The catalog that was saved here can't be read, so this is the sample or an older copy. Download it before you edit."
      <button class="small end" on.click={download_text()}>"Download what was saved"</button>
    </div>
  }
}
