// What can be done with the catalog as a whole. With no server, a file is how members share it.
import browser
import icons { Icon }
import json
import router
import widgets/dialog
import widgets/menus
import widgets/toasts
import ../rules/catalog { Catalog }
import ../rules/changes { problem_text }
import ../rules/flaws { find_clutter }
import ../rules/notebook { Notebook }
import ../rules/sample { sample }
import ../store
import ../store/saving { saved_text }
import ./file_dialog { FileDialog }
import ./form_dialog { FormDialog }
import ./merge_dialog { MergeDialog }
import ./redundancy_dialog { RedundancyDialog }

type Dialog = title | opening | merging | redundancy

pub view FileMenu() {
  var shown: Dialog? = none

  <menus.Menu class="ghost icon" aria-label="Catalog" data-tip="Catalog">
    view label() { <Icon name={icons.ellipsis}/> }
    <menus.MenuItem on.click={download()}>
      <Icon name={icons.download}/>"Download a copy"
    </menus.MenuItem>
    <menus.MenuItem on.click={@shown = :opening}>
      <Icon name={icons.folder_open}/>"Open a file…"
    </menus.MenuItem>
    <menus.MenuItem on.click={@shown = :merging}>
      <Icon name={icons.merge}/>"Merge a file…"
    </menus.MenuItem>
    <menus.MenuItem on.click={@shown = :redundancy}>
      <Icon name={icons.eraser}/>"Delete redundant entries…"
    </menus.MenuItem>
    <menus.MenuItem on.click={@shown = :title}><Icon name={icons.pencil}/>"Rename…"</menus.MenuItem>
    <menus.MenuItem on.click={start_over(Notebook("Our seminar"), "an empty one")}>
      <Icon name={icons.file}/>"Start an empty catalog…"
    </menus.MenuItem>
    <menus.MenuItem on.click={start_over(sample().notebook, "the sample")}>
      <Icon name={icons.rotate_ccw}/>"Restore the sample…"
    </menus.MenuItem>
  </menus.Menu>
  match @shown {
    some(:title) => <TitleDialog on.close={@shown = none}/>
    some(:opening) => <OpenDialog on.close={@shown = none}/>
    some(:merging) => <MergeDialog on.close={@shown = none}/>
    some(:redundancy) => <RedundancyDialog on.close={@shown = none}/>
    none => {}
  }
}

fn download() {
  Files.download(File([json.pretty(json.encode(store.notebook))], "{store.notebook.title}.json"))
  if find_clutter(store.notebook) is some(problem) {
    reason = problem_text(problem, store.notebook)
    warning = "This copy won't open until it's corrected in a text editor. {reason}"
    toasts.show(warning, kind: :warning, duration: 0s)
  }
}

action start_over(notebook: Notebook, description: Text) {
  skip if running

  var question = "Replace this catalog with {description}?", detail: Text = undo_hint
  loop {
    seen = copy store.notebook
    if not await dialog.confirm(question, detail, accept: "Replace it", is_destructive: true) {
      return
    }

    _ = store.replace(notebook, seen) catch stopped {
      (question, detail) = ("Replace another tab's work too?", stopped.reason)
      continue
    }

    return router.push("/")
  }
}

const undo_hint = "Undo can bring this one back until you leave the page or edit in another tab. To keep it, download a copy first."

view OpenDialog(on.close) {
  var seen = copy store.notebook
  var problem: Text? = none

  fn open(notebook: Notebook) {
    @problem = store.replace(notebook, copy @seen) catch stopped {
      @seen = store.notebook
      stopped.reason
    }

    if @problem is not none { return }
    router.push("/")
    on.close()
  }

  <FileDialog
    heading="Open a file"
    problem={edit @problem}
    on.read={open(value)}
    on.close={on.close()}
  >
    "It will replace “{store.notebook.title}”. {undo_hint}"
  </FileDialog>
}

view TitleDialog(on.close) {
  var title = copy store.notebook.title
  var problem: Text? = none
  live editor = store.editor()

  fn save() {
    @problem = @editor.save(:retitle(@title), "Renamed.")
    if @problem is none { on.close() }
  }

  <FormDialog
    heading="Rename the catalog"
    problem={@problem}
    is_changed={@title != store.notebook.title}
    on.save={save()}
    on.close={on.close()}
  >
    <label>"Name" <input autofocus autocomplete="off" value={edit @title}/></label>
  </FormDialog>
}

pub view UnreadableNotice() {
  fn download_text() {
    Files.download(File([saved_text()], "unreadable catalog.json"))
  }

  if store.is_unreadable {
    <div class="alert warning row" role="alert">
      "The catalog that was saved here can't be read, so this is the sample or an older copy. Download it before you edit."
      <button class="small end" on.click={download_text()}>"Download what was saved"</button>
    </div>
  }
}
