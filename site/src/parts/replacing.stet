// The dialogs that put another catalog in the place of this one.
import router
import widgets/dialog
import ../rules/catalog { Catalog }
import ../rules/notebook { Notebook }
import ../rules/stops { Stop }
import ../store
import ./file_dialog { FileDialog }
import ./refusal { refuse_file }
import ./reports { report }

const undo_hint = "Undo can bring this one back until you leave the page or edit in another tab. To keep it, download a copy first."

// `seen` is the notebook as the dialog opened, or as its last try was stopped. A file is refused
// before any news is looked for, so unlike a form's refusal, that leaves `seen` as it was.
helper catalog_replacer() {
  var seen = copy store.notebook

  // If the notebook wouldn't open, returns why.
  pub fn replace(notebook: Notebook) -> Text? fails Stop {
    next = Catalog.open(notebook) catch refusal { return refuse_file(refusal, notebook) }
    store.replace(next, copy @seen) catch stop {
      @seen = store.notebook
      fail stop
    }

    report("Opened “{notebook.title}”.")
    router.push("/")
    none
  }
}

pub view OpenDialog(on.close) {
  var problem: Text? = none
  live replacer = catalog_replacer()

  fn open(notebook: Notebook) {
    @problem = @replacer.replace(notebook) catch stop { stop.reason() }
    if @problem is none { on.close() }
  }

  <FileDialog
    heading="Open a file"
    problem={edit @problem}
    on.read={open(value)}
    on.close={on.close()}
  >
    "It will replace “{store.notebook.title}”. {undo_hint}"
  </FileDialog>
}

// The question is drawn by the frame's ConfirmDialog.
pub view StartOverDialog(notebook: Notebook, description: Str, on.close) {
  live replacer = catalog_replacer()

  task ask {
    var question = "Replace this catalog with {description}?", detail: Text = undo_hint
    while await dialog.confirm(question, detail, accept: "Replace it", is_destructive: true) {
      _ = @replacer.replace(notebook) catch stop {
        (question, detail) = ("Replace another tab's work too?", stop.reason())
        continue
      }

      break
    }

    await on.close()
  }
}
