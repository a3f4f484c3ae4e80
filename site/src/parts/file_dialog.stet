import uploads
import widgets/dialog
import ../rules/file { read_notebook }
import ../rules/notebook { Notebook }

// Asks for a file, and reads it. `problem` is why the last one was refused, here or by the caller.
pub view FileDialog(
  heading: Str,
  edit problem: Text?,
  on.read: Notebook,
  on.close,
  children: view(),
) {
  action open(file: File) {
    restart if running

    text = await Files.read_text(file) else ""
    notebook = read_notebook(text) catch unreadable {
      @problem = match unreadable {
        :not_a_catalog => "That file isn't a catalog."
        :unknown_field(name) =>
          "That catalog can't be opened. It has a field that this page doesn't know: “{name}”."
      }

      return
    }

    await on.read(notebook)
  }

  <dialog.Dialog aria-label={heading} on.close={on.close()}>
    <h2>{heading}</h2>
    <p>children()</p>
    <uploads.DropZone class="empty" on.files={if value.first() is some(file) { open(file) }}>
      <uploads.FileButton
        accept=".json,application/json"
        multiple={false}
        on.files={if value.first() is some(file) { open(file) }}
      >
        "Choose a file"
      </uploads.FileButton>
      "or drop one here"
    </uploads.DropZone>
    if @problem is some(text) { <p class="alert danger" role="alert">{text}</p> }
    <footer><button on.click={on.close()}>"Cancel"</button></footer>
  </dialog.Dialog>
}
