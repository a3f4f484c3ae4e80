import router
import widgets/dialog

const question = "Discard what you've typed?"

// A dialog around a form's fields. While `is_changed`, only Cancel throws them away without asking.
pub view FormDialog(
  heading: Str,
  problem: Text?,
  is_changed: Bool,
  on.save,
  on.close,
  children: view(),
  ...form,
) {
  task guard_the_typing {
    run while is_changed

    await router.ask_before_leaving(question)
  }

  action escape() {
    skip if running

    if not is_changed
        or await dialog.confirm(
          question,
          accept: "Discard it",
          decline: "Keep editing",
          is_destructive: true,
        ) {
      await on.close()
    }
  }

  <dialog.AlertDialog aria-label={heading} on.close={escape()}>
    <h2>{heading}</h2>
    <form on.submit={on.save()} ...>
      children()
      if problem is some(text) { <p class="alert danger" role="alert">{text}</p> }
      <footer>
        <button type="button" on.click={on.close()}>"Cancel"</button>
        <button class="primary">"Save"</button>
      </footer>
    </form>
  </dialog.AlertDialog>
}
