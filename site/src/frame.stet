// What's on every screen.
import browser
import icons { Icon }
import router
import widgets/dialog
import widgets/shortcuts
import widgets/toasts
import widgets/tooltips
import ./parts/file_menu { FileMenu, UnreadableNotice }
import ./parts/refusal { RefusalDialog }
import ./parts/reports { report }
import ./store
import ./store/history { Direction }

live commands = [
  shortcuts.Command { id: Direction.undo, label: "Undo", keys: "mod+z" },
  shortcuts.Command { id: Direction.redo, label: "Redo", keys: "mod+shift+z" },
]

pub view Frame(children: view()) {
  var listener = shortcuts.Listener()

  // A move to another screen loses nothing, so only a reload or closing the tab asks. The router's
  // ways to ask would hold up Back and Forward too.
  task ask_before_closing {
    run while store.is_unsaved or store.notes.has_unsaved

    window.on_beforeunload(event => event.prevent_default())
    await sleep(forever)
  }

  fn press(event: KeyEvent) { step(@listener.press(event, @commands) else return) }

  <div class="shell" on.keydown={press(event)}>
    <header>
      <a class="brand" href="/">
        <img src="/icon.svg" alt="" width="26" height="26"/>"Examples & Counterexamples"
      </a>
      <nav>
        <a href="/" aria-current={current(["", "objects"])}>
          <Icon name={icons.grid_3x3}/>"Objects"
        </a>
        <a href="/properties" aria-current={current(["properties"])}>
          <Icon name={icons.tags}/>"Properties"
        </a>
        <a href="/theorems" aria-current={current(["theorems"])}>
          <Icon name={icons.scroll_text}/>"Theorems"
        </a>
        <a href="/search" aria-current={current(["search"])}><Icon name={icons.search}/>"Search"</a>
        <a href="/questions" aria-current={current(["questions"])}>
          <Icon name={icons.circle_help}/>"Questions"
        </a>
      </nav>
      <div class="row">
        <button
          class="ghost icon"
          aria-label="Undo"
          data-tip="Undo"
          disabled={not history.can_undo}
          on.click={step(:undo)}
        >
          <Icon name={icons.undo_2}/>
        </button>
        <button
          class="ghost icon"
          aria-label="Redo"
          data-tip="Redo"
          disabled={not history.can_redo}
          on.click={step(:redo)}
        >
          <Icon name={icons.redo_2}/>
        </button>
        <FileMenu/>
      </div>
    </header>
    <main class="flow"><UnreadableNotice/>children()</main>
    <RefusalDialog/>
    <dialog.ConfirmDialog/>
    <toasts.ToastList/>
    <tooltips.Tooltips/>
  </div>
}

fn step(direction: Direction) {
  if store.undo_or_redo(direction) {
    report(if direction is :undo { "Undone." } else { "Redone." })
  }
}

// Marks a link as the present page, if the address begins with one of these.
fn current(sections: [Str]) -> Literal? {
  if sections.has(router.segments().first() else "") { "page" } else { none }
}
