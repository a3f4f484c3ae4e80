// Asks for another member's file, shows what it would add, and merges what's ticked.
import ../rules/carrying { carried_over }
import ../rules/catalog { Catalog }
import ../rules/changes { Changes, changes_between }
import ../rules/combining { Item }
import ../rules/matching { find_matches }
import ../rules/merge { Choices, Obstacle, merged }
import ../rules/notebook { Notebook }
import ../rules/preview { Preview, additions_text }
import ../rules/wording { object_names, problem_text }
import ../store
import ./conflict_panel { ConflictPanel }
import ./file_dialog { FileDialog }
import ./guarded_dialog { GuardedDialog }
import ./merge_list { MergeList }
import ./previewing { previewed_catalog }
import ./refusal { refuse_file }
import ./reports { report }

pub view MergeDialog(on.close) {
  var theirs: Notebook? = none
  var problem: Text? = none

  fn check(notebook: Notebook) {
    _ = Catalog.open(notebook) catch refusal {
      @problem = refuse_file(refusal, notebook)
      return
    }

    @theirs = notebook
  }

  if @theirs is some(file) {
    <PreviewDialog theirs={file} on.close={on.close()}/>
  } else {
    <FileDialog
      heading="Merge a file"
      problem={edit @problem}
      on.read={check(value)}
      on.close={on.close()}
    >
      "You'll see what it would add to “{store.notebook.title}”. Nothing changes until you press Merge."
    </FileDialog>
  }
}

type Outlook = clear(Changes) | blocked(Obstacle)

fn outlook_for(ours: Catalog, theirs: Notebook, choices: Choices) -> Outlook {
  both = merged(ours, theirs, choices) catch obstacle { return :blocked(obstacle) }
  :clear(changes_between(ours, both))
}

view PreviewDialog(theirs: Notebook, on.close) {
  var choices = Choices {}

  // The choices are made in terms of our catalog, so they follow another tab's change with it.
  live ours = previewed_catalog(
    :outdated_merge,
    on.news: @choices = carried_over(@choices, theirs, value, store.notebook),
  )

  live matches = find_matches(@ours.seen.notebook, theirs, @choices.by_hand)
  live preview = Preview(@ours.seen.notebook, theirs, @matches)
  live additions = @preview.lines().filter(line => line.is_addition())
  live is_any_ticked = @additions.any(line => line.is_ticked(@choices.unticked))
  live outlook = outlook_for(@ours.seen, theirs, @choices)

  // The button that was pressed goes, and the focus mustn't go with it.
  fn untick(item: Item) {
    @choices.unticked.add(item)
    Window.focus(if @outlook is :blocked(:conflict(_)) { "conflict" } else { "offer" })
  }

  fn merge() {
    report("Merged “{theirs.title}”.", store.merge(theirs, copy @choices, copy @ours.seen.notebook))
    on.close()
  }

  <GuardedDialog
    heading="Merge a file"
    question="Discard what you've chosen for this merge?"
    is_changed={@choices != Choices {}}
    on.close={on.close()}
  >
    <div class="merge" tabindex="-1" autofocus>
      if @outlook is :blocked(:conflict(found)) {
        causes = found.causes(@ours.seen.notebook, theirs)
        <ConflictPanel
          conflict={found}
          ours={@ours.seen.notebook}
          causes={@additions.filter(line => causes.has(line.item))}
          on.untick={untick(value)}
        />
      }
      if @outlook is not :blocked(:clutter(_)) {
        <p class="offer" id="offer" tabindex="-1">
          if @additions.is_empty() {
            "There's nothing to add."
          } else {
            "“{theirs.title}” has {additions_text(@additions)} to add."
          }
        </p>
        <MergeList preview={@preview} choices={edit @choices}/>
      }
    </div>
    <footer>
      if @ours.notice is some(text) { <p class="alert warning" role="alert">{text}</p> }
      <p class="outlook" class.danger={@outlook is :blocked(_)} role="status">
        match @outlook {
          :blocked(obstacle) => "{obstacle_text(obstacle, @ours.seen.notebook)}"
          :clear(changes) => if @is_any_ticked {
            {forecast(changes)}
          } else if not @additions.is_empty() {
            "Nothing is ticked."
          }
        }
        if @outlook is :blocked(:conflict(_)) {
          " " <button class="link" on.click={Window.focus("conflict")}>"Show why"</button>
        }
      </p>
      <button on.click={on.close()}>"Cancel"</button>
      <button
        class="primary"
        disabled={@outlook is :blocked(_) or not @is_any_ticked}
        on.click={@ours.confirm(() => merge())}
      >
        "Merge"
      </button>
    </footer>
  </GuardedDialog>
}

fn forecast(changes: Changes) -> Text {
  facts = changes.gained.with_noun("new fact", "new facts")
  questions = changes.settled.with_noun("pinned question", "pinned questions")
  "{facts} would follow, and {questions} would be settled."
}

fn obstacle_text(obstacle: Obstacle, ours: Notebook) -> Text {
  match obstacle {
    :clutter(problem) =>
      "Nothing can be merged until our own catalog is corrected. {problem_text(problem, ours)}"
    :problem(problem) => "This can't be merged. {problem_text(problem, ours)}"
    :conflict(found) => "This can't be merged. It leads to a contradiction about {object_names(found.first.notebook, found.objects)}."
  }
}
