import text_search
import widgets/combobox
import ../rules/preview { Candidate, Line }

// Matches a file's new object or property with one of ours, or takes that back. `on.change` is
// given our number.
pub view Matcher(line: Line, candidates: [Candidate], on.change: Int?) {
  // This is none while the list is closed.
  var typed: Text? = none
  live id: HtmlName = match line.item {
    :object(it) => "match-object-{Int(it)}"
    :property(it) => "match-property-{Int(it)}"
    else => panic("only objects and properties are matched by hand")
  }

  fn press() {
    if line.alias is not none { return on.change(none) }
    @typed = if @typed is none { "" } else { none }
    if @typed is not none { Window.focus("{@id}-field") }
  }

  fn close() {
    @typed = none
    Window.focus(@id)
  }

  <button
    id={@id}
    class="ghost small"
    aria-label={
      if line.alias is some(alias) {
        "Unmatch {alias}"
      } else {
        "Match {line.text} with one of ours"
      }
    }
    aria-expanded={if line.alias is none { @typed is not none }}
    on.click={press()}
  >
    if line.alias is none { "Match…" } else { "Unmatch" }
  </button>
  if @typed is some(text) {
    <div class="choice">
      <combobox.Combobox
        id="{@id}-field"
        aria-label="Our name for {line.text}"
        placeholder="Our name for it"
        mode={:always_open}
        no_options="Nothing that's unmatched has such a name."
        text={text}
        options={candidates.filter(it => text_search.contains(it.name, text.trim()))}
        on.input={@typed = value}
        on.pick={
          on.change(value.number)
          close()
        }
        on.keydown.escape={
          event.prevent_default()
          close()
        }
      >
        view row(candidate) { {candidate.name} }
      </combobox.Combobox>
    </div>
  }
}
