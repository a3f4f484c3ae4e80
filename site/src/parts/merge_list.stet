// The lines of a merge's preview, by kind, each with its tick.
import ../rules/merge { Choices }
import ../rules/preview { Candidate, Line, Preview }
import ./matcher { Matcher }

pub view MergeList(preview: Preview, edit choices: Choices) {
  <Section
    title="Properties"
    lines={preview.properties}
    candidates={preview.free_properties}
    choices={edit @choices}
  />
  <Section title="Theorems" lines={preview.theorems} choices={edit @choices}/>
  <Section title="Pinned questions" lines={preview.questions} choices={edit @choices}/>
  if not preview.objects.is_empty() {
    <details open>
      <summary>"Objects and their facts"</summary>
      <ul class="lines">
        for group in preview.objects key group.object.item {
          <li class="group">
            <Row line={group.object} candidates={preview.free_objects} choices={edit @choices}/>
            <ul class="facts">
              for line in group.facts.sorted_by(it => not is_brief(it)) {
                <li class.brief={is_brief(line)}>
                  <Row line={line} object={group.object.text} choices={edit @choices}/>
                </li>
              }
            </ul>
          </li>
        }
      </ul>
    </details>
  }
}

fn is_brief(line: Line) -> Bool { line.news == :new("") }

view Section(title: Str, lines: [Line], candidates: [Candidate] = [], edit choices: Choices) {
  if lines.is_empty() { return }

  <details open>
    <summary>{title}</summary>
    <ul class="lines">
      for line in lines {
        <li><Row line={line} candidates={candidates} choices={edit @choices}/></li>
      }
    </ul>
  </details>
}

// A fact's row is given the name of its object.
view Row(line: Line, object: Text? = none, candidates: [Candidate] = [], edit choices: Choices) {
  name = if object is some(it) { "{it}: {line.text}" } else { copy line.text }
  kind = if line.item is :object(_) | :property(_) { "description" } else { "note" }

  <div class="line">
    if line.news is :new(_) {
      <Tick line={line} label="Add {name}" choices={edit @choices}>
        <span class="math">{line.text}</span>
        if line.item is :object(_) { " " <span class="badge">"new"</span> }
      </Tick>
    } else {
      <span class="name">
        <span class="math">{line.text}</span>
        if line.alias is some(alias) { " " <small>"is “{alias}” in the file"</small> }
      </span>
    }
    if line.alias is not none or (line.news is :new(_) and not candidates.is_empty()) {
      <Matcher
        line={line}
        candidates={candidates}
        on.change={@choices.set_match(line.item, value)}
      />
    }
    match line.news {
      :new(note) => if not note.is_empty() { <p class="note">{note}</p> }
      :fills(note) => {
        <div class="filling">
          <Tick line={line} label="Add the file's {kind} for {name}" choices={edit @choices}>
            "Add the file's {kind}: " <q>{note}</q>
          </Tick>
        </div>
      }
      :differs(ours, theirs) => {
        <dl class="differs">
          <dt>"Ours stays"</dt><dd>{ours}</dd>
          <dt>"The file's"</dt><dd>{theirs}</dd>
        </dl>
      }
      :same => {}
    }
  </div>
}

view Tick(line: Line, label: Str, edit choices: Choices, children: view()) {
  live is_left_out = line.is_left_out(@choices.unticked)

  fn tick(is_on: Bool) {
    if is_on { @choices.unticked.swap_remove(line.item) } else { @choices.unticked.add(line.item) }
  }

  <label class="tick" class.left-out={@is_left_out}>
    <input
      type="checkbox"
      aria-label={label}
      checked={line.is_ticked(@choices.unticked)}
      disabled={@is_left_out}
      on.change={tick(checked)}
    />
    <span>
      children() if @is_left_out { " " <small>"left out"</small> }
    </span>
  </label>
}
