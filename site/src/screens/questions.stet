// Which implications are proved, which have a counterexample, and which still have neither.
import fields
import icons { Icon }
import extra/data_table
import extra/data_table/pagination { Pagination }
import ../frame { Frame }
import ../parts/columns { property_columns, property_of }
import ../parts/questions { QuestionList, search_address }
import ../rules/logic { PropertyId }
import ../rules/search { Standing, implication, open_implications, standing }
import ../rules/wording { question_text }
import ../store

const questions_per_page = 10

data Row { id: Int, name: Text }
Row is fields.Fields

table label_of(kind: Standing) -> Str {
  :impossible => "proved"
  :found      => "has a counterexample"
  :open       => "open"
}

pub view QuestionsScreen() at "/questions" in Frame {
  <title>"Questions"</title>
  <header>
    <hgroup>
      <h1>"Questions"</h1>
      <p>
        "A question is open until it has a proof from the theorems, or a counterexample among the objects."
      </p>
    </hgroup>
  </header>
  if store.notebook.properties.size < 2 {
    <p class="empty">"Questions appear here once there are two properties."</p>
  } else {
    <div class="beside wider">
      <Implications/>
      <div class="stack"><OpenQuestions/><PinnedQuestions/></div>
    </div>
  }
}

view OpenQuestions() {
  var wanted_page = 1
  live questions = open_implications(store.catalog)
  live pages = @questions.chunks(questions_per_page).map(chunk => copy chunk)
  live page = min(@wanted_page, @pages.size)

  <section class="sheet stack" aria-label="Open">
    <h2>"Still without a counterexample " <small>"{@questions.size}"</small></h2>
    if @pages.get(@page - 1) is some(shown) {
      <QuestionList questions={shown}/>
    } else {
      <p class="muted">"None. Each implication between two properties is settled."</p>
    }
    if @pages.size > 1 {
      <Pagination
        page={@page}
        page_count={@pages.size}
        label="Open questions"
        on.change={@wanted_page = value}
      />
    }
  </section>
}

view PinnedQuestions() {
  <section class="sheet stack" aria-label="Pinned">
    <h2>"Pinned"</h2>
    <QuestionList questions={store.notebook.pinned}/>
    <p class="muted">
      "To follow a question with several premises, "
      <a href="/search">"search for it"</a>
      " and pin it."
    </p>
  </section>
}

view Implications() {
  live rows =
    store.notebook.properties.map((id, property) => Row { id: Int(id), name: property.name })
  live columns = property_columns(data_table.column("name", "Does this imply…"))
  live table = data_table.table(@rows, row => "{row.id}", @columns)

  <div class="stack">
    <ul class="legend" aria-label="What the marks mean">
      for kind in [Standing.impossible, :found, :open] {
        <li><StandingMark kind={kind}/>{label_of(kind)}</li>
      }
    </ul>
    <data_table.Table table={@table} label="Implications" cards={false} class="pin-first chart">
      view cell(row, field) {
        match property_of(field) {
          none => <a class="math" href="/properties/{row.id}">{row.name}</a>
          some(conclusion) => if Int(conclusion) != row.id {
            <Cell premise={PropertyId(row.id)} conclusion={conclusion}/>
          }
        }
      }
    </data_table.Table>
    if @table.page_count > 1 { <data_table.Footer table={@table}/> }
  </div>
}

// There are too many cells to Tab through, and the Search screen reaches each of them.
view Cell(premise: PropertyId, conclusion: PropertyId) {
  if not store.notebook.properties.has(premise) or not store.notebook.properties.has(conclusion) {
    return
  }

  question = implication(premise, conclusion)
  kind = standing(store.catalog, question)
  text = question_text(store.notebook, question)

  <a
    class="cell"
    href={search_address(question)}
    tabindex="-1"
    aria-label="{text} {label_of(kind)}"
    data-tip={text}
  >
    <StandingMark kind={kind}/>
  </a>
}

view StandingMark(kind: Standing) {
  match kind {
    :impossible => <span class="mark yes solid" aria-hidden="true">"⇒"</span>
    :found => <span class="mark no" aria-hidden="true"><Icon name={icons.x}/></span>
    :open => <span class="mark unknown" aria-hidden="true">"?"</span>
  }
}
