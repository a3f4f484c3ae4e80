// Looks for an object that has some properties and lacks others.
import icons { Icon }
import ../frame { Frame }
import ../parts/editing { edit_from_button }
import ../parts/fact_panel { Reasons }
import ../parts/proofs { ClashLines, FactText }
import ../parts/property_picker { PropertyPicker }
import ../parts/questions { QuestionList, StandingBadge, read_ids, write_ids }
import ../rules/deduction { find_clash }
import ../rules/notebook { ObjectId, Question }
import ../rules/search { candidates, examples }
import ../rules/wording { both_text, fact_text, question_text }
import ../store

pub view SearchScreen(edit has: Text = "", edit lacks: Text = "") at "/search" in Frame {
  live question = Question { has: read_ids(@has), lacks: read_ids(@lacks) }

  <title>"Search"</title>
  <header>
    <hgroup><h1>"Find an object"</h1><p>"An unknown never counts as a yes or a no."</p></hgroup>
  </header>
  <div class="columns">
    <div class="stack picker">
      <label for="has">"That has"</label>
      <PropertyPicker id="has" chosen={@question.has} on.change={@has = write_ids(value)}/>
    </div>
    <div class="stack picker">
      <label for="lacks">"But lacks"</label>
      <PropertyPicker id="lacks" chosen={@question.lacks} on.change={@lacks = write_ids(value)}/>
    </div>
  </div>
  if not @question.facts().is_empty() {
    <Findings question={@question}/>
  } else if store.notebook.pinned.is_empty() {
    <p class="empty">"Pick a property or two, and the catalog will answer."</p>
  } else {
    <section class="sheet stack">
      <h2>"Or try a pinned question"</h2>
      <QuestionList questions={store.notebook.pinned}/>
    </section>
  }
}

view Findings(question: Question) {
  live found = examples(store.catalog, question)
  live worth_checking = candidates(store.catalog, question)

  <section class="sheet stack" aria-label="Answer">
    <div class="row">
      <h2>{question_text(store.notebook, question)}</h2>
      <StandingBadge question={question}/>
      <PinButton question={question}/>
    </div>
    if find_clash(store.catalog.theory, question.facts()) is some(clash) {
      <p role="status">
        "No such object can exist. It would be {both_text(store.notebook, clash)}."
      </p>
      <ClashLines notebook={store.notebook} entries={[]} clash={clash}/>
    } else if @found.is_empty() {
      <p role="status">"No object is known to fit, and the theorems don't rule one out."</p>
    } else {
      <p role="status">"{@found.size.with_noun("object fits", "objects fit")}."</p>
      <div>
        for id in @found { <Example id={id} question={question}/> }
      </div>
    }
  </section>
  if not @worth_checking.is_empty() {
    <section class="sheet stack" aria-label="Worth checking">
      <h2>"Worth checking"</h2>
      <p class="muted">"Each of these could fit, but not enough is known about it."</p>
      <ul class="list">
        for id in @worth_checking { <Candidate id={id} question={question}/> }
      </ul>
    </section>
  }
}

view PinButton(question: Question) {
  live is_pinned = store.notebook.is_pinned(question)

  fn toggle() {
    if @is_pinned {
      edit_from_button(:unpin(question), "Unpinned.")
    } else {
      edit_from_button(:pin(question), "Pinned.")
    }
  }

  <button class="ghost end" on.click={toggle()}>
    if @is_pinned { <Icon name={icons.pin_off}/> "Unpin" } else { <Icon name={icons.pin}/> "Pin" }
  </button>
}

view Example(id: ObjectId, question: Question) {
  var is_open = false
  object = store.notebook.objects.get(id) else return

  <div class="example">
    <div class="row">
      <a class="math" href="/objects/{Int(id)}">{object.name}</a>
      <span class="muted">{object.description}</span>
      <button
        class="small end"
        aria-label="Why {object.name} fits"
        aria-expanded={@is_open}
        on.click={@is_open = not @is_open}
      >
        "Why?"
      </button>
    </div>
    if @is_open {
      <div class="columns">
        for fact in question.facts() key fact {
          <div class="stack"><Reasons object={id} property={fact.property}/></div>
        }
      </div>
    }
  </div>
}

view Candidate(id: ObjectId, question: Question) {
  object = store.notebook.objects.get(id) else return

  <li>
    <a class="math" href="/objects/{Int(id)}">{object.name}</a>
    " "
    <div class="row to-show">
      <span class="muted">"still to show:"</span>
      for fact in question.facts() if not store.catalog.knows(id, fact) key fact {
        " "
        <a href="/objects/{Int(id)}?property={Int(fact.property)}">
          {fact_text(store.notebook, fact)}
        </a>
      }
    </div>
  </li>
}
