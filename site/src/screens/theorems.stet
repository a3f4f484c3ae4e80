// The list of theorems, and each one's page.
import icons { Icon }
import router
import ../frame { Frame }
import ../parts/deleting
import ../parts/heading { Heading }
import ../parts/map { TheoremMap }
import ../parts/missing { Missing }
import ../parts/questions { QuestionList }
import ../parts/theorem_dialog { TheoremDialog }
import ../parts/theorem_list { TheoremList }
import ../rules/changes { resting_on }
import ../rules/logic { Theorem, TheoremId }
import ../rules/search { questions_about }
import ../rules/wording { fact_text, theorem_text }
import ../store

pub view TheoremsScreen() at "/theorems" in Frame {
  var is_adding = false
  var pointed_at: TheoremId? = none

  <title>"Theorems"</title>
  <header>
    <hgroup>
      <h1>"Theorems"</h1>
      <p>
        "Each is applied to every object, forward from its premises and backward from a false conclusion."
      </p>
    </hgroup>
    <button
      class="primary"
      disabled={store.notebook.properties.size < 2}
      on.click={@is_adding = true}
    >
      <Icon name={icons.plus}/>"Add theorem"
    </button>
  </header>
  if @is_adding { <TheoremDialog on.close={@is_adding = false}/> }
  if store.notebook.properties.size < 2 {
    <p class="empty">"A theorem needs at least two properties."</p>
  } else if store.notebook.theorems.is_empty() {
    <p class="empty">"There are no theorems yet, so nothing can be deduced."</p>
  } else {
    <figure class="sheet">
      <TheoremMap lit={@pointed_at} on.pick={router.push("/properties/{Int(value)}")}/>
      <figcaption>
        "Point at a theorem below to light it up. One with several premises only shows then."
      </figcaption>
    </figure>
    <div class="sheet">
      <TheoremList theorems={store.notebook.theorems} on.point={@pointed_at = value}/>
    </div>
  }
}

pub view TheoremScreen(number: Int) at "/theorems/{number}" in Frame {
  var is_editing = false

  if store.notebook.theorems.get(TheoremId(number)) is some(theorem) {
    <Details id={TheoremId(number)} theorem={theorem} on.edit={@is_editing = true}/>
  } else {
    <Missing kind="theorem"/>
  }

  // The form may outlast its theorem, as edited_theorem.stet says.
  if @is_editing {
    <TheoremDialog id={TheoremId(number)} on.close={@is_editing = false}/>
  }
}

view Details(id: TheoremId, theorem: Theorem, on.edit) {
  live resting = resting_on(store.catalog, id)

  fn delete() {
    detail = "{@resting.size.with_noun("deduced fact has", "deduced facts have")} no other support."
    deleting.ask("theorem {Int(id)}", detail, :delete_theorem(id), "/theorems")
  }

  <Heading
    title={theorem_text(store.notebook, theorem)}
    detail="Theorem {Int(id)}. {theorem.note}"
    on.edit={on.edit()}
    on.delete={delete()}
  />
  <div class="columns top">
    <section class="sheet stack">
      <h2>
        if theorem.premises.size == 1 {
          "Does the converse hold?"
        } else {
          "Is it the best possible?"
        }
      </h2>
      <QuestionList questions={questions_about(theorem)}/>
    </section>
    <section class="sheet stack" aria-label="What rests on it">
      <h2>"What rests on it"</h2>
      if @resting.is_empty() {
        <p class="muted">"No fact would be lost without this theorem."</p>
      } else {
        <p class="muted">"Without this theorem, these would be unknown."</p>
        <ul class="links">
          for (object, fact) in @resting key (object, fact) {
            <li>
              <a class="math" href="/objects/{Int(object)}?property={Int(fact.property)}">
                "{store.notebook.objects[object].name}: {fact_text(store.notebook, fact)}"
              </a>
            </li>
          }
        </ul>
      }
    </section>
  </div>
}
