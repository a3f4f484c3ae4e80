// All about one property of one object.
import ../rules/changes { would_follow }
import ../rules/logic { Fact, PropertyId }
import ../rules/notebook { ObjectId }
import ../rules/status { status_of }
import ../rules/wording { fact_text }
import ../store
import ./entry_form { EntryForm }
import ./marks { Mark }
import ./proofs { FactText, ProofLines }

pub view FactPanel(object: ObjectId, property: PropertyId) {
  subject = store.notebook.objects.get(object) else return
  about = store.notebook.properties.get(property) else return
  status = status_of(store.catalog, object, property)

  <div class="stack">
    <header class="verdict">
      <Mark status={status}/>
      <h2>
        "{subject.name}: "
        if status.answer() is some(holds) {
          {fact_text(store.notebook, Fact { property, holds })}
        } else {
          "{about.name}?"
        }
      </h2>
    </header>
    if not about.description.is_empty() {
      <p class="muted meaning"><dfn>{about.name}</dfn> " — {about.description}"</p>
    }
    <Reasons object={object} property={property}/>
    <EntryForm object={object} property={property}/>
  </div>
}

pub view Reasons(object: ObjectId, property: PropertyId) {
  subject = store.notebook.objects.get(object) else return

  if store.catalog.answer(object, property) is some(holds) {
    fact = Fact { property, holds }
    proof = store.catalog.proof_of(object, fact) else return
    <ProofLines notebook={store.notebook} entries={subject.entries} fact={fact} proof={proof}/>
  } else {
    <p>"Unknown. The theorems allow either answer."</p>
    for holds in [true, false] {
      <WhatIf object={object} fact={Fact { property, holds }}/>
    }
  }
}

view WhatIf(object: ObjectId, fact: Fact) {
  following = would_follow(store.catalog, object, fact) else return

  <p class="what-if">
    if fact.holds { "A yes would " } else { "A no would " }
    if following.is_empty() { "settle nothing else" } else { "also give " }
    for at, other in following key at {
      if at > 0 { ", " }
      <FactText notebook={store.notebook} fact={other}/>
    }
    "."
  </p>
}
