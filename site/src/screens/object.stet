// One object's page: what it has, what it lacks and what's unknown, each with its reason.
import ../frame { Frame }
import ../parts/deleting
import ../parts/editing { edit_from_button }
import ../parts/entry_form { enter_with_draft }
import ../parts/fact_panel { FactPanel }
import ../parts/heading { Heading }
import ../parts/map { TheoremMap }
import ../parts/marks { Mark }
import ../parts/missing { Missing }
import ../parts/name_dialog { NameDialog }
import ../parts/panel { Panel }
import ../rules/chains { Chain }
import ../rules/logic { Fact, PropertyId }
import ../rules/notebook { Entry, Object, ObjectId }
import ../rules/status { status_of }
import ../rules/wording { short_reason }
import ../store

pub view ObjectScreen(number: Int, edit property: Int? = none) at "/objects/{number}" in Frame {
  if store.notebook.objects.get(ObjectId(number)) is some(object) {
    <Top id={ObjectId(number)} object={object}/>
    <Facts id={ObjectId(number)} property={edit @property}/>
  } else {
    <Missing kind="object"/>
  }
}

// `property` is the number of the one that was picked, which is kept in the address.
view Facts(id: ObjectId, edit property: Int?) {
  live picked = store.notebook.properties.keys().first_where(it => Int(it) == @property)
  live chosen = @picked else store.notebook.properties.keys().first()

  fn pick(which: PropertyId) { @property = Int(which) }

  if @chosen is some(chosen) {
    <div class="beside">
      <div class="stack" tabindex="-1">
        if not store.notebook.theorems.is_empty() {
          <ProofMap id={id} chosen={chosen} on.pick={pick(value)}/>
        }
        <Group id={id} title="Unknown" answer={none} chosen={chosen} on.pick={pick(value)}/>
        <div class="columns">
          <Group id={id} title="Has" answer={true} chosen={chosen} on.pick={pick(value)}/>
          <Group id={id} title="Lacks" answer={false} chosen={chosen} on.pick={pick(value)}/>
        </div>
      </div>
      <Panel
        key={chosen}
        label="The chosen fact"
        is_raised={@picked is not none}
        on.close={@property = none}
      >
        <FactPanel object={id} property={chosen}/>
      </Panel>
    </div>
  } else {
    <p class="empty">"There are no properties to ask about yet."</p>
  }
}

view ProofMap(id: ObjectId, chosen: PropertyId, on.pick: PropertyId) {
  live chain = direct_proof(id, chosen)

  <figure class="sheet">
    <TheoremMap
      lit={@chain.last()?.theorem}
      numbered={@chain.map(step => step.fact.property)}
      object={id}
      chosen={chosen}
      on.pick={on.pick(value)}
    />
    <figcaption>
      "Each arrow is a theorem."
      if @chain.size > 1 {
        " The numbers are the lines of the proof, and its last step is drawn in bold."
      }
    </figcaption>
  </figure>
}

// A proof by contradiction isn't put on the map, since most of its lines are only supposed.
fn direct_proof(id: ObjectId, property: PropertyId) -> Chain {
  holds = store.catalog.answer(id, property) else return []
  some(:direct(chain)) = store.catalog.proof_of(id, Fact { property, holds }) else return []
  chain
}

view Top(id: ObjectId, object: Object) {
  var is_editing = false

  fn delete() {
    detail = "Its {object.entries.size.with_noun("entered fact", "entered facts")} will go too."
    deleting.ask(object.name, detail, :delete_object(id), "/")
  }

  <Heading
    title={object.name}
    detail={object.description}
    on.edit={@is_editing = true}
    on.delete={delete()}
  />
  if @is_editing {
    <NameDialog
      subject={:object(id)}
      name={object.name}
      description={object.description}
      on.close={@is_editing = false}
    />
  }
}

view Group(id: ObjectId, title: Str, answer: Bool?, chosen: PropertyId, on.pick: PropertyId) {
  live members =
    store.notebook.properties.keys().filter(it => store.catalog.answer(id, it) == answer)

  if not @members.is_empty() {
    <section class="sheet group" aria-label={title}>
      <h2>"{title} " <small>"{@members.size}"</small></h2>
      <ul class="facts">
        for property in @members {
          <li>
            <FactButton
              id={id}
              property={property}
              aria-current={if property == chosen { "true" }}
              on.click={on.pick(property)}
            />
            if answer is none {
              <QuickAnswers id={id} property={property} is_chosen={property == chosen}/>
            }
          </li>
        }
      </ul>
    </section>
  }
}

view FactButton(id: ObjectId, property: PropertyId, ...button) {
  object = store.notebook.objects.get(id) else return
  about = store.notebook.properties.get(property) else return
  status = status_of(store.catalog, id, property)

  <button class="plain" aria-label="{about.name}: {status.label}" ...>
    <Mark status={status}/>
    <span>
      <span class="math">{about.name}</span>
      " "
      if status.answer() is some(holds)
          and store.catalog.proof_of(id, Fact { property, holds }) is some(found) {
        <small>{short_reason(store.notebook, object.entries, found)}</small>
      }
    </span>
  </button>
}

view QuickAnswers(id: ObjectId, property: PropertyId, is_chosen: Bool) {
  // Only the chosen fact's note is in view. Any other may have been forgotten, so it goes on
  // waiting.
  fn enter(holds: Bool) {
    fact = Fact { property, holds }
    if is_chosen {
      enter_with_draft(id, fact, "Entered.")
    } else {
      edit_from_button(:enter(id, Entry { fact }), "Entered.")
    }
  }

  name = (store.notebook.properties.get(property) else return).name

  <button type="button" class="small yes" aria-label="Enter yes for {name}" on.click={enter(true)}>
    "Yes"
  </button>
  <button type="button" class="small no" aria-label="Enter no for {name}" on.click={enter(false)}>
    "No"
  </button>
}
