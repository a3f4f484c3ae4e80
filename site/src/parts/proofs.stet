// Proofs, drawn as numbered lines.
import ../rules/chains { Clash, Step }
import ../rules/deduction { Proof }
import ../rules/logic { Fact, TheoremId }
import ../rules/notebook { Entry, Notebook }
import ../rules/wording { fact_text, reason_for, theorem_text }

pub view FactText(notebook: Notebook, fact: Fact) {
  <span class="fact" class.yes={fact.holds} class.no={not fact.holds}>
    {fact_text(notebook, fact)}
  </span>
}

pub view ProofLines(notebook: Notebook, entries: [Entry], fact: Fact, proof: Proof) {
  match proof {
    :direct(chain) => <ChainLines notebook={notebook} entries={entries} chain={chain}/>
    :indirect(clash) => {
      <p class="supposition">
        "Suppose instead: " <FactText notebook={notebook} fact={fact.opposite()}/> "."
      </p>
      <ClashLines notebook={notebook} entries={entries} clash={clash}/>
      <p>"It can't be both, so: " <FactText notebook={notebook} fact={fact}/> "."</p>
    }
  }
}

// A refusal passes `marked`, which are the steps that come of the edit or the merge, and get
// `badge`. Its theorems may have no pages, so they aren't links.
pub view ClashLines(
  notebook: Notebook,
  entries: [Entry],
  clash: Clash,
  marked: List<Step>? = none,
  badge: Str = "your edit",
) {
  <div class="clash">
    <div class="one-hand">
      <h3>"On the one hand"</h3>
      <ChainLines
        notebook={notebook}
        entries={entries}
        chain={clash.has}
        marked={marked}
        badge={badge}
      />
    </div>
    <div class="other-hand">
      <h3>"On the other"</h3>
      <ChainLines
        notebook={notebook}
        entries={entries}
        chain={clash.lacks}
        marked={marked}
        badge={badge}
      />
    </div>
  </div>
}

view ChainLines(
  notebook: Notebook,
  entries: [Entry],
  chain: [Step],
  marked: List<Step>? = none,
  badge: Str = "",
) {
  <ol class="chain">
    for step in chain key step.fact {
      <li>
        <FactText notebook={notebook} fact={step.fact}/>
        " "
        if marked?.has(step) == true { <span class="badge warning">{badge}</span> " " }
        <small>
          match reason_for(step, chain, entries) {
            :entered(note) => "Entered. " <q class="note">{note}</q>
            :supposed => "Supposed."
            :deduced(from, id) => {
              "From {from}, by theorem {Int(id)}"
              if not step.fact.holds { " backward" }
              ": "
              <a class="statement" href={if marked is none { theorem_address(id) }}>
                {theorem_text(notebook, notebook.theorems[id])}
              </a>
            }
          }
        </small>
      </li>
    }
  </ol>
}

fn theorem_address(id: TheoremId) -> Href { "/theorems/{Int(id)}" }
