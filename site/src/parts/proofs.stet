// Proofs, drawn as numbered lines.
import ../rules/chains { Clash, Step }
import ../rules/deduction { Proof }
import ../rules/logic { Fact, TheoremId }
import ../rules/notebook { Entry, Notebook }
import ../rules/wording { fact_text, reason_for, theorem_text }

pub view FactText(notebook: Notebook, fact: Fact) {
  <span class="fact" class.yes={fact.holds} class.no={not fact.holds}>
    {fact_text(notebook, fact)}
  </span>
}

pub view ProofLines(notebook: Notebook, entries: [Entry], fact: Fact, proof: Proof) {
  match proof {
    :direct(chain) => <ChainLines notebook={notebook} entries={entries} chain={chain}/>
    :indirect(clash) => {
      <p class="supposition">
        "Suppose instead: " <FactText notebook={notebook} fact={fact.opposite()}/> "."
      </p>
      <ClashLines notebook={notebook} entries={entries} clash={clash}/>
      <p>"It can't be both, so: " <FactText notebook={notebook} fact={fact}/> "."</p>
    }
  }
}

// The `marked` steps are those that come of an edit that was refused.
pub view ClashLines(notebook: Notebook, entries: [Entry], clash: Clash, marked: [Step] = []) {
  <div class="clash">
    <div class="one-hand">
      <h3>"On the one hand"</h3>
      <ChainLines notebook={notebook} entries={entries} chain={clash.has} marked={marked}/>
    </div>
    <div class="other-hand">
      <h3>"On the other"</h3>
      <ChainLines notebook={notebook} entries={entries} chain={clash.lacks} marked={marked}/>
    </div>
  </div>
}

view ChainLines(notebook: Notebook, entries: [Entry], chain: [Step], marked: [Step] = []) {
  <ol class="chain">
    for step in chain key step.fact {
      <li>
        <FactText notebook={notebook} fact={step.fact}/>
        " "
        if marked.has(step) { <span class="badge warning">"your edit"</span> " " }
        <small>
          match reason_for(step, chain, entries) {
            :entered(note) => "Entered. " <q class="note">{note}</q>
            :supposed => "Supposed."
            :deduced(from, id) => {
              "From {from}, by theorem {Int(id)}"
              if not step.fact.holds { " backward" }
              ": "
              // A theorem that was refused has no page, so a refusal has no links.
              <a class="statement" href={if marked.is_empty() { theorem_address(id) }}>
                {theorem_text(notebook, notebook.theorems[id])}
              </a>
            }
          }
        </small>
      </li>
    }
  </ol>
}

fn theorem_address(id: TheoremId) -> Href { "/theorems/{Int(id)}" }
