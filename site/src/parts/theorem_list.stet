import ../rules/logic { TheoremId, Theorems }
import ../rules/wording { theorem_text }
import ../store

pub view TheoremList(theorems: Theorems, on.point: TheoremId) {
  <ul class="theorems">
    for id, theorem in theorems {
      <li on.pointerenter={on.point(id)} on.focusin={on.point(id)}>
        <span class="muted number">"{Int(id)}."</span>
        " "
        <div>
          <a class="math" href="/theorems/{Int(id)}">{theorem_text(store.notebook, theorem)}</a>
          " "
          <small>{theorem.note}</small>
        </div>
      </li>
    }
  </ul>
}
