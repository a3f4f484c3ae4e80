// Questions, as links to the searches that answer them.
import ../rules/logic { PropertyId }
import ../rules/notebook { Question }
import ../rules/search { candidates, examples, standing }
import ../rules/wording { object_names, question_text }
import ../store

pub fn search_address(question: Question) -> Href {
  "/search?has={write_ids(question.has)}&lacks={write_ids(question.lacks)}"
}

pub fn write_ids(ids: [PropertyId]) -> Text { ids.map(id => "{Int(id)}").join("-") }

// Whatever isn't the number of a property is left out.
pub fn read_ids(text: Str) -> List<PropertyId> {
  ids = text.split('-').list().filter_map(word => PropertyId(try word.to_int()))
  Set.of(ids).keys().filter(id => store.notebook.properties.has(id))
}

pub view StandingBadge(question: Question) {
  match standing(store.catalog, question) {
    :open => <span class="standing unknown">"open"</span>
    :impossible => <span class="standing yes">"proved"</span>
    :found if question.lacks.is_empty() => <span class="standing yes">"example"</span>
    :found => <span class="standing no">"counterexample"</span>
  }
}

pub view QuestionList(questions: [Question], ...ul) {
  <ul class="list questions" ...>
    for question in questions key question {
      <li>
        <div>
          <a class="math" href={search_address(question)}>
            {question_text(store.notebook, question)}
          </a>
          " "
          <small>{progress(question)}</small>
        </div>
        " "
        <StandingBadge question={question}/>
      </li>
    }
  </ul>
}

fn progress(question: Question) -> Text {
  match standing(store.catalog, question) {
    :impossible => "It follows from the theorems."
    :found => "See {object_names(store.notebook, examples(store.catalog, question))}."
    :open => {
      worth_checking = candidates(store.catalog, question)
      if worth_checking.is_empty() { return "It needs a new object or a new theorem." }
      "Worth checking: {object_names(store.notebook, worth_checking)}."
    }
  }
}
