// The properties that a member has picked in a theorem's form. Another tab may delete one while the
// form is open, or give its number another name, and a theorem without it would say more than the
// member did. So each pick keeps its name, and stays until the member removes it or is told.
import ./logic { PropertyId, Theorem }
import ./notebook { Notebook }

pub data Pick { id: PropertyId, name: Text }

fn pick_of(id: PropertyId, notebook: Notebook) -> Pick {
  Pick { id, name: notebook.properties[id].name }
}

// The form shows a pick for as long as its number is in use.
pub fn Pick.is_shown(self, notebook: Notebook) -> Bool { notebook.properties.has(@id) }

pub type Picks {
  pub readonly premises: List<Pick>,
  pub readonly conclusion: Pick?,
  // The conclusions that had vanished from the form when another was picked.
  displaced: List<Pick> = [],
}

pub fn Picks.new(theorem: Theorem?, notebook: Notebook) -> Picks {
  Picks {
    premises: (theorem?.premises else []).map(id => pick_of(id, notebook)),
    conclusion: theorem.map(it => pick_of(it.conclusion, notebook)),
  }
}

spec fn has_pick(picks: Picks, pick: Pick) -> Bool {
  picks.premises.has(pick) or picks.conclusion == pick or picks.displaced.has(pick)
}

pub fn Picks.premise_ids(self) -> List<PropertyId> { @premises.map(pick => pick.id) }

// `shown` is what the field now has. The member can't have removed a pick that it didn't show.
pub fn Picks.set_premises(edit self, shown: [PropertyId], notebook: Notebook) {
  claim every pick in old @premises {
    @premises.has(pick) == (shown.has(pick.id) or not notebook.properties.has(pick.id))
  }

  claim every id in shown {
    any pick in @premises { pick.id == id }
  }

  claim every pick in @premises { (old @premises).has(pick) or shown.has(pick.id) }
  claim @conclusion == old @conclusion and @displaced == old @displaced

  added = shown.filter(id => not @premises.any(pick => pick.id == id))
  @premises = @premises.filter(pick => shown.has(pick.id) or not pick.is_shown(notebook))
    + added.map(id => pick_of(id, notebook))
}

pub fn Picks.set_conclusion(edit self, id: PropertyId?, notebook: Notebook) {
  claim @conclusion?.id == id and @premises == old @premises
  claim every pick: Pick {
    if has_pick(old self, pick) and not notebook.properties.has(pick.id) { has_pick(self, pick) }
  }

  if @conclusion is some(was) and not was.is_shown(notebook) { @displaced.push(copy was) }
  @conclusion = id.map(it => pick_of(it, notebook))
}

// Returns the picks that the member has to be told of, and goes on with what the form shows.
pub fn Picks.take_lost(edit self, notebook: Notebook) -> List<Pick> {
  claim every pick: Pick {
    result.has(pick)
      == (has_pick(old self, pick) and notebook.properties.get(pick.id)?.name != pick.name)
  }

  // No premise or conclusion goes without a word, and no premise goes while the form shows it.
  claim every pick in old @premises { @premises.has(pick) or result.has(pick) }
  claim every was in old @premises {
    if notebook.properties.has(was.id) {
      any pick in @premises { pick.id == was.id }
    }
  }

  claim every pick in @premises {
    any was in old @premises { was.id == pick.id }
  }

  claim @conclusion == old @conclusion or (old @conclusion is some(was) and result.has(was))

  // Nothing is told twice.
  claim every pick: Pick {
    if has_pick(self, pick) { notebook.properties.get(pick.id)?.name == pick.name }
  }

  var all = @premises + @displaced
  if @conclusion is some(pick) { all.push(copy pick) }
  self = Picks {
    premises: @premises.filter(it => it.is_shown(notebook)).map(it => pick_of(it.id, notebook)),
    conclusion: @shown_conclusion(notebook).map(id => pick_of(id, notebook)),
  }

  all.filter(pick => notebook.properties.get(pick.id)?.name != pick.name)
}

pub fn Picks.shown_conclusion(self, notebook: Notebook) -> PropertyId? {
  if @conclusion is some(pick) and pick.is_shown(notebook) { pick.id } else { none }
}
