// Another tab changes the properties while a theorem's form is open.
import random
import test_tabs { BrowserTab, css, open_tab }
import ../helpers {
  chips, click_each, holding, last_toast, pick, save_elsewhere, save_form, saved, totals, two_tabs,
  type_theorem,
}
import ../rules/logic { PropertyId }
import ../rules/notebook { Notebook }

with test_tabs

const premises_field = "Whatever has all of"
const conclusion_field = "Also has"
const proof_field = "Proof or source (optional)"

fn delete_property(tab: BrowserTab, name: Str) {
  tab.click("Properties")
  tab.click(css("tbody a", text: name))
  click_each(tab, ["Delete", "Delete it", "Objects"])
}

fn reason(tab: BrowserTab) -> Text { tab.texts(css("dialog .alert")).join(" ") }

fn stopped(what: Str) -> Text {
  "Another tab has changed this, so nothing was done. It has {what}. Try again if you still mean to."
}

test "a premise that another tab deletes stops the first Save, even after one more is picked" {
  (tab, other) = two_tabs("/theorems")
  type_theorem(tab, ["local", "Bézout"], "Euclidean")
  tab.type(proof_field, "It's a valuation ring.")
  delete_property(other, "local")
  pick(tab, premises_field, "Noetherian")
  tab.click("Save")
  expect tab.count(css(".theorems li")) == 23 and totals(other) == [38, 178, 9]
  expect reason(tab) == stopped("deleted “local”")
  expect tab.value(proof_field) == "It's a valuation ring."
  other.click("Questions")
  expect other.is_visible("Does PID imply Euclidean? open")
}

test "the second Save takes what the form then shows" {
  (tab, other) = two_tabs("/theorems")
  type_theorem(tab, ["local", "field"], "commutative")
  delete_property(other, "local")
  tab.click("Save")
  expect reason(tab) == stopped("deleted “local”")
  click_each(tab, ["Save", "field ⇒ commutative"])
  expect tab.address() == "/theorems/26"
}

test "a deleted conclusion stops the first Save, and the second asks for one" {
  (tab, other) = two_tabs("/theorems")
  type_theorem(tab, ["field"], "local")
  delete_property(other, "local")
  tab.click("Save")
  expect reason(tab) == stopped("deleted “local”")
  tab.click("Save")
  expect reason(tab) == "Pick a conclusion."
}

test "deleting a property that isn't picked doesn't stop a theorem" {
  (tab, other) = two_tabs("/theorems")
  type_theorem(tab, ["Bézout", "Noetherian"], "UFD")
  delete_property(other, "local")
  tab.click("Save")
  expect last_toast(tab) == "Theorem saved." and tab.is_visible("Bézout + Noetherian ⇒ UFD")
}

test "a theorem that's being edited keeps its typing when it goes with one of its properties" {
  (tab, other) = two_tabs("/theorems/25")
  tab.click("Edit")
  tab.type(conclusion_field, "Noetherian")
  tab.type(proof_field, "Its ideals are invertible.")
  delete_property(other, "local")
  pick(tab, premises_field, "domain")
  tab.click("Save")
  expect reason(tab) == stopped("deleted “local” and deleted theorem 25")
  expect tab.value(proof_field) == "Its ideals are invertible."
  tab.click("Save")
  expect tab.texts(css("hgroup"))
    == ["Dedekind + domain ⇒ Noetherian Theorem 26. Its ideals are invertible."]
}

test "one stop names both a renamed premise and a changed theorem" {
  (tab, other) = two_tabs("/theorems/25")
  tab.click("Edit")
  tab.type(proof_field, "Mine")
  save_form(other, ["Properties", "local", "Edit"], "quasi-local")
  other.visit("/theorems/25")
  save_form(other, ["Edit"], "Theirs", field: proof_field)
  tab.click("Save")
  expect reason(tab) == stopped("renamed or replaced “local” and changed theorem 25")
  expect saved(tab).theorems[TheoremId(25)].note == "Theirs"
  tab.click("Save")
  expect other.texts(css("hgroup")) == ["Dedekind + quasi-local ⇒ Euclidean Theorem 25. Mine"]
}

test "a theorem's form closes if another tab deletes just that theorem" {
  (tab, other) = two_tabs("/theorems/25", other_address: "/theorems/25")
  tab.click("Edit")
  click_each(other, ["Delete", "Delete it"])
  expect tab.is_visible("There's no such theorem") and tab.count(css("dialog")) == 0
  other.click("Undo")
  expect tab.is_visible("Edit") and tab.count(css("dialog")) == 0
}

test "the rest of a double click isn't the second Save" {
  (tab, other) = two_tabs("/theorems")
  type_theorem(tab, ["local", "field"], "commutative")
  delete_property(other, "local")
  tab.click("Save")

  // The next reason takes this one's place, so Save doesn't move from under the pointer.
  other.click("Properties")
  other.click(css("tbody a", text: "field"))
  save_form(other, ["Edit"], "cuerpo")
  tab.double_click("Save")
  expect tab.count(css(".theorems li")) == 23
    and reason(tab) == stopped("renamed or replaced “field”")
}

// With no objects and no theorems, any theorem about these is accepted. Each `turn` gives the same
// numbers other names.
fn letters(turn: Int) -> Notebook {
  var notebook = Notebook("Letters")
  for letter in ["p", "q", "r", "s", "t"] {
    notebook = notebook.edited(:save_property(none, "{letter}{turn}", ""))
  }

  notebook
}

type Move = pick_premise | remove_premise | pick_conclusion | save | elsewhere(Change)
type Change = add | delete | rename | open_file | undo

// The other tab's catalog, and those that its Undo would bring back.
type Elsewhere { now: Notebook = letters(0), earlier: List<Notebook> = [] }

fn Elsewhere.make(edit self, change: Change, id: PropertyId, turn: Int) {
  if change is not :undo { @earlier.push(copy @now) }
  @now = match change {
    :add => @now.edited(:save_property(none, "n{turn}", ""))
    :delete => @now.edited(:delete_property(id))
    :rename => @now.edited(:save_property(id, "m{turn}", ""))
    :open_file => letters(turn)
    :undo => @earlier.pop() else copy @now
  }
}

// What the member believes is in the form, by the names that they picked or were last told of.
// `displaced` has the conclusions that vanished before they picked another.
type Member {
  premises: Map<PropertyId, Text> = Map(),
  conclusion: (PropertyId, Text)? = none,
  displaced: List<(PropertyId, Text)> = [],
  seen: Notebook = letters(0),
}

fn Member.missing(self, now: Notebook) -> List<Text> {
  var picked = @premises.map((id, name) => (id, copy name)) + @displaced
  if @conclusion is some(it) { picked.push(it) }
  picked.filter(((id, name)) => now.properties.get(id)?.name != name).map(it => copy it.1)
}

// Presses Save, and returns whether a theorem was saved.
fn Member.save(edit self, tab: BrowserTab, now: Notebook) -> Bool {
  missing = @missing(now)
  is_whole = not @premises.is_empty() and @conclusion is some((id, _)) and not @premises.has(id)

  // A rename since the form opened stops a Save too, even if it came before the pick.
  was_renamed = @seen.properties.any(
    (id, was) => (@premises.has(id) or @conclusion?.0 == id) and now.properties.get(id) != was
  )
  is_stopped = not missing.is_empty() or (is_whole and was_renamed)
  tab.click("Save")
  expect reason(tab).contains("Another tab") == is_stopped
  expect saved(tab).theorems.size == Int(is_whole and not is_stopped)
  if saved(tab).theorems.values().first() is some(theorem) {
    expect theorem.premises.map(id => name_of(now, id)) == @premises.values()
    expect theorem.conclusion == @conclusion?.0 and theorem.note == "Mine"
    return true
  }

  for name in missing { expect reason(tab).contains("“{name}”") }
  if is_stopped { @hear_of(now) }
  expect chips(tab) == @premises.values() and shown_conclusion(tab) == @conclusion?.0
  expect tab.value(proof_field) == "Mine"
  false
}

fn Member.hear_of(edit self, now: Notebook) {
  self = Member {
    premises: Map.of(
      @premises.keys().filter(id => now.properties.has(id)),
      id => (id, name_of(now, id)),
    ),
    conclusion: if @conclusion is some((id, _)) and now.properties.has(id) {
      (id, name_of(now, id))
    } else {
      none
    },
    seen: now,
  }
}

fn name_of(notebook: Notebook, id: PropertyId) -> Text { notebook.properties[id].name }

fn shown_premises(tab: BrowserTab, now: Notebook) -> List<PropertyId> {
  chips(tab).filter_map(name => now.properties.keys().first_where(id => name_of(now, id) == name))
}

fn shown_conclusion(tab: BrowserTab) -> PropertyId? {
  PropertyId(try tab.value(conclusion_field).to_int())
}

test "whatever both tabs do, each pick is saved unless it was removed or the member was told" {
  set_time_limit(120s)
  var rng = random.new(each(0..60)), member = Member {}, other = Elsewhere {}
  kinds = [Move.pick_premise, :pick_premise, :remove_premise, :pick_conclusion, :save]
    + (Change.all[..] + [Change.delete]).map(it => Move.elsewhere(it))
  moves = [Move.pick_premise, :pick_premise, :pick_conclusion]
    + List.filled_by(8, _ => kinds[rng.below(kinds.size)])
  tab = holding(other.now, "/theorems")
  tab.click("Add theorem")
  tab.type(proof_field, "Mine")
  for turn, move in moves {
    ids = other.now.properties.keys()
    id = ids[rng.below(ids.size)]
    match move {
      :pick_premise => if not member.premises.has(id) {
        pick(tab, premises_field, name_of(other.now, id))
        member.premises[id] = name_of(other.now, id)
      }
      :remove_premise => if shown_premises(tab, other.now).first() is some(first) {
        tab.click("Remove: {name_of(other.now, first)}")
        member.premises.retain((it, _) => it != first)
      }
      :pick_conclusion => if shown_conclusion(tab) != id {
        if shown_conclusion(tab) is none and member.conclusion is some(it) {
          member.displaced.push(it)
        }

        tab.type(conclusion_field, name_of(other.now, id))
        member.conclusion = (id, name_of(other.now, id))
      }
      :save => if member.save(tab, other.now) { return }
      :elsewhere(change) => {
        other.make(change, id, turn)
        save_elsewhere(tab, other.now)
      }
    }
  }

  // The last change may not have been heard of.
  if rng.below(2) == 0 {
    other.make(:delete, other.now.properties.keys()[0], 0)
    save_elsewhere(tab, other.now, is_heard: false)
  }

  _ = member.save(tab, other.now) or member.save(tab, other.now)
}
