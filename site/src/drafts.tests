// Two tabs make generated changes while a note waits in every cell of the first. Each object and
// property has a tag of its own at the start of its name, so the model knows it without its number.
import json
import test_tabs { BrowserTab, css, open_tab }
import ./rules/notebook { Notebook }

with test_tabs

table Kind | screen: Str  | adding: Str    | detail: Str {
  object   | "Objects"    | "Add object"   | "Description"
  property | "Properties" | "Add property" | "Definition"
}

type Action =
  | add(Kind)
  | rename(Kind)
  | describe(Kind)
  | delete(Kind)
  | retitle
  | open_file
  | undo
  | redo

data Move { action: Action, is_elsewhere: Bool = false }
type Moves = List<Move> where it.size <= 6

// Every such notebook has the same numbers and title.
fn tagged(turn: Int) -> Notebook {
  Notebook("Tags")
    .edited(:save_object(none, "a{turn}", ""))
    .edited(:save_object(none, "b{turn}", ""))
    .edited(:save_property(none, "p{turn}", ""))
}

fn saved(tab: BrowserTab) -> Notebook {
  json.decode<Notebook>(tab.stored(:unsent, "catalog") else panic("the test saved one"))
}

// Goes to the page of the newest one, and returns its name.
fn go_to_last(tab: BrowserTab, kind: Kind) -> Text? {
  name: Text = match kind {
    :object => (try saved(tab).objects.values().last()).name
    :property => (try saved(tab).properties.values().last()).name
  }

  tab.click(kind.screen)
  tab.click(css("tbody a", text: name))
  name
}

fn fill_in(tab: BrowserTab, opening: Str, field: Str, text: Str) {
  tab.click(opening)
  tab.type(field, text)
  tab.click("Save")
}

fn act(tab: BrowserTab, action: Action, turn: Int) {
  match action {
    :add(kind) => {
      tab.click(kind.screen)
      fill_in(tab, kind.adding, "Name", "n{turn}")
    }
    :rename(kind) => if go_to_last(tab, kind) is some(name) {
      fill_in(tab, "Edit", "Name", "{name} bis")
    }
    :describe(kind) => if go_to_last(tab, kind) is not none {
      fill_in(tab, "Edit", kind.detail, "{turn}")
    }
    :delete(kind) => if go_to_last(tab, kind) is not none {
      for label in ["Delete", "Delete it"] { tab.click(label) }
    }
    :retitle => {
      tab.click("Catalog")
      fill_in(tab, "Rename…", "Name", "Tags {turn}")
    }
    :open_file => {
      tab.add_file("{turn}.json", "application/json", json.encode(tagged(turn)).bytes)
      for label in ["Catalog", "Open a file…"] { tab.click(label) }
      tab.type(css("input[type=file]"), "{turn}.json")
    }
    :undo => if not tab.is_disabled("Undo") { tab.click("Undo") }
    :redo => if not tab.is_disabled("Redo") { tab.click("Redo") }
  }
}

data Shown { label: Text, tags: Text }

fn cells(tab: BrowserTab) -> List<Shown> {
  notebook = saved(tab)
  notebook.objects.values().flat_map(object => notebook.properties.values().map(property => Shown {
    label: "{object.name}, {property.name}: unknown",
    tags: "{object.name.cut(' ').0} {property.name.cut(' ').0}",
  }))
}

fn type_in_each(tab: BrowserTab, note: fn(Shown) -> Text) {
  tab.click("Objects")
  for cell in cells(tab) {
    tab.click(cell.label)
    tab.type("Note", note(cell))
  }
}

fn expect_notes_stay_put(moves: [Move]) {
  (tab, other) = (open_tab("/theorems"), open_tab("/theorems"))
  other.store(:unsent, "catalog", json.encode(tagged(0)))
  for at, move in moves {
    type_in_each(tab, cell => copy cell.tags)
    before = cells(tab)
    act(if move.is_elsewhere { other } else { tab }, move.action, at + 1)
    tab.click("Objects")
    for cell in cells(tab) {
      // Another tab's rename can't be told from a new thing with the old number.
      is_kept = if move.is_elsewhere {
        before.has(cell)
      } else {
        before.any(it => it.tags == cell.tags)
      }

      tab.click(cell.label)
      expect tab.value("Note") == if is_kept { cell.tags } else { "" }
    }
  }

  // No note is left where the member can't reach it.
  type_in_each(tab, _ => "")
  tab.reload()
  expect tab.browser_messages().is_empty()
}

test "a note stays with its object and property for just as long as they last" (moves: Moves) {
  set_time_limit(120s)
  expect_notes_stay_put(moves)
}

test "that holds through each change, its Undo and its Redo, in this tab and in another" {
  set_time_limit(120s)
  edits = Kind.all.flat_map(it => [Action.add(it), :rename(it), :describe(it), :delete(it)])
  (change, is_elsewhere) = (each(edits + [Action.retitle, :open_file]), each(false, true))
  expect_notes_stay_put([change, :undo, :redo].map(action => Move { action, is_elsewhere }))
}
