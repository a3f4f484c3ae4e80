// The notes that are typed and not saved: how long they wait, and which presses they stop.
import json
import random
import test_tabs { BrowserTab, css, open_tab }
import ../helpers {
  click_each, edit_cell, enter_no, from_menu, last_toast, open_file, preview_merge, save_elsewhere,
  save_form, saved, stored_json, two_tabs,
}
import ../rules/logic { Fact, PropertyId, lacks }
import ../rules/members { file_with_boolean, file_with_theorem_twice }
import ../rules/notebook { Entry, ObjectId }
import ../rules/sample { sample }
import ../rules/shapes { convex, enter, shapes, tile }

with test_tabs

test "a note that isn't saved waits in its cell, and the browser asks before losing it" {
  set_time_limit(120s)
  cell = each("ℤ, local: no, entered", "ℤ, PID: yes, deduced", "ℤ/6ℤ, local: unknown")
  detour: List<Text> = each(
    ["ℚ, finite: no, entered"],
    ["Theorems", "Objects"],
    ["ℤ/6ℤ", "Enter no for local", "Undo", "Objects"],
  )
  tab = open_tab("/search")
  click_each(tab, ["Objects", cell])
  tab.type("Note", "Mine")
  click_each(tab, detour)
  tab.click(cell)
  expect tab.value("Note") == "Mine" and tab.browser_messages().is_empty()
  tab.reload()
  expect tab.browser_messages() == ["Leave site?"]
}

test "a note no longer waits once it's saved" {
  tab = open_tab("/objects/1?property=15")
  tab.type("Note", "Two primes.")
  tab.click(each("Save note", "Change to yes"))
  tab.reload()
  expect tab.browser_messages().is_empty()
}

test "a note outlasts the entry in its cell, and the browser asks unless it's empty" {
  typed = each("Two primes.", "")
  tab = open_tab("/objects/1?property=15")
  tab.type("Note", typed)
  tab.click("Delete entry")
  expect tab.is_visible("ℤ: local?") and tab.value("Note") == typed
  tab.reload()
  expect tab.browser_messages().is_empty() == typed.is_empty()
}

test "saving one cell's note leaves the others waiting" {
  tab = open_tab("/")
  for cell in ["ℤ/6ℤ, local: unknown", "Weyl algebra, finite: no, deduced"] {
    tab.click(cell)
    tab.type("Note", "For {cell}")
  }

  tab.click("Weyl algebra, local: unknown")
  tab.type("Note", each("", "Neither x nor 1 − x is a unit."))
  tab.click("Enter no")
  expect tab.is_visible("Weyl algebra, local: no, entered")
  for cell in ["ℤ/6ℤ, local: unknown", "Weyl algebra, finite: no, deduced"] {
    tab.click(cell)
    expect tab.value("Note") == "For {cell}"
  }
}

// A page test's `back()` goes through even where the browser's own button would miss a press, so
// that's left to test/back.mjs.
test "a note waits through a move back and forward, and only a dialog's typing is asked about" {
  tab = open_tab("/")
  _ = tab.bounding_box(css("main"))  // This needs layout, so the test runs in Chromium.
  tab.type("Note", "Mine")
  tab.click("Theorems")
  tab.back()
  expect tab.address() == "/" and tab.value("Note") == "Mine"
  tab.forward()
  tab.click("Add theorem")
  tab.type("Proof or source (optional)", "By counting.")
  tab.back()
  expect tab.browser_messages() == ["Discard what you've typed?"]
  expect tab.address() == "/theorems" and tab.value("Proof or source (optional)") == "By counting."
}

test "a note outlasts a rename, and the browser doesn't ask about it once its object is deleted" {
  tab = open_tab("/objects/5?property=15")
  tab.type("Note", "Mine")
  save_form(tab, ["Edit"], "Z6")
  expect tab.is_visible("Z6: local?") and tab.value("Note") == "Mine"
  click_each(tab, ["Delete", "Delete it"])
  tab.reload()
  expect tab.browser_messages().is_empty()
}

test "a note doesn't land on the object that takes an undone object's number" {
  tab = open_tab("/search")
  save_form(tab, ["Objects", "Add object"], "ℝ")
  tab.click("field: unknown")
  tab.type("Note", "Every nonzero real has an inverse.")
  tab.click("Undo")
  save_form(tab, ["Objects", "Add object"], "ℤ/8ℤ")
  expect tab.value("Note") == ""
  tab.click("Enter no")
  expect tab.texts(css(".chain li")) == ["not field Entered."]
}

test "a note doesn't carry over to another catalog" {
  tab = open_tab("/")
  tab.type("Note", "Half written")
  click_each(tab, ["Catalog", "Restore the sample…", "Replace it"])
  expect tab.value("Note") == ""
}

test "a note doesn't land in the catalog that another tab starts" {
  (tab, other) = two_tabs("/objects/1?property=1", other_address: "/search")
  tab.type("Note", "2 has no inverse.")
  click_each(other, ["Catalog", "Start an empty catalog…", "Replace it"])
  save_form(other, ["Objects", "Add property"], "abelian")
  save_form(other, ["Objects", "Add object"], "S₃")
  expect tab.is_visible("S₃: abelian?") and tab.value("Note") == ""
}

test "a refused file leaves a note waiting" {
  contradictory = json.encode(shapes().edited(enter(tile, lacks(convex))))
  text: Text = each(json.encode(file_with_theorem_twice()), copy contradictory, "[1, 2")
  tab = open_tab("/objects/5?property=15")
  tab.type("Note", "Mine")
  open_file(tab, text)
  if text == contradictory { tab.press("escape") }
  expect tab.count(css("dialog .alert")) == 1
  tab.click("Cancel")
  expect tab.value("Note") == "Mine" and stored_json(tab) is none
}

test "a note doesn't outlast undoing the opening of its file, even where the names are the same" {
  tab = open_tab("/search")
  open_file(tab, json.encode(each(shapes(), copy sample().notebook)))
  tab.type("Note", "Mine")
  tab.click("Undo")
  tab.reload()
  expect tab.browser_messages().is_empty()
}

test "an unsaved note outlasts a merge, and its Undo unless its object goes" {
  tab = open_tab("/objects/5?property=15")
  tab.type("Note", "Mine")
  preview_merge(tab, json.encode(file_with_boolean()))
  click_each(tab, ["Merge", "Objects", "ℤ/2ℤ, finite: unknown"])
  tab.type("Note", "Two elements")
  click_each(tab, ["Undo", "Redo", "ℤ/2ℤ, finite: unknown"])
  expect tab.value("Note") == ""
  tab.click("ℤ/6ℤ, local: unknown")
  expect tab.value("Note") == "Mine"
}

test "an unsaved note doesn't keep its entry, and outlasts the deletion, its Undo and its Redo" {
  tab = open_tab("/")
  edit_cell(tab, "ℤ, PID: yes, deduced", "Enter yes")
  tab.type("Note", "Mine")
  from_menu(tab, "Delete redundant entries…")
  for (label, status) in [("Delete it", "deduced"), ("Undo", "entered"), ("Redo", "deduced")] {
    tab.click(label)
    expect tab.is_visible("ℤ, PID: yes, {status}") and tab.value("Note") == "Mine"
  }
}

const stopped = "Another tab has changed this entry since you began your note, so nothing was done. Try again if you still mean to."

test "another tab's change to an entry stops the first Save note, and the second saves" {
  (theirs, answer) = each(("Change to yes", "local"), ("Save note", "not local"))
  detour: List<Text> = each([], ["Theorems", "Objects"])
  (tab, other) = two_tabs()
  enter_no(tab, "ℤ/6ℤ, local")
  tab.type("Note", "two maximal ideals")
  edit_cell(other, "ℤ/6ℤ, local: no, entered", theirs, note: "Theirs")
  click_each(tab, detour + ["Save note"])
  expect other.texts(css(".chain li")) == ["{answer} Entered. Theirs"]
  expect last_toast(tab) == stopped and tab.value("Note") == "two maximal ideals"
  tab.click("Save note")
  expect other.texts(css(".chain li")) == ["{answer} Entered. two maximal ideals"]
}

test "another tab's change to another cell doesn't stop a note" {
  (tab, other) = two_tabs()
  enter_no(tab, "ℤ/6ℤ, local")
  tab.type("Note", "two maximal ideals")
  enter_no(other, "Weyl algebra, local")
  tab.click("Save note")
  expect tab.texts(css(".chain li")) == ["not local Entered. two maximal ideals"]
}

test "an entry that another tab makes under a waiting note stops the first Change to no" {
  (tab, other) = two_tabs()
  for (each_tab, note) in [(tab, "Mine"), (other, "Theirs")] {
    each_tab.click("ℤ/6ℤ, local: unknown")
    each_tab.type("Note", note)
  }

  other.click("Enter yes")
  tab.click("Change to no")
  expect other.texts(css(".chain li")) == ["local Entered. Theirs"] and last_toast(tab) == stopped
  tab.click("Change to no")
  expect other.texts(css(".chain li")) == ["not local Entered. Mine"]
}

test "the rest of a double click isn't the second press" {
  (tab, other) = two_tabs("/objects/5?property=15")
  tab.type("Note", "Mine")
  click_each(other, ["ℤ/6ℤ, local: unknown", "Enter yes"])
  tab.double_click(each("Save note", "Change to no", "Delete entry"))
  expect other.texts(css(".chain li")) == ["local Entered."] and last_toast(tab) == stopped
}

// In the next two tests, two tabs make generated changes while a note waits in every cell of the
// first. Each object and property has a tag of its own at the start of its name, so the model knows
// it without its number.
table Kind | screen: Str  | adding: Str    | detail: Str {
  object   | "Objects"    | "Add object"   | "Description"
  property | "Properties" | "Add property" | "Definition"
}

type Action =
  | add(Kind)
  | rename(Kind)
  | describe(Kind)
  | delete(Kind)
  | retitle
  | open_file
  | undo
  | redo

data Move { action: Action, is_elsewhere: Bool = false }

// Every such notebook has the same numbers and title.
fn tagged(turn: Int) -> Notebook {
  Notebook("Tags")
    .edited(:save_object(none, "a{turn}", ""))
    .edited(:save_object(none, "b{turn}", ""))
    .edited(:save_property(none, "p{turn}", ""))
}

// Goes to the page of the newest one, and returns its name.
fn go_to_last(tab: BrowserTab, kind: Kind) -> Text? {
  name: Text = match kind {
    :object => (try saved(tab).objects.values().last()).name
    :property => (try saved(tab).properties.values().last()).name
  }

  tab.click(kind.screen)
  tab.click(css("tbody a", text: name))
  name
}

fn act(tab: BrowserTab, action: Action, turn: Int) {
  match action {
    :add(kind) => save_form(tab, [kind.screen, kind.adding], "n{turn}")
    :rename(kind) => if go_to_last(tab, kind) is some(name) {
      save_form(tab, ["Edit"], "{name} bis")
    }
    :describe(kind) => if go_to_last(tab, kind) is not none {
      save_form(tab, ["Edit"], "{turn}", field: kind.detail)
    }
    :delete(kind) => if go_to_last(tab, kind) is not none {
      click_each(tab, ["Delete", "Delete it"])
    }
    :retitle => save_form(tab, ["Catalog", "Rename…"], "Tags {turn}")
    :open_file => open_file(tab, json.encode(tagged(turn)))
    :undo => if not tab.is_disabled("Undo") { tab.click("Undo") }
    :redo => if not tab.is_disabled("Redo") { tab.click("Redo") }
  }
}

data Shown { label: Text, tags: Text }

fn cells(tab: BrowserTab) -> List<Shown> {
  notebook = saved(tab)
  notebook.objects.values().flat_map(object => notebook.properties.values().map(property => Shown {
    label: "{object.name}, {property.name}: unknown",
    tags: "{object.name.cut(' ').0} {property.name.cut(' ').0}",
  }))
}

fn type_in_each(tab: BrowserTab, note: fn(Shown) -> Text) {
  tab.click("Objects")
  for cell in cells(tab) {
    tab.click(cell.label)
    tab.type("Note", note(cell))
  }
}

fn expect_notes_stay_put(moves: [Move]) {
  (tab, other) = two_tabs("/theorems", other_address: "/theorems")
  save_elsewhere(other, tagged(0))
  for at, move in moves {
    type_in_each(tab, cell => copy cell.tags)
    before = cells(tab)
    act(if move.is_elsewhere { other } else { tab }, move.action, at + 1)
    tab.click("Objects")
    for cell in cells(tab) {
      // Another tab's rename can't be told from a new thing with the old number.
      is_kept = if move.is_elsewhere {
        before.has(cell)
      } else {
        before.any(it => it.tags == cell.tags)
      }

      tab.click(cell.label)
      expect tab.value("Note") == if is_kept { cell.tags } else { "" }
    }
  }

  // No note is left where the member can't reach it.
  type_in_each(tab, _ => "")
  tab.reload()
  expect tab.browser_messages().is_empty()
}

fn changes() -> List<Action> {
  Kind.all.flat_map(it => [Action.add(it), :rename(it), :describe(it), :delete(it)])
    + [Action.retitle, :open_file]
}

test "a note stays with its object and property for just as long as they last" {
  set_time_limit(120s)
  var rng = random.new(each(0..12))
  actions = changes() + [Action.undo, :undo, :undo, :redo]
  expect_notes_stay_put(List.filled_by(6, _ => Move {
    action: actions[rng.below(actions.size)],
    is_elsewhere: rng.below(3) == 0,
  }))
}

test "that holds through each change, its Undo and its Redo, in this tab and in another" {
  set_time_limit(120s)
  (change, is_elsewhere) = (each(changes()), each(false, true))
  expect_notes_stay_put([change, :undo, :redo].map(action => Move { action, is_elsewhere }))
}

// A note waits for the first cell of a catalog that was saved before the page opened.
fn tab_with_note(is_from_earlier_version: Bool = false) -> BrowserTab {
  tab = open_tab("/theorems")
  tab.store(
    if is_from_earlier_version { :local } else { :unsent },
    "catalog",
    json.encode(tagged(0)),
  )
  tab.visit("/objects/1")
  tab.type("Note", "Mine")
  tab
}

// What another tab may save, and whether the first cell is plainly the same one there.
fn their_saves() -> List<(Notebook, Bool)> {
  grown = tagged(0).edited(:save_object(none, "c", ""))
  [
    (copy grown, true),
    (tagged(0).edited(:retitle("Theirs")), true),
    (tagged(1), false),
    (grown.edited(:retitle("Theirs")), false),
    (grown.edited(:save_object(ObjectId(1), "a0", "Another")), false),
    (grown.edited(:save_property(PropertyId(1), "p0", "Another")), false),
  ]
}

test "a note goes if another tab may have opened a different catalog with the same names" {
  ((theirs, is_same), is_from_earlier_version) = (each(their_saves()), each(false, true))
  tab = tab_with_note(is_from_earlier_version)
  tab.store(if is_from_earlier_version { :local } else { :unsent }, "catalog", json.encode(theirs))
  expect tab.value("Note") == if is_same { "Mine" } else { "" }
}

test "a note is saved only in its own cell, even if this tab hasn't heard of another's save" {
  (theirs, is_same) = each(their_saves())
  tab = tab_with_note()
  save_elsewhere(tab, theirs, is_heard: false)
  tab.click("Enter no")
  expect json.encode(saved(tab)).contains("Mine") == is_same
  expect tab.value("Note") == if is_same { "Mine" } else { "" }
}

test "a change here doesn't hide a save that this tab hasn't heard of, or get taken for it" {
  (theirs, is_same) = each(their_saves()[..4])
  tab = tab_with_note()
  save_elsewhere(tab, theirs, is_heard: false)
  if is_same {
    save_form(tab, ["Edit"], "Renamed")
  } else {
    act(tab, :add(:property), 9)
    tab.back()
  }

  expect tab.value("Note") == if is_same { "Mine" } else { "" }
}

// An open tab keeps its catalog if what's saved is damaged, and shows the sample if it's erased.
test "a note outlasts damage to what's saved, but not its erasing" {
  (text, is_heard) = (each(some("cut sho"), none), each(true, false))
  tab = tab_with_note()
  tab.store(:unsent, "catalog", text, is_heard: is_heard)
  act(tab, :add(:property), 9)
  tab.back()
  expect (tab.texts(css("h1"))[0], tab.value("Note"))
    == if text is none { ("ℤ", "") } else { ("a0", "Mine") }
}

test "a note outlasts changes that the browser has no room for" {
  tab = tab_with_note()
  tab.set_storage_full(true)
  for name in ["Once", "Twice"] { save_form(tab, ["Edit"], name) }
  tab.click("Undo")
  expect tab.is_visible("Once: p0?") and tab.value("Note") == "Mine"
}

// What happens around the first cell. `missed` is a change there that this tab hasn't heard of when
// it presses a button.
type Event =
  | typing
  | press
  | look_away
  | own_edit
  | their_entry
  | their_deletion
  | their_other_cell
  | missed

fn first_entry(tab: BrowserTab) -> Entry? { saved(tab).objects[ObjectId(1)].entry(PropertyId(1)) }

fn change_cell_elsewhere(tab: BrowserTab, object: Int, entry: Entry?, is_heard: Bool = true) {
  theirs = saved(tab).edited(
    if entry is some(it) {
      :enter(ObjectId(object), it)
    } else {
      :retract(ObjectId(object), PropertyId(1))
    }
  )

  save_elsewhere(tab, theirs, is_heard: is_heard)
}

test "a press is stopped just when another tab's entry came under a note, and then only once" {
  set_time_limit(120s)
  var rng = random.new(each(0..40)), waiting: Text? = "Mine", has_news = false
  kinds = Event.all[..] + [Event.typing, :press, :press, :their_entry]
  tab = tab_with_note()
  for turn, event in List.filled_by(10, _ => kinds[rng.below(kinds.size)]) + [Event.press, :press] {
    fact = Fact { property: PropertyId(1), holds: rng.below(2) == 0 }
    theirs = Entry { fact, note: "Theirs {turn}" }
    match event {
      :typing => {
        tab.type("Note", "Mine {turn}")
        waiting = "Mine {turn}"
      }
      :look_away => {
        tab.click("Theorems")
        tab.back()
      }
      :own_edit => save_form(tab, ["Edit"], "{turn}", field: "Description")
      :their_entry => {
        change_cell_elsewhere(tab, 1, theirs)
        has_news = has_news or waiting is not none
      }
      :their_deletion => {
        change_cell_elsewhere(tab, 1, none)
        has_news = false
      }
      :their_other_cell => change_cell_elsewhere(tab, 2, theirs)
      :press | :missed => {
        buttons: List<Text> = (tab.texts(css(".entry button")) + ["Enter no for p0"]).filter(
          label => tab.is_visible(label) and tab.is_enabled(label)
        )
        button = buttons[rng.below(buttons.size)]
        if event is :missed { change_cell_elsewhere(tab, 1, theirs, is_heard: false) }
        before = first_entry(tab)
        tab.click(button)
        if has_news or event is :missed {
          expect first_entry(tab) == before
            and last_toast(tab).starts_with("Another tab has changed")
        } else if button == "Delete entry" {
          expect first_entry(tab) is none
        } else {
          expect first_entry(tab) != before and first_entry(tab)?.note == (waiting else "")
          waiting = none
        }

        has_news = false
      }
    }

    expect tab.value("Note") == (waiting else first_entry(tab)?.note else "")
  }
}
