// Nothing that's done in one tab erases what another has saved, unless the member had seen it or
// was stopped once and told.
import json
import random
import test_tabs { BrowserTab, css }
import ./helpers {
  choose_file, click_each, enter_no, from_menu, last_toast, save_elsewhere, saved, totals, two_tabs,
}
import ./rules/logic { PropertyId, has }
import ./rules/notebook { Entry, Notebook, ObjectId }
import ./rules/sample { sample }

with test_tabs

// The first tab has "Mine", which it failed to save, and the second has saved "Theirs" since.
fn tabs_that_differ() -> (BrowserTab, BrowserTab) {
  (tab, other) = two_tabs()
  enter_no(tab, "Weyl algebra, local")
  tab.set_storage_full(true)
  enter_no(tab, "ℤ/6ℤ, local", "Mine")
  tab.set_storage_full(false)
  enter_no(other, "ℤ[(1+√−19)/2], Euclidean", "Theirs")
  (tab, other)
}

test "another tab's edit ends Undo after a failed save too, and what wasn't saved stays" {
  (tab, other) = tabs_that_differ()
  tab.press("ctrl+z")
  other.reload()
  expect totals(other) == [44, 189, 7] and totals(tab) == [44, 188, 8]
  expect tab.is_disabled("Undo")
  other.click("ℤ[(1+√−19)/2], Euclidean: no, entered")
  expect other.value("Note") == "Theirs"
  from_menu(tab, "Download a copy")
  expect tab.downloads()[0].text().contains("Mine")
  tab.reload()
  expect tab.browser_messages() == ["Leave site?"]
}

test "a later edit in that tab can be undone and redone there, and the other's save stays" {
  (tab, other) = tabs_that_differ()
  theirs = saved(other)
  enter_no(tab, "M₂(ℤ/2ℤ), local")
  tab.click("Undo")
  expect saved(other) == theirs and totals(tab) == [44, 188, 8] and tab.is_disabled("Undo")
  expect last_toast(tab) == "That's only in this tab. Download a copy before you close it."
  tab.click("Redo")
  expect saved(other) == theirs and tab.is_visible("M₂(ℤ/2ℤ), local: no, entered")
}

test "a tab that deletes all that it couldn't save takes the other's save, and can't undo it" {
  (tab, other) = tabs_that_differ()
  tab.click("Delete entry")
  expect totals(tab) == [44, 189, 7] and totals(other) == [44, 189, 7] and tab.is_disabled("Undo")
}

const replacements: List<Text> = ["Restore the sample…", "Start an empty catalog…", "Open a file…"]

fn try_replacing(tab: BrowserTab, with_file: Notebook) {
  if tab.count(css("input[type=file]")) == 0 { return tab.click("Replace it") }
  choose_file(tab, json.encode(with_file))
}

const changed = "Another tab has changed the catalog, so nothing was replaced."

const not_shown =
  "Another tab has saved something that this one doesn't show, so nothing was replaced."

test "replacing is stopped once by a save that this tab doesn't show" {
  (tab, other) = tabs_that_differ()
  choice = each(replacements)
  from_menu(tab, choice)
  try_replacing(tab, sample().notebook)
  expect json.encode(saved(other)).contains("Theirs") and totals(other) == [44, 189, 7]
  expect tab.has_text(css("dialog"), not_shown) and totals(tab) == [44, 188, 8]
  if each(false, true) { click_each(tab, ["Cancel", "Catalog", copy choice]) }
  try_replacing(tab, sample().notebook)
  expected = if choice == "Start an empty catalog…" { [0, 0, 0] } else { [42, 188, 10] }
  expect totals(tab) == expected and totals(other) == expected
}

test "replacing is stopped once by a change since its question opened, which Undo brings back" {
  (tab, other) = two_tabs()
  (choice, has_changed) = (each(replacements), each(true, false))
  from_menu(tab, choice)
  if has_changed {
    enter_no(other, "Weyl algebra, local", "Theirs")
    try_replacing(tab, sample().notebook)
    expect totals(tab) == [43, 188, 9] and totals(other) == [43, 188, 9]
    expect tab.has_text(css("dialog"), changed)
  }

  try_replacing(tab, sample().notebook)
  expected = if choice == "Start an empty catalog…" { [0, 0, 0] } else { [42, 188, 10] }
  expect totals(tab) == expected and totals(other) == expected and tab.count(css("dialog")) == 0
  if has_changed {
    tab.click("Undo")
    expect totals(other) == [43, 188, 9] and other.value("Note") == "Theirs"
  }
}

test "each new change stops a replacement again" {
  (tab, other) = two_tabs()
  from_menu(tab, "Restore the sample…")
  for (cell, expected) in [("Weyl algebra, local", [43, 188, 9]), ("ℤ/6ℤ, local", [44, 188, 8])] {
    enter_no(other, cell)
    tab.click("Replace it")
    expect tab.texts(css("dialog h2, dialog p"))
      == ["Replace another tab's work too?", "{changed} Try again if you still mean to."]
    expect totals(other) == expected
  }

  tab.click("Replace it")
  expect last_toast(tab) == "Opened “Thursday ring seminar”." and totals(other) == [42, 188, 10]
}

test "a file that's refused doesn't count as the try that's stopped" {
  (tab, other) = two_tabs()
  from_menu(tab, "Open a file…")
  enter_no(other, "Weyl algebra, local")
  try_replacing(tab, Notebook(" "))
  expect tab.has_text(css("dialog"), "That catalog can't be opened.")
  try_replacing(tab, sample().notebook)
  expect totals(other) == [43, 188, 9] and tab.has_text(css("dialog"), changed)
}

test "a replacement that's stopped, even at a double click, leaves the screen and a waiting note" {
  (tab, other) = two_tabs("/objects/5?property=15")
  tab.type("Note", "Mine")
  from_menu(tab, "Restore the sample…")
  enter_no(other, "Weyl algebra, local")
  tab.double_click("Replace it")
  expect tab.address() == "/objects/5?property=15" and tab.value("Note") == "Mine"
}

// In a generated session, each turn has a property of its own, and its mark is an entry for that.
const turns = 12

fn unmarked() -> Notebook {
  var notebook = Notebook("Marks").edited(:save_object(none, "R", ""))
  for turn in 1..=turns {
    notebook = notebook.edited(:save_property(none, "{turn}", ""))
  }

  notebook
}

fn stored_marks(tab: BrowserTab) -> List<Int> {
  saved(tab).objects[ObjectId(1)].entries.map(entry => Int(entry.fact.property)).sorted()
}

fn shown_marks(tab: BrowserTab) -> List<Int> {
  tab.texts(css("[aria-label=Has] .math")).filter_map(name => name.to_int())
}

// `missed_save` is a third tab's, which neither of these hears of.
type Move = mark | undo | redo | fill_storage | free_storage | missed_save | ask_to_replace

type Member {
  tab: BrowserTab,
  // Since another tab last saved, this one has made these marks, or agreed to replace them.
  may_erase: List<Int> = [],
  // The marks that showed as the question about replacing opened, while it's open.
  seen: List<Int>? = none,
  // Another tab's save may be news to the member.
  has_news: Bool = false,
}

fn Member.answer(edit self, seen: [Int]) {
  @may_erase.extend(seen)
  try_replacing(@tab, unmarked())
  if @tab.count(css("dialog")) == 0 {
    @seen = none
    @tab.click("R")
  } else {
    expect @has_news and @tab.has_text(css("dialog"), "so nothing was replaced")
    (@seen, @has_news) = (stored_marks(@tab), false)
  }
}

fn Member.play(edit self, move: Move, turn: Int) {
  if copy @seen is some(seen) and move is :mark | :undo | :redo | :ask_to_replace {
    return @answer(seen)
  }

  match move {
    :ask_to_replace => {
      @seen = shown_marks(@tab)
      from_menu(@tab, "Open a file…")
    }
    :mark => {
      @tab.click("Enter yes for {turn}")
      @may_erase.push(turn)
    }
    :undo => if @tab.is_enabled("Undo") { @tab.click("Undo") }
    :redo => if @tab.is_enabled("Redo") { @tab.click("Redo") }
    :fill_storage => @tab.set_storage_full(true)
    :free_storage => @tab.set_storage_full(false)
    :missed_save => {
      theirs = saved(@tab).edited(:enter(ObjectId(1), Entry { fact: has(PropertyId(turn)) }))
      save_elsewhere(@tab, theirs, is_heard: false)
      @may_erase.clear()
      @has_news = true
    }
  }
}

fn Member.has_unsaved(self) -> Bool {
  @tab.screen().contains("Your changes couldn't be saved on this device.")
}

test "whichever saves fail, no tab erases another's mark unawares, and another's save ends its Undo" {
  set_time_limit(120s)
  var rng = random.new(each(0..40))
  (first, second) = two_tabs()
  save_elsewhere(first, unmarked())
  var members = [first, second].map(tab => Member { tab })
  for member in members { member.tab.visit("/objects/1") }

  // The first tab's save fails early on, so that most sessions have something to lose.
  kinds = Move.all[..] + [Move.mark, :mark, :undo, :undo, :free_storage, :ask_to_replace]
  moves = [Move.mark, :fill_storage, :mark, :free_storage].map(move => (0, move))
    + List.filled_by(turns - 4, _ => (rng.below(2), kinds[rng.below(kinds.size)]))
  for at, (who, move) in moves {
    other = copy members[1 - who]
    (before, others_marks) = (stored_marks(first), shown_marks(other.tab))
    members[who].play(move, at + 1)
    after = stored_marks(first)
    expect before.all(mark => after.has(mark) or members[who].may_erase.has(mark))
    if after == before { continue }
    members[1 - who].may_erase.clear()
    if move is :missed_save or other.seen is not none or other.has_unsaved() {
      members[1 - who].has_news = true
    }

    if move is :missed_save { continue }
    expect shown_marks(members[who].tab) == after
    expect shown_marks(other.tab) == if other.has_unsaved() { others_marks } else { after }
    expect other.tab.is_disabled("Undo") and other.tab.is_disabled("Redo")
  }
}
