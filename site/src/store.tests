// Two tabs use the whole store at once. Nothing that's done in one erases what another has saved,
// unless the member had seen it or was stopped once and told.
import json
import random
import test_tabs { BrowserTab, css, open_tab }
import ./helpers { choose_file, enter_no, from_menu, last_toast, save_elsewhere, saved, two_tabs }
import ./rules/logic { PropertyId, has }
import ./rules/notebook { Entry, ObjectId }

with test_tabs

test "two tabs build on each other's edits, and neither can undo the other's" {
  (first, second) = two_tabs()
  first.click("ℤ[(1+√−19)/2], local: unknown")
  enter_no(second, "ℤ[(1+√−19)/2], Euclidean")
  expect last_toast(second) == "Entered. 1 new fact follows. That settles 1 pinned question!"
  first.click("Enter yes")
  expect first.is_visible("That would be a contradiction")
  first.press("escape")
  first.click("Enter no")
  expect second.is_visible("ℤ[(1+√−19)/2], local: no, entered") and second.is_disabled("Undo")
}

test "an edit is checked against a save that this tab hasn't heard of yet" {
  other = open_tab("/", browser: "other")
  enter_no(other, "ℤ[(1+√−19)/2], Euclidean")
  tab = open_tab("/")
  tab.click("ℤ[(1+√−19)/2], local: unknown")
  save_elsewhere(tab, saved(other), is_heard: false)
  tab.click("Enter yes")
  expect tab.is_visible("That would be a contradiction")
}

// In a generated session, each turn has a property of its own, and its mark is an entry for that.
const turns = 12

fn unmarked() -> Notebook {
  var marks = Notebook("Marks").edited(:save_object(none, "R", ""))
  for turn in 1..=turns { marks = marks.edited(:save_property(none, "{turn}", "")) }

  marks
}

fn stored_marks(tab: BrowserTab) -> List<Int> {
  saved(tab).objects[ObjectId(1)].entries.map(entry => Int(entry.fact.property)).sorted()
}

fn shown_marks(tab: BrowserTab) -> List<Int> {
  tab.texts(css("[aria-label=Has] .math")).filter_map(name => name.to_int())
}

// `missed_save` is a third tab's, which neither of these hears of.
type Move = mark | undo | redo | fill_storage | free_storage | missed_save | ask_to_replace

type Member {
  tab: BrowserTab,
  // Since another tab last saved, this one has made these marks, or agreed to replace them.
  may_erase: List<Int> = [],
  // The marks that showed as the question about replacing opened, while it's open.
  seen: List<Int>? = none,
  // Another tab's save may be news to the member.
  has_news: Bool = false,
}

fn Member.answer(edit self, seen: [Int]) {
  @may_erase.extend(seen)
  choose_file(@tab, json.encode(unmarked()))
  if @tab.count(css("dialog")) == 0 {
    @seen = none
    @tab.click("R")
  } else {
    expect @has_news and @tab.has_text(css("dialog"), "so nothing was replaced")
    (@seen, @has_news) = (stored_marks(@tab), false)
  }
}

fn Member.play(edit self, move: Move, turn: Int) {
  if copy @seen is some(seen) and move is :mark | :undo | :redo | :ask_to_replace {
    return @answer(seen)
  }

  match move {
    :ask_to_replace => {
      @seen = shown_marks(@tab)
      from_menu(@tab, "Open a file…")
    }
    :mark => {
      @tab.click("Enter yes for {turn}")
      @may_erase.push(turn)
    }
    :undo => if @tab.is_enabled("Undo") { @tab.click("Undo") }
    :redo => if @tab.is_enabled("Redo") { @tab.click("Redo") }
    :fill_storage => @tab.set_storage_full(true)
    :free_storage => @tab.set_storage_full(false)
    :missed_save => {
      theirs = saved(@tab).edited(:enter(ObjectId(1), Entry { fact: has(PropertyId(turn)) }))
      save_elsewhere(@tab, theirs, is_heard: false)
      @may_erase.clear()
      @has_news = true
    }
  }
}

fn Member.has_unsaved(self) -> Bool {
  @tab.screen().contains("Your changes couldn't be saved on this device.")
}

test "whichever saves fail, no tab erases another's mark unawares, and another's save ends its Undo" {
  set_time_limit(120s)
  var rng = random.new(each(0..40))
  (first, second) = two_tabs()
  save_elsewhere(first, unmarked())
  var members = [first, second].map(tab => Member { tab })
  for member in members { member.tab.visit("/objects/1") }

  // The first tab's save fails early on, so that most sessions have something to lose.
  kinds = Move.all[..] + [Move.mark, :mark, :undo, :undo, :free_storage, :ask_to_replace]
  moves = [Move.mark, :fill_storage, :mark, :free_storage].map(move => (0, move))
    + List.filled_by(turns - 4, _ => (rng.below(2), kinds[rng.below(kinds.size)]))
  for at, (who, move) in moves {
    other = copy members[1 - who]
    (before, others_marks) = (stored_marks(first), shown_marks(other.tab))
    members[who].play(move, at + 1)
    after = stored_marks(first)
    expect before.all(mark => after.has(mark) or members[who].may_erase.has(mark))
    if after == before { continue }
    members[1 - who].may_erase.clear()
    if move is :missed_save or other.seen is not none or other.has_unsaved() {
      members[1 - who].has_news = true
    }

    if move is :missed_save { continue }
    expect shown_marks(members[who].tab) == after
    expect shown_marks(other.tab) == if other.has_unsaved() { others_marks } else { after }
    expect other.tab.is_disabled("Undo") and other.tab.is_disabled("Redo")
  }
}
