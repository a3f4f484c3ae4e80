import json
import test_tabs { BrowserTab, css, open_tab, role }
import ../helpers {
  choose_file, click_each, from_menu, holding, last_toast, open_file, pick, preview_merge,
  save_elsewhere, save_form, save_theorem, saved, stored_json, totals, two_tabs,
}
import ../rules/logic { PropertyId, TheoremId, has, lacks }
import ../rules/members {
  answer, define, file_with_boolean, file_with_conflicts, file_with_notes, file_with_other_names,
  our_week, state,
}
import ../rules/notebook { ObjectId, Question }
import ../rules/sample { sample }
import ../rules/shapes { convex, enter, rectangle, shapes, tile }
import ../rules/wording { question_text }

with test_tabs

fn preview(tab: BrowserTab, file: Notebook) { preview_merge(tab, json.encode(file)) }

fn offer(tab: BrowserTab) -> Text { tab.texts(css(".offer")).join("") }
fn outlook(tab: BrowserTab) -> Text { tab.texts(css(".outlook")).join("") }
fn ticks(tab: BrowserTab) -> List<Text> { tab.texts(css(".tick")) }

test "two members' weeks of work are merged, once, as one step" {
  set_time_limit(120s)
  tab = holding(our_week())
  expect totals(tab) == [43, 206, 23]
  preview(tab, file_with_boolean())
  expect offer(tab)
    == "“Thursday ring seminar” has 1 property, 2 theorems, 1 object and 3 facts to add."
  expect ticks(tab) == [
    "Boolean", "Boolean ⇒ reduced", "Boolean + domain ⇒ field", "not Euclidean", "ℤ/2ℤ new",
    "field", "Boolean",
  ]
  expect tab.is_checked("Add ℤ[(1+√−19)/2]: not Euclidean") and saved(tab) == our_week()
  expect outlook(tab) == "28 new facts would follow, and 1 pinned question would be settled."
  tab.click("Merge")
  expect last_toast(tab)
    == "Merged “Thursday ring seminar”. 28 new facts follow. That settles 1 pinned question!"
  expect totals(tab) == [46, 234, 26]
  expect saved(tab).properties[PropertyId(18)].name == "Boolean"
  expect saved(tab).theorems.filter((_, it) => it.mentions(PropertyId(18))).keys()
    == [TheoremId(27), TheoremId(28)]
  expect saved(tab).objects[ObjectId(17)].name == "ℤ/2ℤ"
  expect tab.is_visible("ℤ/2ℤ, semisimple: yes, deduced") and tab.is_visible("ℝ, Boolean: unknown")

  preview(tab, file_with_boolean())
  expect offer(tab) == "There's nothing to add." and ticks(tab).is_empty()
  expect tab.is_disabled("Merge")
  tab.click("Cancel")
  tab.click("Undo")
  expect totals(tab) == [43, 206, 23] and tab.is_disabled("Undo")
  tab.click("Redo")
  expect totals(tab) == [46, 234, 26]
}

test "unticking a new property leaves out all that mentions it" {
  tab = open_tab("/")
  preview(tab, file_with_boolean())
  tab.click("Add Boolean")
  for label in ["Add Boolean ⇒ reduced", "Add Boolean + domain ⇒ field", "Add ℤ/2ℤ: Boolean"] {
    expect tab.is_disabled(label) and not tab.is_checked(label)
  }

  expect outlook(tab) == "15 new facts would follow, and 1 pinned question would be settled."
  tab.click("Merge")
  expect totals(tab) == [44, 203, 9]
  expect (saved(tab).properties.size, saved(tab).theorems.size) == (16, 25)
}

test "ticking it again brings those back as they were, and with no ticks there's no merge" {
  tab = open_tab("/search")
  preview(tab, file_with_boolean())
  click_each(tab, ["Add Boolean ⇒ reduced", "Add Boolean", "Add Boolean"])
  expect tab.is_checked("Add Boolean + domain ⇒ field")
    and not tab.is_checked("Add Boolean ⇒ reduced")
  click_each(tab, ["Add Boolean", "Add ℤ/2ℤ", "Add ℤ[(1+√−19)/2]: not Euclidean"])
  expect outlook(tab) == "Nothing is ticked." and tab.is_disabled("Merge")
}

test "a fact that we had deduced comes in as entered, and our own note stays" {
  tab = open_tab("/")
  preview(tab, file_with_notes())
  expect offer(tab) == "“Our seminar” has 1 fact and 1 note to add."
  expect ticks(tab) == ["PID", "Add the file's note: Flip the fraction."]
  expect tab.texts(css(".differs dd")) == ["It has five elements.", "Count them."]
  tab.click("Merge")
  expect totals(tab) == [43, 187, 10]
  for (cell, note) in [
    ("ℚ, field: yes, entered", "Flip the fraction."),
    ("ℤ/5ℤ, finite: yes, entered", "It has five elements."),
  ] {
    tab.click(cell)
    expect tab.value("Note") == note
  }

  click_each(tab, ["ℤ, Euclidean: yes, entered", "Delete entry", "ℤ, PID: yes, entered"])
  expect tab.value("Note") == "Take a least element."
}

test "an empty catalog takes the whole sample, unless that's refused or cancelled" {
  tab = open_tab("/")
  click_each(tab, [
    "Catalog",
    "Download a copy",
    "Catalog",
    "Start an empty catalog…",
    "Replace it",
  ])
  (before, after) = json.encode(file_with_boolean()).cut_text(`"entries"`)
  preview_merge(tab, before + `"entires"` + (after else panic("ℤ has entries")))
  expect tab.texts(css("dialog .alert"))
    == ["That catalog can't be opened. It has a field that this page doesn't know: “entires”."]
  tab.click("Cancel")
  preview_merge(tab, tab.downloads()[0].text())
  tab.click("Cancel")
  expect saved(tab) == Notebook("Our seminar")
  preview_merge(tab, tab.downloads()[0].text())
  tab.click("Merge")
  expect totals(tab) == [42, 188, 10] and saved(tab).pinned.size == 5
  expect saved(tab) == Notebook { ..sample().notebook, title: "Our seminar" }
}

test "a file that wouldn't open is refused for the same reason" {
  text: Text = each(
    "[1, 2",
    json.encode(Notebook { ..shapes(), pinned: [Question {}] }),
    json.encode(Notebook { ..shapes(), last_object: 1 }),
    json.encode(shapes().edited(enter(tile, lacks(convex)))),
  )
  (merging, opening) = two_tabs("/theorems", other_address: "/theorems")
  preview_merge(merging, text)
  open_file(opening, text)
  reasons = css("dialog .alert, .refusal")
  expect merging.count(reasons) > 0 and merging.texts(reasons) == opening.texts(reasons)
  expect offer(merging) == "" and stored_json(merging) is none
}

test "a download with damaged numbers can be neither opened nor merged" {
  (was, now, reason) = each(
    (
      `"last_object": 15`,
      `"last_object": 14`,
      "It has something twice, or its numbering is damaged.",
    ),
    (
      `"property": 15`,
      `"property": 99`,
      "It refers to something that's missing, or has been deleted.",
    ),
  )
  tab = open_tab("/theorems")
  from_menu(tab, "Download a copy")
  from_menu(tab, each("Open a file…", "Merge a file…"))
  choose_file(tab, tab.downloads()[0].text().replace(was, now))
  expect tab.texts(css("dialog .alert")) == ["That catalog can't be opened. {reason}"]
  expect stored_json(tab) is none
}

test "clutter in our own catalog is named, and stops the merge" {
  tab = holding(shapes().edited(:save_object(none, "Do\u{ad}or", "")), address: "/theorems")
  preview(tab, file_with_notes())
  expect outlook(tab)
    == "Nothing can be merged until our own catalog is corrected. The name “Door” is taken."
  expect tab.is_disabled("Merge") and ticks(tab).is_empty()
}

test "Escape asks first just when a tick has been changed, and merges nothing" {
  is_changed = each(true, false)
  tab = open_tab("/theorems")
  preview(tab, file_with_boolean())
  if is_changed { tab.click("Add Boolean") }
  tab.press("escape")
  if is_changed { tab.click("Discard it") }
  expect tab.count(css("dialog")) == 0 and stored_json(tab) is none
}

fn affected(tab: BrowserTab) -> Text {
  tab.texts(css(".affected")).join("").replace("What's ticked leads to a contradiction about ", "")
}

fn chain(tab: BrowserTab, side: Str) -> List<Text> { tab.texts(css(".conflict .{side} li")) }

test "a contradiction blocks the merge until its additions are unticked" {
  set_time_limit(120s)
  (fact, theorem) =
    each(("Add ℤ: local", "Add UFD ⇒ Noetherian"), ("Untick “local”", "Untick “UFD ⇒ Noetherian”"))
  tab = open_tab("/")
  preview(tab, file_with_conflicts())
  expect tab.is_disabled("Merge") and affected(tab) == "ℤ and ℚ[x₁, x₂, …]."
  expect chain(tab, "one-hand") == ["local from the file Entered."]
  expect chain(tab, "other-hand") == ["not local Entered. Both (2) and (3) are maximal."]

  tab.click(fact)
  expect tab.is_disabled("Merge") and affected(tab) == "ℚ[x₁, x₂, …]."
  expect chain(tab, "one-hand") == [
    "UFD Entered. Each polynomial has only finitely many variables.",
    "Noetherian from the file From 1, by theorem 26: UFD ⇒ Noetherian",
  ]
  expect chain(tab, "other-hand")
    == ["not Noetherian Entered. The chain (x₁) ⊂ (x₁, x₂) ⊂ … never stops."]
  expect stored_json(tab) is none

  tab.click(theorem)
  tab.click("Merge")
  expect tab.is_visible("ℤ, local: no, entered") and totals(tab) == [43, 188, 9]
  expect tab.is_visible("Weyl algebra, local: no, entered")
}

test "every object that's affected is named, however many there are" {
  var file = Notebook("Theirs")
  define(edit file, ["commutative", "finite"])
  state(edit file, ["commutative"], "finite")
  tab = open_tab("/theorems")
  preview(tab, file)
  expect affected(tab)
    == "ℤ, ℚ, ℤ[x], ℤ[√−5], ℤ[(1+√−19)/2], ℚ[[x]], ℚ[t², t³], ℚ[x₁, x₂, …] and Algebraic integers."
  expect outlook(tab)
    == "This can't be merged. It leads to a contradiction about ℤ, ℚ, ℤ[x] and 6 more. Show why"
  tab.click("Show why")
  expect tab.is_focused(css(".conflict"))
}

test "a line of ours isn't marked just because the file fills in its note" {
  var file = Notebook("Theirs")
  define(edit file, ["rectangle", "convex"])
  answer(edit file, "Tile", "convex", false)
  state(edit file, ["rectangle"], "convex", note: "Theirs")
  tab = holding(shapes().edited(enter(tile, has(rectangle))), address: "/theorems")
  preview(tab, file)
  expect chain(tab, "one-hand")
    == ["rectangle Entered.", "convex From 1, by theorem 3: rectangle ⇒ convex"]
  expect chain(tab, "other-hand") == ["not convex from the file Entered."]
  expect tab.texts(css(".conflict button")) == ["Untick “not convex”"]
}

fn pair(tab: BrowserTab, theirs: Str, ours: Str) {
  tab.click("Match {theirs} with one of ours")
  tab.click(role(:option, ours))
}

fn candidates_for(tab: BrowserTab, theirs: Str) -> List<Text> {
  tab.click("Match {theirs} with one of ours")
  names = tab.texts(role(:option))
  tab.press("escape")
  names
}

test "a new property and a new object are matched with ours, and our names stay" {
  set_time_limit(120s)
  tab = open_tab("/")
  preview(tab, file_with_other_names())
  expect offer(tab)
    == "“Our seminar” has 1 property, 1 theorem, 1 object, 1 fact and 1 pinned question to add."
  expect ticks(tab) == ["DIP", "DIP ⇒ UFD", "Does UFD imply DIP?", "Z6 new", "not local"]
  names = candidates_for(tab, "DIP")
  expect names.size == 14 and not names.has("UFD") and not names.has("local")
  expect tab.is_focused("Match DIP with one of ours")

  pair(tab, "DIP", "PID")
  tab.click("Match Z6 with one of ours")
  pick(tab, "Our name for Z6", "/6")
  expect offer(tab) == "“Our seminar” has 1 fact and 1 pinned question to add."
  expect ticks(tab) == ["Does UFD imply PID?", "not local"]
  expect tab.texts(css(".name")) == ["PID is “DIP” in the file", "ℤ/6ℤ is “Z6” in the file"]
  tab.click("Merge")
  expect tab.is_visible("ℤ/6ℤ, local: no, entered") and totals(tab) == [43, 188, 9]
  both = saved(tab)
  expect question_text(both, both.pinned[5]) == "Does UFD imply PID?"
  expect both.properties == sample().notebook.properties
  expect both.objects.map((_, it) => copy it.name)
    == sample().notebook.objects.map((_, it) => copy it.name)

  // Matches aren't remembered.
  preview(tab, file_with_other_names())
  expect ticks(tab).has("DIP")
}

test "one of ours takes one match at a time, and a match can be taken back" {
  set_time_limit(120s)
  var file =
    file_with_other_names().edited(:save_property(PropertyId(1), "DIP", "Cada ideal es principal."))
  define(edit file, ["principal"])
  tab = open_tab("/theorems")
  preview(tab, file)
  before = (ticks(tab), outlook(tab))
  pair(tab, "DIP", "PID")
  expect not candidates_for(tab, "principal").has("PID")
  expect tab.texts(css(".differs dd"))
    == ["A commutative domain in which every ideal is principal.", "Cada ideal es principal."]
  tab.click("Unmatch DIP")
  expect (ticks(tab), outlook(tab)) == before and candidates_for(tab, "principal").has("PID")
}

const stopped =
  "Another tab has changed the catalog, so nothing was merged. The preview is now up to date."

test "another tab's change stops the first Merge, and the ticks and a waiting note are kept" {
  set_time_limit(120s)
  tab = open_tab("/")
  tab.click("ℤ/6ℤ, local: unknown")
  tab.type("Note", "Mine")
  preview(tab, file_with_boolean())
  tab.click("Add Boolean")
  expect ticks(tab).has("ℤ/2ℤ new")
  changed = sample().notebook.edited(:save_object(none, "ℤ/2ℤ", ""))
  if each(true, false) {
    save_form(open_tab("/properties"), ["Objects", "Add object"], "ℤ/2ℤ")
  } else {
    save_elsewhere(tab, changed, is_heard: false)
  }

  tab.click("Merge")
  expect tab.is_visible(stopped) and saved(tab) == changed
  expect offer(tab) == "“Thursday ring seminar” has 1 property, 2 theorems and 3 facts to add."
  expect not ticks(tab).has("ℤ/2ℤ new") and not tab.is_checked("Add Boolean")
  tab.click("Merge")
  expect saved(tab).objects.size == 16 and totals(tab) == [44, 203, 9]
  expect tab.value("Note") == "Mine"
  tab.click("Undo")
  expect saved(tab) == changed and tab.is_disabled("Undo")
}

test "each new change takes the notice away, and stops the next Merge" {
  (tab, other) = two_tabs("/objects/2")
  from_menu(tab, "Download a copy")
  save_form(tab, ["Edit"], "", field: "Description")
  preview_merge(tab, tab.downloads()[0].text())
  expect offer(tab) == "“Thursday ring seminar” has 1 description to add."
  for title in ["First", "Second"] {
    save_form(other, ["Catalog", "Rename…"], title)
    expect not tab.is_visible(stopped)
    tab.click("Merge")
    expect tab.is_visible(stopped) and saved(tab).objects[ObjectId(2)].description == ""
  }

  tab.click("Merge")
  expect tab.texts(css("hgroup")) == ["ℚ The rational numbers."] and saved(tab).title == "Second"
}

test "a hidden tab's matches follow each change, and a lost one stops the Merge even if undone" {
  set_time_limit(120s)
  (tab, other) = two_tabs("/theorems", other_address: "/theorems")
  preview(tab, file_with_other_names())
  pair(tab, "DIP", "PID")
  pair(tab, "Z6", "ℤ/6ℤ")
  tab.hide()
  save_form(other, ["Properties", "PID", "Edit"], "principal")
  save_form(other, ["Objects", "ℤ/6ℤ", "Edit"], "ℤ₆")
  tab.show()
  tab.click("Merge")
  expect tab.texts(css(".name")) == ["principal is “DIP” in the file", "ℤ₆ is “Z6” in the file"]

  click_each(other, ["Delete", "Delete it", "Undo"])
  tab.click("Merge")
  expect tab.is_visible(stopped) and saved(tab).pinned.size == 5
  expect tab.texts(css(".name")) == ["principal is “DIP” in the file"] and ticks(tab).has("Z6 new")
}

test "a contradiction that's mended in another tab no longer blocks the preview" {
  tab = open_tab("/theorems")
  preview(tab, file_with_conflicts())
  tab.click("Add UFD ⇒ Noetherian")
  expect tab.is_disabled("Merge")
  mended = sample().notebook.edited(:retract(ObjectId(1), PropertyId(15)))
  save_elsewhere(tab, mended)
  tab.click("Merge")
  expect tab.is_visible(stopped) and saved(tab) == mended
  tab.click("Merge")
  expect saved(tab).objects[ObjectId(1)].facts().has(has(PropertyId(15)))
}

test "of two tabs that preview the same file, only the first merges it" {
  (tab, other) = two_tabs("/theorems", other_address: "/theorems")
  for each_tab in [tab, other] { preview(each_tab, file_with_boolean()) }
  tab.click("Merge")
  expect offer(other) == "There's nothing to add." and other.is_disabled("Merge")
}

test "the keys for Undo don't change the catalog behind the preview" {
  tab = open_tab("/objects/14")
  tab.click("Enter no for local")
  before = saved(tab)
  preview(tab, file_with_notes())
  tab.press_in("Add ℤ: PID", "ctrl+z")
  tab.press_in("Add ℤ: PID", "enter")
  expect saved(tab) == before
}

test "a merge that the browser has no room for isn't said to be saved" {
  tab = open_tab("/theorems")
  tab.set_storage_full(true)
  preview(tab, file_with_boolean())
  tab.click("Merge")
  expect last_toast(tab) == "That's only in this tab. Download a copy before you close it."
  expect tab.is_visible("Boolean ⇒ reduced")
}

test "150 new objects fit a phone, and the buttons stay in sight" {
  set_time_limit(120s)
  var file = file_with_conflicts()
  for number in 1..=150 {
    name = "Ring {number}" + if number == 1 { "o".repeat(80) } else { "" }
    answer(edit file, name, "local", number % 2 == 0, note: name)
    answer(edit file, name, "Noetherian", true)
  }

  tab = open_tab("/theorems")
  tab.resize(360, 640)
  preview(tab, file)
  expect offer(tab) == "“Our seminar” has 1 theorem, 150 objects and 302 facts to add."
  for label in ["Untick “local”", "Untick “UFD ⇒ Noetherian”", "Add Ring 150", "Merge"] {
    expect not tab.overflows_horizontally(css(".merge"))
    button = tab.bounding_box("Merge")
    expect button.x + button.width <= 360.0 and button.y + button.height <= 640.0
    tab.click(label)
  }

  expect saved(tab).objects.size == 15 + 149
}

test "the focus starts at the top of the preview, and goes back to the menu" {
  tab = open_tab("/theorems")
  preview(tab, file_with_conflicts())
  expect tab.is_focused(css(".merge"))
  tab.click("Cancel")
  expect tab.is_focused("Catalog")
}

test "a file that's made in another member's page is the one that these tests merge" {
  set_time_limit(120s)
  other = open_tab("/", browser: "other")
  click_each(other, ["Catalog", "Start an empty catalog…", "Replace it"])
  for name in ["DIP", "ufd", "Local"] { save_form(other, ["Add property"], name) }
  other.click("Theorems")
  save_theorem(other, ["DIP"], "ufd")
  save_form(other, ["Objects", "Add object"], "Z6")
  other.click("Enter no for Local")
  other.visit("/search?has=2&lacks=1")
  click_each(other, ["Pin", "Catalog", "Download a copy"])
  expect json.decode<Notebook>(other.downloads()[0].text()) == file_with_other_names()
}

test "clicking and typing at random in a preview breaks nothing" {
  set_time_limit(120s)
  tab = open_tab("/theorems")
  preview(tab, each(file_with_other_names(), file_with_conflicts()))
  tab.run_random_steps(30)
}
