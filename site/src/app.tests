import test_tabs { BrowserTab, css, open_tab }
import ./helpers { click_each, last_toast }

with test_tabs

test "README.md's example runs as shown" {
  ring = "ℤ[(1+√−19)/2]"
  tab = open_tab("/")
  expect tab.is_visible("42 facts entered, 188 more deduced, and 10 still unknown.")
  tab.click("{ring}, Euclidean: unknown")
  expect tab.is_visible("Unknown. The theorems allow either answer.")
  expect tab.is_visible("A no would also give not local.")
  tab.click("Enter no")
  expect last_toast(tab) == "Entered. 1 new fact follows. That settles 1 pinned question!"
  tab.click("{ring}, local: no, deduced")
  expect tab.texts(css(".chain li")) == [
    "PID Entered. From Inés's talk: Minkowski's bound is below 3, and 2 stays prime.",
    "not Euclidean Entered.",
    "Dedekind From 1, by theorem 5: PID ⇒ Dedekind",
    "not local From 2 and 3, by theorem 25 backward: Dedekind + local ⇒ Euclidean",
  ]

  tab.click("Enter yes")
  expect tab.is_visible("That would be a contradiction")
  expect tab.texts(css(".refusal li:last-child .fact")) == ["Euclidean", "not Euclidean"]
  click_each(tab, ["Close", "Questions"])
  pinned = css("[aria-label=Pinned] li")
  expect tab.texts(pinned)[0] == "Does PID imply Euclidean? See {ring}. counterexample"
  tab.click("Undo")
  expect last_toast(tab) == "Undone." and tab.texts(pinned)[0].ends_with("open")
}

test "an address that means nothing leads back to the table" {
  tab = open_tab("/nowhere")
  tab.click("Go to the table")
  expect tab.texts(css("h1")) == ["Thursday ring seminar sample"]
}

const screens: List<Text> = [
  "/",
  "/objects/9?property=3",
  "/properties",
  "/properties/3",
  "/theorems",
  "/theorems/25",
  "/search?has=4&lacks=3",
  "/search?has=3&lacks=5",
  "/search?has=3&lacks=1",
  "/questions",
]

test "every screen carries on when another tab deletes what it shows" {
  set_time_limit(120s)
  tabs = screens.map(address => open_tab(address))
  other = open_tab("/")
  for address in ["/properties/3", "/objects/9", "/theorems/4"] {
    other.visit(address)
    click_each(other, ["Delete", "Delete it"])
  }

  for tab in tabs {
    expect not tab.has_text(css("main"), "Euclidean ⇒") and tab.count(css("h1")) == 1
  }

  expect tabs[0].count(css(".cell")) == 14 * 15
  expect tabs[1].is_visible("There's no such object")
    and tabs[5].is_visible("There's no such theorem")

  click_each(other, ["Catalog", "Start an empty catalog…", "Replace it"])
  for tab in tabs {
    expect tab.count(css("h1")) == 1 and tab.count(css(".math")) == 0
  }
}

test "every screen fits a phone and a tablet" {
  set_time_limit(120s)
  tab = open_tab("/")
  for width in [360, 800] {
    tab.resize(width, 800)
    for address in screens {
      tab.visit(address)
      expect not tab.overflows_horizontally(css("html"))
    }
  }
}

test "clicking and typing at random breaks nothing" {
  set_time_limit(120s)
  for address in ["/objects/8", "/theorems/20", "/search?has=4"] {
    open_tab(address).run_random_steps(50)
  }
}

// The steps lead from the Search screen to a field, so that Back has somewhere to go.
data Field { steps: List<Text>, label: Text }

const dialog_fields: List<Field> = [
  Field { steps: ["Objects", "Add object"], label: "Name" },
  Field { steps: ["Objects", "ℤ", "Edit"], label: "Description" },
  Field { steps: ["Properties", "Add property"], label: "Definition" },
  Field { steps: ["Properties", "local", "Edit"], label: "Name" },
  Field { steps: ["Theorems", "Add theorem"], label: "Proof or source (optional)" },
  Field { steps: ["Theorems", "PID ⇒ UFD", "Edit"], label: "Proof or source (optional)" },
  Field { steps: ["Objects", "Catalog", "Rename…"], label: "Name" },
]

fn reach(field: Field) -> BrowserTab {
  tab = open_tab("/search")
  click_each(tab, field.steps)
  tab
}

type Exit = escape | back | reload

test "leaving a dialog asks first just when something has been typed in it" {
  set_time_limit(120s)
  (field, exit, has_typed) = (each(dialog_fields), each(Exit.all), each(true, false))
  tab = reach(field)
  if has_typed { tab.type(field.label, "Mine") }
  match exit {
    :escape => tab.press("escape")
    :back => tab.back()
    :reload => tab.reload()
  }

  expect tab.browser_messages().size + tab.count("Keep editing") == Int(has_typed)
  if has_typed and exit is not :reload {
    if exit is :escape { tab.click("Keep editing") }
    expect tab.value(field.label) == "Mine"
  }
}
