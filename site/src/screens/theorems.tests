import test_tabs { BrowserTab, css, open_tab }
import ../helpers { chips, last_toast, pick, save_form, save_theorem }

with test_tabs

test "a new theorem is applied at once, and deleting it withdraws what rested on it" {
  tab = open_tab("/theorems")
  save_theorem(tab, ["Bézout", "UFD"], "PID")
  expect last_toast(tab) == "Theorem saved. 2 new facts follow. That settles 1 pinned question!"
  tab.click("Bézout + UFD ⇒ PID")
  expect tab.texts(css(".links li")) == ["ℚ[x₁, x₂, …]: not Bézout", "Algebraic integers: not UFD"]
  tab.click("Delete")
  expect tab.is_visible("2 deduced facts have no other support.")
  tab.click("Delete it")
  expect last_toast(tab) == "Deleted theorem 26. 2 deduced facts are withdrawn."
  expect tab.count(css(".theorems li")) == 25
}

test "a theorem with three premises is kept whole, and only applies when all three hold" {
  tab = open_tab("/theorems")
  save_theorem(tab, ["finite", "commutative", "simple"], "local")
  expect last_toast(tab) == "Theorem saved."
  tab.reload()
  expect tab.is_visible("finite + commutative + simple ⇒ local")
  tab.visit("/")
  expect tab.is_visible("ℤ/6ℤ, local: unknown")
}

test "a false theorem is refused with its counterexample, and can be mended" {
  tab = open_tab("/theorems")
  save_theorem(tab, ["UFD"], "Dedekind")
  expect tab.texts(css(".both"))
    == ["ℤ[x] would be both “PID” and “not PID”, so nothing was changed."]
  expect tab.texts(css(".one-hand li")) == [
    "UFD Entered. Gauss's lemma.",
    "Dedekind your edit From 1, by theorem 26: UFD ⇒ Dedekind",
    "PID From 1 and 2, by theorem 23: Dedekind + UFD ⇒ PID",
  ]
  expect tab.texts(css(".other-hand li"))
    == ["not PID Entered. The ideal (2, x) needs two generators."]
  tab.click("Close")
  expect tab.is_visible("It leads to a contradiction about ℤ[x].")
  pick(tab, "Whatever has all of", "Bézout")
  tab.click("Save")
  expect tab.is_visible("UFD + Bézout ⇒ Dedekind") and tab.count(css("dialog")) == 0
}

test "a theorem that's half filled in, circular or repeated is turned down" {
  tab = open_tab("/theorems")
  tab.click("Add theorem")
  tab.click("Save")
  expect tab.is_visible("Pick at least one premise.")
  pick(tab, "Whatever has all of", "PID")
  tab.click("Save")
  expect tab.is_visible("Pick a conclusion.")
  tab.type("Also has", "PID")
  tab.click("Save")
  expect tab.is_visible("The conclusion is one of the premises.")
  tab.type("Also has", "UFD")
  tab.click("Save")
  expect tab.is_visible("That's already theorem 4.")
  tab.click("Cancel")
  expect tab.count(css(".theorems li")) == 25
}

test "a theorem's page answers its converse, and follows an edit" {
  tab = open_tab("/theorems/4")
  expect tab.texts(css(".questions li"))
    == ["Does UFD imply PID? See ℤ[x] and ℚ[x₁, x₂, …]. counterexample"]
  save_form(tab, ["Edit"], "domain", field: "Also has")
  expect tab.texts(css("h1")) == ["PID ⇒ domain"]
  expect tab.is_visible("No fact would be lost without this theorem.")
}

test "a theorem with two premises asks for each converse, and then whether each is needed" {
  tab = open_tab("/theorems/25")
  expect tab.is_visible("Is it the best possible?")
  expect tab.texts(css(".questions li")) == [
    "Does Euclidean imply Dedekind? It follows from the theorems. proved",
    "Does Euclidean imply local? See ℤ. counterexample",
    "Does local imply Euclidean? See ℤ/4ℤ and ℍ. counterexample",
    "Does Dedekind imply Euclidean? See ℤ[√−5]. counterexample",
  ]
}

test "a misspelled premise isn't left out of the theorem" {
  tab = open_tab("/theorems")
  save_theorem(tab, ["simple", "comutative"], "Noetherian")
  expect tab.count(css(".theorems li")) == 25
  expect tab.is_visible(
    "“comutative” hasn't been picked. Pick a property from the list, or erase it."
  )
  pick(tab, "Whatever has all of", "commutative")
  tab.click("Save")
  expect tab.texts(css(".theorems a")).last() == "simple + commutative ⇒ Noetherian"
}

test "however a premise is typed, the theorem is saved just when the form shows all of it" {
  set_time_limit(120s)
  field = "Whatever has all of"
  tab = open_tab("/theorems")
  for typed in ["local", "Eucl", "lokal", "simple", "l"] {
    for keys in ["enter", "tab", "backspace", "down enter", "escape", "ctrl+a delete"] {
      tab.click("Add theorem")

      // No sample ring is a counterexample to this theorem, with any more premises.
      tab.type("Also has", "Noetherian")
      pick(tab, field, "simple")
      tab.type(field, typed)
      for key in keys.words() { tab.press(key) }
      shown = chips(tab)
      is_complete = tab.value(field).is_empty()
      tab.click("Save")
      expect tab.texts(css(".theorems a"))[25..]
        == if is_complete { ["{shown.join(" + ")} ⇒ Noetherian"] } else { [] }
      tab.click(if is_complete { "Undo" } else { "Cancel" })
    }
  }
}

test "Escape doesn't throw away a theorem's proof without asking" {
  tab = open_tab("/theorems")
  tab.click("Add theorem")
  tab.type("Proof or source (optional)", "The center is a field.")
  pick(tab, "Whatever has all of", "simple")
  tab.press("escape")
  tab.click("Keep editing")
  expect tab.value("Proof or source (optional)") == "The center is a field."
  tab.press("escape")
  tab.click("Discard it")
  expect tab.count(css("dialog")) == 0 and tab.count(css(".theorems li")) == 25
}

test "a theorem that's edited into a false one is marked as the edit in the refusal" {
  tab = open_tab("/theorems/7")
  save_form(tab, ["Edit"], "PID", field: "Also has")
  expect tab.texts(css(".refusal li:has(.badge)"))
    == ["PID your edit From 1, by theorem 7: UFD ⇒ PID"]
}

type Touch = nothing | picked_premise | typed_premise | dropped_premise | conclusion

// The note is covered in app.tests, with the other dialogs' text fields.
test "leaving a theorem's dialog asks just when something in it has changed" {
  set_time_limit(120s)
  (touch, opening, is_reload) = (each(Touch.all), each("Add theorem", "Edit"), each(false, true))
  field = "Whatever has all of"
  tab = open_tab(if opening == "Edit" { "/theorems/4" } else { "/theorems" })
  tab.click(opening)
  match touch {
    :nothing => {}
    :picked_premise => pick(tab, field, "finite")
    :typed_premise => {
      // The first Escape only closes the list.
      tab.type(field, "fin")
      tab.press("escape")
      expect tab.value(field) == "fin" and not tab.is_visible("Keep editing")
    }
    :dropped_premise => tab.press_in(field, "backspace")
    :conclusion => tab.type("Also has", "local")
  }

  // A new theorem has no premise to drop.
  has_changed = touch is not :nothing and (touch is not :dropped_premise or opening == "Edit")
  if is_reload { tab.reload() } else { tab.press("escape") }
  expect tab.browser_messages().size + tab.count("Keep editing") == Int(has_changed)
}
