// Which of another tab's changes stop an edit.
import test_tabs { css, open_tab }
import ../helpers {
  click_each, holding, save_elsewhere, save_form, save_unheard, stored_json, two_tabs,
}
import ../rules/logic { Theorem, TheoremId, has }
import ../rules/notebook { Entry }
import ../rules/shapes { convex, rectangle, rhombus, shapes, square, tile }

with test_tabs

test "saving a form that was opened earlier doesn't erase what another tab wrote meanwhile" {
  (tab, other) = two_tabs("/objects/1", other_address: "/objects/1")
  tab.click("Edit")
  tab.type("Name", "Integers")
  save_form(other, ["Edit"], "The initial ring.", field: "Description")
  tab.click("Save")
  expect other.is_visible("The initial ring.") and tab.value("Name") == "Integers"

  // The member has now been told, and may go ahead.
  expect tab.texts(css("dialog .alert"))
    == ["Another tab has changed this, so nothing was done. Try again if you still mean to."]
  tab.click("Save")
  expect other.texts(css("hgroup")) == ["Integers The integers."]
}

test "a yes to deleting one object doesn't delete another that has taken its number" {
  tab = open_tab("/objects/1")
  tab.click("Delete")
  save_elsewhere(tab, shapes())
  expect tab.is_visible("Delete ℤ?")
  tab.click("Delete it")
  expect tab.texts(css("h1")) == ["Tile"]
}

type Part = title | tile | square | theorem | new_theorem | entry | new_entry

// Another tab writes the word "Theirs" in one part of the shapes.
fn write_in(part: Part) -> Edit {
  match part {
    :title => :retitle("Theirs")
    :tile => :save_object(tile, "Tile", "Theirs")
    :square => :save_property(square, "square", "Theirs")
    :theorem => :save_theorem(TheoremId(1), Theorem {
      premises: [square],
      conclusion: rectangle,
      note: "Theirs",
    })
    :new_theorem =>
      :save_theorem(none, Theorem { premises: [square], conclusion: convex, note: "Theirs" })
    :entry => :enter(tile, Entry { fact: has(square), note: "Theirs" })
    :new_entry => :enter(tile, Entry { fact: has(rhombus), note: "Theirs" })
  }
}

// A way to change the catalog, and the parts of it that this replaces or deletes.
data Way { address: Text, opening: List<Text>, button: Text, erases: List<Part> }

const ways: List<Way> = [
  Way { address: "/", opening: ["Catalog", "Rename…"], button: "Save", erases: [:title] },
  Way { address: "/objects/1", opening: ["Edit"], button: "Save", erases: [:tile] },
  Way { address: "/properties/1", opening: ["Edit"], button: "Save", erases: [:square] },
  Way { address: "/theorems/1", opening: ["Edit"], button: "Save", erases: [:theorem] },
  Way {
    address: "/objects/1",
    opening: ["Delete"],
    button: "Delete it",
    erases: [:tile, :entry, :new_entry],
  },
  Way {
    address: "/properties/1",
    opening: ["Delete"],
    button: "Delete it",
    erases: [:square, :theorem, :new_theorem, :entry],
  },
  Way { address: "/theorems/1", opening: ["Delete"], button: "Delete it", erases: [:theorem] },
  Way { address: "/objects/1", opening: [], button: "Change to no", erases: [:entry] },
  Way { address: "/objects/1", opening: [], button: "Delete entry", erases: [:entry] },
  Way { address: "/objects/1", opening: [], button: "Enter no for rhombus", erases: [:new_entry] },
]

test "an edit is stopped just when it would erase something that the member hasn't seen" {
  set_time_limit(120s)
  (way, part) = (each(ways), each(Part.all))
  tab = holding(shapes(), address: way.address)
  click_each(tab, way.opening)

  // A dialog hides the news. With none open, the member misses it only if the tab does.
  theirs = shapes().edited(write_in(part))
  save_elsewhere(tab, theirs, is_heard: not way.opening.is_empty())
  tab.click(way.button)
  expect stored_json(tab)?.contains("Theirs") == true
  expect tab.screen().contains("Another tab has changed this") == way.erases.has(part)
}

test "a tab that had missed a save shows it when an edit is stopped, and can then make the edit" {
  tab = open_tab("/objects/14")
  _ = save_unheard(tab)
  tab.click("Enter yes for local")
  tab.click("local: no, entered")
  tab.click("Delete entry")
  expect tab.is_visible("local: unknown")
}
