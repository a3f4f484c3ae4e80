import json
import test_tabs { BrowserTab, css, open_blank_tab, open_tab }
import ./helpers {
  click_each, holding, last_toast, save_elsewhere, save_form, saved, stored_json, two_tabs,
}
import ./rules/logic { Theorem, TheoremId, has }
import ./rules/notebook { Entry }
import ./rules/sample { sample }
import ./rules/shapes { convex, rectangle, rhombus, shapes, square, tile }

with test_tabs

test "Undo goes back 100 steps, and no further" {
  set_time_limit(240s)
  tab = open_tab("/search")  // It has the least to draw.
  for number in 1..=101 { save_form(tab, ["Catalog", "Rename…"], "{number}") }

  for _ in 0..100 { tab.click("Undo") }
  tab.click("Objects")
  expect last_toast(tab) == "Undone." and tab.texts(css("h1")) == ["1"] and tab.is_disabled("Undo")
  tab.press("ctrl+shift+z")
  expect last_toast(tab) == "Redone." and tab.texts(css("h1")) == ["2"]
}

// Another tab enters a fact, and the news hasn't reached `tab`. Returns what that one saved.
fn save_unheard(tab: BrowserTab) -> Text? {
  other = open_tab("/objects/14", browser: "other")
  other.click("Enter no for local")
  save_elsewhere(tab, saved(other), is_heard: false)
  stored_json(other)
}

test "Undo and Redo don't erase a save that this tab hasn't heard of yet" {
  button = each("Undo", "Redo")
  tab = open_tab("/objects/5")
  tab.click("Enter no for local")
  if button == "Redo" { tab.click("Undo") }
  theirs = save_unheard(tab)
  tab.click(button)
  expect stored_json(tab) == theirs and tab.is_disabled(button)
}

test "after an edit on top of such a save, Undo goes back to that save and no further" {
  tab = open_tab("/objects/12")
  tab.click("Enter no for local")
  theirs = save_unheard(tab)
  tab.click("Enter no for UFD")
  tab.click("Undo")
  expect stored_json(tab) == theirs and tab.is_disabled("Undo")
}

test "Undo brings back a replaced catalog with such a save in it" {
  tab = open_tab("/search")
  theirs = save_unheard(tab)
  click_each(tab, ["Catalog", "Start an empty catalog…", "Replace it"])
  expect stored_json(tab) == theirs
  tab.click("Replace it")
  expect stored_json(tab) != theirs
  tab.click("Undo")
  expect stored_json(tab) == theirs
}

test "saving a form that was opened earlier doesn't erase what another tab wrote meanwhile" {
  (tab, other) = two_tabs("/objects/1", other_address: "/objects/1")
  tab.click("Edit")
  tab.type("Name", "Integers")
  save_form(other, ["Edit"], "The initial ring.", field: "Description")
  tab.click("Save")
  expect other.is_visible("The initial ring.") and tab.value("Name") == "Integers"

  // The member has now been told, and may go ahead.
  expect tab.texts(css("dialog .alert"))
    == ["Another tab has changed this, so nothing was done. Try again if you still mean to."]
  tab.click("Save")
  expect other.texts(css("hgroup")) == ["Integers The integers."]
}

test "a yes to deleting one object doesn't delete another that has taken its number" {
  tab = open_tab("/objects/1")
  tab.click("Delete")
  save_elsewhere(tab, shapes())
  expect tab.is_visible("Delete ℤ?")
  tab.click("Delete it")
  expect tab.texts(css("h1")) == ["Tile"]
}

type Part = title | tile | square | theorem | new_theorem | entry | new_entry

// Another tab writes the word "Theirs" in one part of the shapes.
fn write_in(part: Part) -> Edit {
  match part {
    :title => :retitle("Theirs")
    :tile => :save_object(tile, "Tile", "Theirs")
    :square => :save_property(square, "square", "Theirs")
    :theorem => :save_theorem(TheoremId(1), Theorem {
      premises: [square],
      conclusion: rectangle,
      note: "Theirs",
    })
    :new_theorem =>
      :save_theorem(none, Theorem { premises: [square], conclusion: convex, note: "Theirs" })
    :entry => :enter(tile, Entry { fact: has(square), note: "Theirs" })
    :new_entry => :enter(tile, Entry { fact: has(rhombus), note: "Theirs" })
  }
}

// A way to change the catalog, and the parts of it that this replaces or deletes.
data Way { address: Text, opening: List<Text>, button: Text, erases: List<Part> }

const ways: List<Way> = [
  Way { address: "/", opening: ["Catalog", "Rename…"], button: "Save", erases: [:title] },
  Way { address: "/objects/1", opening: ["Edit"], button: "Save", erases: [:tile] },
  Way { address: "/properties/1", opening: ["Edit"], button: "Save", erases: [:square] },
  Way { address: "/theorems/1", opening: ["Edit"], button: "Save", erases: [:theorem] },
  Way {
    address: "/objects/1",
    opening: ["Delete"],
    button: "Delete it",
    erases: [:tile, :entry, :new_entry],
  },
  Way {
    address: "/properties/1",
    opening: ["Delete"],
    button: "Delete it",
    erases: [:square, :theorem, :new_theorem, :entry],
  },
  Way { address: "/theorems/1", opening: ["Delete"], button: "Delete it", erases: [:theorem] },
  Way { address: "/objects/1", opening: [], button: "Change to no", erases: [:entry] },
  Way { address: "/objects/1", opening: [], button: "Delete entry", erases: [:entry] },
  Way { address: "/objects/1", opening: [], button: "Enter no for rhombus", erases: [:new_entry] },
]

test "an edit is stopped just when it would erase something that the member hasn't seen" {
  set_time_limit(120s)
  (way, part) = (each(ways), each(Part.all))
  tab = holding(shapes(), address: way.address)
  click_each(tab, way.opening)

  // A dialog hides the news. With none open, the member misses it only if the tab does.
  theirs = shapes().edited(write_in(part))
  save_elsewhere(tab, theirs, is_heard: not way.opening.is_empty())
  tab.click(way.button)
  expect stored_json(tab)?.contains("Theirs") == true
  expect tab.screen().contains("Another tab has changed this") == way.erases.has(part)
}

test "a tab that had missed a save shows it when an edit is stopped, and can then make the edit" {
  tab = open_tab("/objects/14")
  _ = save_unheard(tab)
  tab.click("Enter yes for local")
  tab.click("local: no, entered")
  tab.click("Delete entry")
  expect tab.is_visible("local: unknown")
}

const not_saved = "That's only in this tab. Download a copy before you close it."

test "an object that the browser has no room for isn't said to be saved" {
  tab = open_tab("/")
  tab.set_storage_full(true)
  save_form(tab, ["Add object"], "R")
  expect last_toast(tab) == not_saved
  tab.reload()
  expect tab.browser_messages() == ["Leave site?"]
}

test "after any change, the page warns and asks before closing just when it isn't stored" {
  set_time_limit(120s)
  steps: List<Text> = each(
    ["Enter no for UFD"],
    ["Undo"],
    ["Redo"],
    ["Delete", "Delete it"],
    ["Catalog", "Start an empty catalog…", "Replace it"],
  )
  is_full = each(true, false)
  tab = open_tab("/objects/12")

  // An earlier save failed, or didn't, so that a warning that's left over would show.
  tab.set_storage_full(not is_full)
  click_each(tab, ["Enter no for local", "Enter no for UFD", "Undo"])
  tab.set_storage_full(is_full)
  click_each(tab, steps)
  expect (last_toast(tab) == not_saved) == is_full
  tab.click("Search")
  expect tab.address() == "/search"
  tab.reload()
  expect tab.browser_messages() == if is_full { ["Leave site?"] } else { [] }
}

// A test can't kill the browser. Stet copies this area to the disk after each write.
test "the catalog is kept where a browser that's killed can't lose it" {
  tab = open_tab("/objects/12")
  tab.click("Enter no for local")
  expect json.decode<Catalog>(stored_json(tab) else "") != sample()
}

test "a catalog that an earlier version of the page saved is read, and built on" {
  tab = open_blank_tab()
  tab.store(:local, "catalog", json.encode(shapes()))
  tab.visit("/")
  expect tab.texts(css("h1")) == ["Shapes"]
  tab.visit("/objects/1")
  tab.click("Enter yes for rhombus")
  tab.reload()
  expect tab.is_visible("rhombus: yes, entered") and tab.is_visible("square: yes, entered")
  expect tab.stored(:local, "catalog") == json.encode(shapes())
}

test "if what an earlier version saved can't be read, it's offered back until the first edit" {
  tab = open_blank_tab()
  tab.store(:local, "catalog", "cut sho")
  tab.visit("/objects/12")
  tab.click("Download what was saved")
  expect tab.downloads()[0].text() == "cut sho"
  tab.click("Enter no for local")
  expect not tab.is_visible("Download what was saved")
}
