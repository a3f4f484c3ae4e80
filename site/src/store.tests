import json
import test_tabs { BrowserTab, css, open_tab }
import ./rules/shapes { shapes }

with test_tabs

// Another tab enters a fact, and the news hasn't reached `tab`. Returns what that one saved.
fn save_unheard(tab: BrowserTab) -> Text? {
  other = open_tab("/objects/14", browser: "other")
  other.click("Enter no for local")
  theirs = other.stored(:local, storage_key)
  tab.store(:local, storage_key, theirs, is_heard: false)
  theirs
}

test "Undo and Redo don't erase a save that this tab hasn't heard of yet" {
  button = each("Undo", "Redo")
  tab = open_tab("/objects/5")
  tab.click("Enter no for local")
  if button == "Redo" { tab.click("Undo") }
  theirs = save_unheard(tab)
  tab.click(button)
  expect tab.stored(:local, storage_key) == theirs and tab.is_disabled(button)
}

test "after an edit on top of such a save, Undo goes back to that save and no further" {
  tab = open_tab("/objects/12")
  tab.click("Enter no for local")
  theirs = save_unheard(tab)
  tab.click("Enter no for UFD")
  tab.click("Undo")
  expect tab.stored(:local, storage_key) == theirs and tab.is_disabled("Undo")
}

test "Undo brings back a replaced catalog with such a save in it" {
  tab = open_tab("/search")
  theirs = save_unheard(tab)
  for label in ["Catalog", "Start an empty catalog…", "Replace it", "Undo"] { tab.click(label) }
  expect tab.stored(:local, storage_key) == theirs
}

test "saving a form that was opened earlier doesn't erase what another tab wrote meanwhile" {
  (tab, other) = (open_tab("/objects/1"), open_tab("/objects/1"))
  tab.click("Edit")
  tab.type("Name", "Integers")
  other.click("Edit")
  other.type("Description", "The initial ring.")
  other.click("Save")
  tab.click("Save")
  expect other.is_visible("The initial ring.") and tab.value("Name") == "Integers"

  // The member has now been told, and may go ahead.
  expect tab.texts(css("dialog .alert"))
    == ["Another tab has changed this, so nothing was done. Try again if you still mean to."]
  tab.click("Save")
  expect other.texts(css("hgroup")) == ["Integers The integers."]
}

test "a yes to deleting one object doesn't delete another that has taken its number" {
  tab = open_tab("/objects/1")
  tab.click("Delete")
  tab.store(:local, storage_key, json.encode(shapes()))
  expect tab.is_visible("Delete ℤ?")
  tab.click("Delete it")
  expect tab.texts(css("h1")) == ["Tile"]
}
