// What's stored, and what the page says when a save fails or what's stored can't be read.
import json
import test_tabs { css, open_blank_tab, open_tab }
import ../helpers { click_each, last_toast, save_form, stored_json }
import ../rules/shapes { shapes }

with test_tabs

test "an edit that the browser has no room for isn't passed off as saved" {
  tab = open_tab("/objects/14")
  tab.set_storage_full(true)
  tab.click("Enter no for local")
  expect tab.is_visible("Your changes couldn't be saved on this device.")
}

const not_saved = "That's only in this tab. Download a copy before you close it."

test "an object that the browser has no room for isn't said to be saved" {
  tab = open_tab("/")
  tab.set_storage_full(true)
  save_form(tab, ["Add object"], "R")
  expect last_toast(tab) == not_saved
  tab.reload()
  expect tab.browser_messages() == ["Leave site?"]
}

test "after any change, the page warns and asks before closing just when it isn't stored" {
  set_time_limit(120s)
  steps: List<Text> = each(
    ["Enter no for UFD"],
    ["Undo"],
    ["Redo"],
    ["Delete", "Delete it"],
    ["Catalog", "Start an empty catalog…", "Replace it"],
  )
  is_full = each(true, false)
  tab = open_tab("/objects/12")

  // An earlier save failed, or didn't, so that a warning that's left over would show.
  tab.set_storage_full(not is_full)
  click_each(tab, ["Enter no for local", "Enter no for UFD", "Undo"])
  tab.set_storage_full(is_full)
  click_each(tab, steps)
  expect (last_toast(tab) == not_saved) == is_full
  tab.click("Search")
  expect tab.address() == "/search"
  tab.reload()
  expect tab.browser_messages() == if is_full { ["Leave site?"] } else { [] }
}

// A test can't kill the browser. Stet copies this area to the disk after each write.
test "the catalog is kept where a browser that's killed can't lose it" {
  tab = open_tab("/objects/12")
  tab.click("Enter no for local")
  expect json.decode<Catalog>(stored_json(tab) else "") != sample()
}

test "a catalog that an earlier version of the page saved is read, and built on" {
  tab = open_blank_tab()
  tab.store(:local, "catalog", json.encode(shapes()))
  tab.visit("/")
  expect tab.texts(css("h1")) == ["Shapes"]
  tab.visit("/objects/1")
  tab.click("Enter yes for rhombus")
  tab.reload()
  expect tab.is_visible("rhombus: yes, entered") and tab.is_visible("square: yes, entered")
  expect tab.stored(:local, "catalog") == json.encode(shapes())
}

test "if what an earlier version saved can't be read, it's offered back until the first edit" {
  tab = open_blank_tab()
  tab.store(:local, "catalog", "cut sho")
  tab.visit("/objects/12")
  tab.click("Download what was saved")
  expect tab.downloads()[0].text() == "cut sho"
  tab.click("Enter no for local")
  expect not tab.is_visible("Download what was saved")
}

test "saved text that can't be read is offered back" {
  tab = open_tab("/")
  tab.store(:unsent, "catalog", "cut sho")
  tab.click("Download what was saved")
  expect tab.downloads()[0].text() == "cut sho"
}
