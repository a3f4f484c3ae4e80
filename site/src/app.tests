import test_tabs { css, open_tab }

with test_tabs

test "an address that means nothing leads back to the table" {
  tab = open_tab("/nowhere")
  tab.click("Go to the table")
  expect tab.texts(css("h1")) == ["Thursday ring seminar sample"]
}

const screens: List<Text> = [
  "/",
  "/objects/9?property=3",
  "/properties",
  "/properties/3",
  "/theorems",
  "/theorems/25",
  "/search?has=4&lacks=3",
  "/search?has=3&lacks=5",
  "/search?has=3&lacks=1",
  "/questions",
]

test "every screen carries on when another tab deletes what it shows" {
  set_time_limit(120s)
  tabs = screens.map(address => open_tab(address))
  other = open_tab("/")
  for address in ["/properties/3", "/objects/9", "/theorems/4"] {
    other.visit(address)
    other.click("Delete")
    other.click("Delete it")
  }

  for tab in tabs {
    expect not tab.has_text(css("main"), "Euclidean ⇒") and tab.count(css("h1")) == 1
  }

  expect tabs[0].count(css(".cell")) == 14 * 15
  expect tabs[1].is_visible("There's no such object")
    and tabs[5].is_visible("There's no such theorem")

  other.click("Catalog")
  other.click("Start an empty catalog…")
  other.click("Replace it")
  for tab in tabs {
    expect tab.count(css("h1")) == 1 and tab.count(css(".math")) == 0
  }
}

test "every screen fits a phone and a tablet" {
  set_time_limit(120s)
  tab = open_tab("/")
  for width in [360, 800] {
    tab.resize(width, 800)
    for address in screens {
      tab.visit(address)
      expect not tab.overflows_horizontally(css("html"))
    }
  }
}

test "clicking and typing at random breaks nothing" {
  set_time_limit(120s)
  for address in ["/objects/8", "/theorems/20", "/search?has=4"] {
    open_tab(address).run_random_steps(50)
  }
}
