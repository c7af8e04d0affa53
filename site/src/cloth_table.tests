import test_tabs { css, open_tab }
import ./driving {
  call, call_by_keys, enter_cut, entries, finish_fitting, open_fresh, status, turn_to,
}

with test_tabs

test "a row runs from what was cut, through each fitting, to what's spare" {
  tab = open_tab("/")
  call(tab, ["ss r i 1/2"])
  turn_to(tab, "Spare cloth")
  tab.type("Find a seam", "side seam")
  expect tab.value("Side seam, left, as cut") == "3/4"

  // The search goes by words, so the third row is "Seat seam, both sides".
  expect tab.texts(css(".figure")) == ["−⅜", "−⅝", "−¼", "−⅜", "−⅛", "¼", "·", "−¼", "⅜"]
}

test "setting what was cut checks the entries again, on both sides of a center seam" {
  tab = open_fresh()
  call(tab, ["cb o 3/8"])
  enter_cut(tab, "Center back, both sides", "1/4")
  expect tab.texts(css(".entry .flag")) == ["⅛ short"]
  turn_to(tab, "Coat")
  expect tab.texts(css(".label-center_back .spare")) == ["−⅛", "−⅛"]
}

test "a figure that can't be read changes nothing, and the page says so" {
  tab = open_fresh()
  enter_cut(tab, "Side seam, left", "lots")
  expect tab.value("Side seam, left, as cut") == "3/4" and status(tab).starts_with("“lots” isn’t")
}

test "a cut that's set below what the finished fittings let out is taken, with a warning" {
  tab = open_fresh()
  call(tab, ["ss r o 1/2"])
  finish_fitting(tab)
  call(tab, ["cboe"])
  enter_cut(tab, "Side seam, right", "1/2")
  expect status(tab) == "Side seam, right: cut with ½ spare."
  enter_cut(tab, "Side seam, right", "3/8")
  expect status(tab)
    == "Side seam, right: cut with ⅜ spare. The finished fittings let out ⅛ more than that."
  tab.click("Fitting 1")
  expect tab.texts(css(".entry .flag")) == ["⅛ short"]
}

test "a call that comes just after a cut was entered isn't lost" {
  tab = open_fresh()
  enter_cut(tab, "Side seam, left", "1")
  call_by_keys(tab, "ssloq")
  expect entries(tab) == ["Side seam, left: let out ¼"]
  expect tab.value("Side seam, left, as cut") == "1"
}

test "Enter on a cut doesn't enter a half-typed line too" {
  tab = open_fresh()
  tab.type("Alteration", "cb")
  enter_cut(tab, "Side seam, left", "1")
  expect entries(tab) == [] and tab.value("Alteration") == "cb"
  expect status(tab) == "Side seam, left: cut with 1 spare."
}

test "Enter in the search box stays there" {
  tab = open_fresh()
  turn_to(tab, "Spare cloth")
  tab.type("Find a seam", "cuff")
  tab.press("enter")
  expect tab.is_focused("Find a seam")
}
