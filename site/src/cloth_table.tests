import test_tabs { css, open_tab }
import ./driving { call, entries, finish_fitting, open_fresh, press_each, status }

with test_tabs

test "a row runs from what was cut, through each fitting, to what's spare" {
  tab = open_tab("/")
  call(tab, ["ss r i 1/2"])
  tab.click("Spare cloth")
  tab.type("Find a seam", "side seam")
  expect tab.value("Side seam, left, as cut") == "3/4"

  // The search goes by words, so the third row is "Seat seam, both sides".
  expect tab.texts(css(".figure")) == ["−⅜", "−⅝", "−¼", "−⅜", "−⅛", "¼", "·", "−¼", "⅜"]
}

test "setting what was cut checks the entries again, on both sides of a center seam" {
  tab = open_fresh()
  call(tab, ["cb o 3/8"])
  tab.click("Spare cloth")
  tab.type("Center back, both sides, as cut", "1/4")
  tab.press("enter")
  expect tab.texts(css(".entry .flag")) == ["⅛ short"]
  tab.click(css("[role=tab]", text: "Coat"))
  expect tab.texts(css(".label-center_back .spare")) == ["−⅛", "−⅛"]
}

test "a figure that can't be read changes nothing, and the page says so" {
  tab = open_fresh()
  tab.click("Spare cloth")
  tab.type("Side seam, left, as cut", "lots")
  tab.press("enter")
  expect tab.value("Side seam, left, as cut") == "3/4" and status(tab).starts_with("“lots” isn’t")
}

test "a cut that's set below what the finished fittings let out is taken, with a warning" {
  tab = open_fresh()
  call(tab, ["ss r o 1/2"])
  finish_fitting(tab)
  call(tab, ["cboe"])
  tab.click("Spare cloth")
  tab.type("Side seam, right, as cut", "1/2")
  tab.press("enter")
  expect status(tab) == "Side seam, right: cut with ½ spare."
  tab.type("Side seam, right, as cut", "3/8")
  tab.press("enter")
  expect status(tab)
    == "Side seam, right: cut with ⅜ spare. The finished fittings let out ⅛ more than that."
  tab.click("Fitting 1")
  expect tab.texts(css(".entry .flag")) == ["⅛ short"]
}

test "a call that comes just after a cut was entered isn't lost" {
  tab = open_fresh()
  tab.click("Spare cloth")
  tab.type("Side seam, left, as cut", "1")
  tab.press("enter")
  press_each(tab, "ssloq")
  tab.press("enter")
  expect entries(tab) == ["Side seam, left: let out ¼"]
  expect tab.value("Side seam, left, as cut") == "1"
}

test "Enter on a cut doesn't enter a half-typed line too" {
  tab = open_fresh()
  tab.type("Alteration", "cb")
  tab.click("Spare cloth")
  tab.type("Side seam, left, as cut", "1")
  tab.press("enter")
  expect entries(tab) == [] and tab.value("Alteration") == "cb"
  expect status(tab) == "Side seam, left: cut with 1 spare."
}
