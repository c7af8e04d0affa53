// The first fitting in README.md, step by step.
import test_tabs { css }
import ./driving { call_by_keys, entries, finish_fitting, girths, open_second_customer, status }

with test_tabs

test "the first fitting runs as it's shown" {
  tab = open_second_customer()
  expect entries(tab) == []
  call_by_keys(tab, "sh l i 1/4")
  expect status(tab) == "No. 1. Shoulder, left: take in ¼."
  tab.press("=")
  expect status(tab) == "No. 2. Shoulder, right: take in ¼."
  call_by_keys(tab, "ss o 1")
  expect tab.texts(css(".entry.short :is(.balloon, .flag)")) == ["3", "¼ short"]
  expect tab.is_visible("Side seam has only ¾ to give. Share it:")
  expect tab.texts(css(".offer .parts"))[0] == "¾ side seam + ¼ center back"
  tab.press(";")
  expect tab.count(css(".flag")) == 0 and girths(tab) == ["Waist +2"]
  finish_fitting(tab)
  expect tab.is_visible("Print")
  expect tab.texts(css(".step :is(.where, .what, .leaves, .balloon)")).join(" | ")
    == [
      "Center back, both sides | let out ¼ each | leaves ¼ spare | 3",
      "Side seam, both sides | let out ¾ each | leaves 0 spare | 3",
      "Shoulder, both sides | take in ¼ each | leaves ¾ spare | 1 | 2",
    ].join(" | ")
}
