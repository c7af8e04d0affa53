import test_tabs { BrowserTab, css }
import ./driving { call, enter_cut, finish_fitting, open_fresh, turn_to }

with test_tabs

test "the sheet has the standing work added up, in working order, with what each seam is left" {
  tab = open_fresh()
  call(tab, ["th i 1", "cu l o q", "ssloq", "note pad the chest", "ssroq", "cb i e", "nk o q"])
  tab.press("\\")
  turn_to(tab, "Bench sheet")
  expect tab.texts(css(".step .where"))
    == ["Center back, both sides", "Side seam, both sides", "Cuff, left", "Trouser hem, both sides"]
  expect tab.texts(css(".step .what"))
    == ["take in ⅛ each", "let out ¼ each", "let down ¼", "take up 1 each"]
  expect tab.texts(css(".step .leaves"))
    == ["leaves ⅝ spare", "leaves ½ spare", "leaves 1¼ spare", "leaves 3 spare"]
  expect tab.texts(css(".step .balloon")) == ["6", "3", "5", "2", "1"]
  expect tab.texts(css(".bench-sheet h3")) == ["Notes", "Coat", "Trousers"]
  expect tab.texts(css(".notes p")) == ["4 pad the chest"]
}

test "entries that cancel out are a step that leaves the seam as it is" {
  tab = open_fresh()
  call(tab, ["ss l o 1/4", "ss l i 1/4"])
  expect tab.texts(css(".girths li"))[1] == "Waist as it is"
  turn_to(tab, "Bench sheet")
  expect tab.texts(css(".step :is(.where, .what, .leaves, .balloon)"))
    == ["Side seam, both sides", "leave as it is", "leaves ¾ spare", "1", "2"]
}

test "whatever isn't settled heads the sheet" {
  tab = open_fresh()
  turn_to(tab, "Bench sheet")
  expect tab.has_text(css(".bench-sheet"), "There’s no work yet.")
  call(tab, ["ss l o 1", "a hair more"])
  expect tab.texts(css(".queries p"))
    == ["1 Side seam, left: let out 1. There’s too little cloth.", "2 a hair more"]
  expect tab.texts(css(".step .leaves")) == ["¼ short"]
}

test "a step on both sides is short if either side is" {
  tab = open_fresh()
  call(tab, ["ssroh"])
  finish_fitting(tab)
  call(tab, ["sso3e"])
  expect tab.texts(css(".step .leaves")) == ["⅛ short"]
}

fn queries(tab: BrowserTab) -> List<Text> { tab.texts(css(".queries p")) }

const reason = "Earlier fittings let out more than was cut."

test "a cut below what was sewn is queried on each sheet, until the seam is taken in again" {
  tab = open_fresh()
  call(tab, ["ss o 1/2"])
  finish_fitting(tab)
  enter_cut(tab, "Side seam, left", "1/4")
  turn_to(tab, "Bench sheet")
  tab.click("Fitting 2")
  expect queries(tab) == ["Side seam, left: ¼ short. {reason}"]
  call(tab, ["cb o 1/8"])

  // Finishing turns to that fitting's sheet, which is the one that's printed.
  finish_fitting(tab)
  expect queries(tab) == ["Side seam, left: ¼ short. {reason}"]
  tab.click("Fitting 3")
  expect queries(tab) == ["Side seam, left: ¼ short. {reason}"]
  call(tab, ["ss l i 1/8"])
  expect queries(tab) == ["Side seam, left: ⅛ short. {reason}"]
  call(tab, ["ss l i 1/8"])
  expect tab.count(css(".queries")) == 0
}

test "a center seam has one query, which counts what today's entries let out too" {
  tab = open_fresh()
  call(tab, ["cb o 1/2, ss r o 1/2"])
  finish_fitting(tab)
  enter_cut(tab, "Center back, both sides", "1/4")
  enter_cut(tab, "Side seam, right", "0")
  turn_to(tab, "Bench sheet")
  call(tab, ["cb o 1/8"])
  expect queries(tab) == [
    "Center back, both sides: ⅜ short. {reason}",
    "Side seam, right: ½ short. {reason}",
    "1 Center back, both sides: let out ⅛ each. There’s too little cloth.",
  ]
}
