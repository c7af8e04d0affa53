import test_tabs { css, open_tab, role }
import ./driving { call, entries, finish_fitting, open_fresh, press_each, status, turn_to }

with test_tabs

test "the next fitting starts from the cloth that the last one left, which can be recalled" {
  tab = open_fresh()
  call(tab, ["ssloh"])
  finish_fitting(tab)
  expect tab.texts(css(".step .what")) == ["let out ½"]
  turn_to(tab, "Coat")
  call(tab, ["sso3e"])
  expect tab.texts(css(".label-side_seam .spare")) == ["−⅛", "⅜"]
  tab.press("[")
  expect entries(tab) == ["Side seam, left: let out ½"]
  expect tab.texts(css(".label-side_seam .spare")) == ["¼", "¾"]
  expect tab.is_visible("Too little cloth for no. 1")
  tab.press("]")
  expect entries(tab) == ["Side seam, both sides: let out ⅜ each"]
}

test "a recalled fitting can't be changed, and typing over it lands in today's" {
  tab = open_fresh()
  call(tab, ["ssloq"])
  finish_fitting(tab)
  call(tab, ["cboe"])
  press_each(tab, "[\\|=/")
  expect entries(tab) == ["Side seam, left: let out ¼"]
  tab.press("enter")
  expect entries(tab) == ["Center back, both sides: let out ⅛ each", "Side seam, left: let out ¼"]
}

test "a sewn entry can't be struck out, but can be called again in the next fitting" {
  tab = open_fresh()
  call(tab, ["ss l o 1/4"])
  finish_fitting(tab)
  expect tab.texts(css("aside .badge")) == ["Sewn"]
  tab.press("|")
  expect status(tab) == "That fitting has gone to the bench, so it stays as it was."
  tab.click("Call it again")
  expect tab.value("Alteration") == "ss l o 1/4"
  tab.press("enter")
  expect status(tab) == "No. 1. Side seam, left: let out ¼."
  expect tab.texts(css("aside h2"))[0].starts_with("Fitting 2")
  expect tab.texts(css(".step .leaves")) == ["leaves ¼ spare"]
}

test "a fitting isn't finished while an entry is short or unread" {
  tab = open_fresh()
  call(tab, [each("ss o 1", "hm"), "cboe"])
  tab.click("Finish fitting")
  expect status(tab) == "Settle no. 1 before the fitting is finished."
  expect tab.texts(css(".segmented button")) == ["Fitting 1"]
}

test "a fitting isn't finished under a correction that's still in the line" {
  tab = open_fresh()
  call(tab, ["ssloq"])
  tab.press("/")
  tab.type("Alteration", "ssloh")
  tab.click("Finish fitting")
  expect not tab.is_visible(role(:button, "Finish"))
  expect tab.texts(css(".readout")) == ["Enter the line before the fitting is finished."]
  tab.press("enter")
  finish_fitting(tab)
  expect tab.texts(css(".step .what")) == ["let out ½"]
}

test "finishing is offered just when the line has no words and no correction is open" {
  (is_correcting, typed) = (each(false, true), each("", " ", "cboe", "hm"))
  tab = open_fresh()
  call(tab, ["ssloq"])
  if is_correcting { tab.press("/") }
  tab.type("Alteration", typed)
  tab.click("Finish fitting")
  expect tab.is_visible(role(:button, "Finish")) == (typed.is_blank() and not is_correcting)
}

test "a fitting that was finished too soon can be reopened" {
  tab = open_fresh()
  call(tab, ["ssloq"])
  finish_fitting(tab)
  tab.click("Reopen fitting 1")
  tab.press("=")
  expect entries(tab).size == 2
}

test "a stray line stops a reopening until it's struck out, and then comes along" {
  tab = open_fresh()
  call(tab, ["ss o 1/4"])
  finish_fitting(tab)
  turn_to(tab, "Coat")
  call(tab, ["cu u 1/2"])
  expect not tab.is_visible("Reopen fitting 1")
  tab.press("|")
  tab.click("Reopen fitting 1")
  expect entries(tab) == ["Side seam, both sides: let out ¼ each", "cu u 1/2"]
  expect tab.texts(css(".entry del")) == ["cu u 1/2"]
  tab.press("\\")
  expect tab.texts(css(".label-cuff .spare")) == ["2", "2"]
  expect tab.texts(css(".label-side_seam .spare")) == ["½", "½"]
  finish_fitting(tab)
  tab.click("Fitting 2")
  expect entries(tab) == [] and tab.texts(css("aside h2")) == ["Fitting 2"]
}

test "a mirrored pair is still a pair in the reopened fitting, and pairs with nothing else" {
  tab = open_fresh()
  call(tab, ["ss r o 1/8"])
  finish_fitting(tab)
  turn_to(tab, "Coat")
  call(tab, ["ss l o 1/4"])
  for name in ["=", "|", "up", "|"] { tab.press(name) }
  tab.click("Reopen fitting 1")
  for name in ["\\", "up", "\\", "="] { tab.press(name) }
  expect status(tab) == "No. 2 is already paired with no. 3."
  for name in ["up", "="] { tab.press(name) }
  expect status(tab) == "No. 4. Side seam, left: let out ⅛."
  expect tab.texts(css(".label-side_seam .spare")) == ["⅜", "⅜"]
  tab.reload()
  expect tab.texts(css(".label-side_seam .spare")) == ["⅜", "⅜"]
}

test "a fitting whose entries are all struck out can be finished too" {
  tab = open_fresh()
  call(tab, ["ssloq"])
  finish_fitting(tab)
  call(tab, ["hm"])
  tab.press("|")
  finish_fitting(tab)
  expect tab.is_visible("Reopen fitting 2") and not tab.is_visible("Finish fitting")
}

test "a correction follows its entry into the reopened fitting, whichever tab reopens it" {
  (tab, other) = (open_fresh(), open_tab("/"))
  call(tab, ["ssloq"])
  finish_fitting(tab)
  call(tab, ["ssloq"])
  press_each(tab, "|/")
  each(tab, other).click("Reopen fitting 1")
  expect tab.is_visible("Correcting 2")
  call(tab, ["ssroh"])
  expect entries(tab) == ["Side seam, left: let out ¼", "Side seam, right: let out ½"]
}

test "a correction to a fitting that another tab has finished is kept, but not obeyed" {
  (tab, other) = (open_fresh(), open_tab("/"))
  call(tab, ["ssloq"])
  tab.press("/")
  finish_fitting(other)
  call(tab, ["ssloh"])
  expect entries(tab) == ["Late correction to no. 1: ssloh"]
}

test "a short entry that another tab adds while the question is up stops the finish" {
  (tab, other) = (open_fresh(), open_tab("/"))
  call(tab, ["cboe"])
  tab.click("Finish fitting")
  call(other, ["ss r o 1"])
  tab.click("Finish")
  expect status(tab) == "Settle no. 2 before the fitting is finished."
  expect other.texts(css(".segmented button")) == ["Fitting 1"]
}
