// Girth calls, as the apprentice meets them on the page.
import test_tabs { css }
import ./driving {
  call, entries, finish_fitting, girths, open_fresh, press_each, rows, status, turn_to,
}

with test_tabs

test "a girth call keeps its seams until it's changed, and undo puts them back" {
  tab = open_fresh()
  call(tab, ["ua l o 1/4", "chest out 1 1/2"])
  as_landed: List<Text> = [
    "Chest: let out 1½ all round",
    "Underarm, both sides: let out ¼ each",
    "Blades, both sides: let out ⅜ each",
    "Front edge, both sides: let out ⅛ each",
  ]
  expect rows(tab, 2) == as_landed and girths(tab) == ["Chest +1¾"]
  expect status(tab)
    == "No. 2. Chest: let out 1½ all round (¼ underarm + ⅜ blades + ⅛ front edge, each side)."
  expect tab.count(css(".short")) == 0
  expect tab.texts(css(".half-right .callout .numeral")) == ["2", "2", "2"]
  tab.press("up")
  tab.press("|")
  tab.reload()
  expect rows(tab, 2) == as_landed and girths(tab) == ["Chest +1½"]
  stored = tab.stored(:unsent, "book")
  tab.press("/")
  expect tab.value("Alteration") == "chest o 1 1/2"
  tab.press("enter")
  expect tab.stored(:unsent, "book") == stored

  tab.press("/")
  call(tab, ["chest o 1 1/4"])
  expect rows(tab, 2)[1..]
    == ["Underarm, both sides: let out ½ each", "Blades, both sides: let out ⅛ each"]
  expect girths(tab) == ["Chest +1¼"]
  tab.press("\\")
  expect rows(tab, 2) == as_landed
}

test "a girth and a seam in one line are one entry, and the bench adds them up" {
  tab = open_fresh()
  call(tab, ["coat waist o 1, ss o 1/2"])
  expect entries(tab).size == 1 and tab.count(css(".short")) == 0 and girths(tab) == ["Waist +2"]
  turn_to(tab, "Bench sheet")
  expect tab.texts(css(".step .where")) == ["Center back, both sides", "Side seam, both sides"]
  expect tab.texts(css(".step .what")) == ["let out ¼ each", "let out ¾ each"]
}

test "a sewn girth call can be called again, and is dealt from the cloth that's left" {
  tab = open_fresh()
  call(tab, ["seo1"])
  finish_fitting(tab)
  tab.press("/")
  expect tab.value("Alteration") == "seat o 1"
  tab.press("enter")
  expect rows(tab, 1)[1..]
    == ["Seat seam, both sides: let out ⅛ each", "Hip, both sides: let out ⅜ each"]
}

test "a body girth with a side or an odd amount stays unread, and the page says why" {
  (line, why) = each(
    ("left chest out 1/2", "Chest goes all round the body, so it has no left or right."),
    (
      "chest out 3/16",
      "Chest is halved between the sides, so it can’t take an odd number of sixteenths.",
    ),
  )
  tab = open_fresh()
  call(tab, [line])
  expect tab.texts(css(".entry.unread q")) == [line] and tab.texts(css(".settling p")) == [why]
}

test "a girth with too little cloth and no share says the most that it can give" {
  tab = open_fresh()
  call(tab, ["seat out 2 1/2"])
  expect rows(tab, 1)[1..]
    == ["Seat seam, both sides: let out ¾ each", "Hip, both sides: let out ½ each"]
  expect girths(tab) == ["Seat +2½"] and tab.texts(css(".entry .flag")) == ["⅛ short"]
  expect tab.count(css(".offer")) == 0
  expect tab.texts(css(".settling p"))
    == ["The seat has only 2¼ to give all round, so tell the cutter now."]
  tab.click("Finish fitting")
  expect status(tab) == "Settle no. 1 before the fitting is finished."
}

test "the most that a girth can give goes by its poorer side, after the named seams" {
  (before, line, most) = each(
    ("hp l o 1/4", "seat o 2", "The seat has only 1¾"),
    ("hp o 1/4", "st o 1/4, seat o 2", "The seat has only 1¼"),
    ("fa r o 1/4", "sleeves o 1", "The right sleeve has only ½"),
    ("fa r o 1/4", "left sleeve o 1", "The left sleeve has only ¾"),
    ("il o 1, ol o 3/8", "knees o 1", "Each knee has nothing"),
  )
  tab = open_fresh()
  call(tab, [before, line])
  expect tab.texts(css(".settling p")) == ["{most} to give all round, so tell the cutter now."]
}

test "a girth call that has been shared is still that call" {
  tab = open_fresh()
  call(tab, ["ha l o 1/2", "fa r o 1/4", "sleeves out 1/4"])
  heading = "Sleeve, both sides: let out ¼ all round each"
  expect rows(tab, 3) == [heading, "Hindarm, both sides: let out ¼ each"]
  expect tab.texts(css(".entry .flag")) == ["¼ short"]
  expect tab.texts(css(".offer .parts")) == ["¼ left forearm + ¼ right hindarm"]
  press_each(tab, ";/")
  expect tab.value("Alteration") == "sleeve o 1/4"
  tab.press("enter")
  expect rows(tab, 3) == [heading, "Forearm, left: let out ¼", "Hindarm, right: let out ¼"]
  expect tab.count(css(".short")) == 0 and girths(tab) == ["Sleeve, left +¾", "Sleeve, right +½"]
}

test "a sleeve's mirror is dealt from the other sleeve's cloth, and a knee's seams go in turn" {
  tab = open_fresh()
  call(tab, ["ha r o 1/4", "left sleeve out 1/2"])
  expect rows(tab, 2)[1..] == ["Hindarm, left: let out ½"]
  press_each(tab, "==")
  expect rows(tab, 3) == [
    "Sleeve, right: let out ½ all round",
    "Hindarm, right: let out ¼",
    "Forearm, right: let out ¼",
  ]
  expect status(tab) == "No. 3 is already paired with no. 2." and tab.count(css(".short")) == 0
  call(tab, ["knees out 3/16"])
  expect rows(tab, 4)[1..] == [
    "Inside leg, both sides: let out ⅛ each",
    "Outside leg, both sides: let out ¹\u{2044}₁₆ each",
  ]
  expect girths(tab) == ["Knee, left +³\u{2044}₁₆", "Knee, right +³\u{2044}₁₆"]
}
