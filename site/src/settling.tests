import test_tabs { css, open_tab }
import ./driving {
  call, enter_cut, entries, finish_fitting, girths, open_fresh, press_each, rows, status,
}

with test_tabs

test "a share keeps the entry's number and the girth, and undo takes all of it back" {
  tab = open_fresh()
  call(tab, ["ss o 1"])
  expect tab.texts(css(".too-little")) == ["Too little cloth for no. 1"]
  expect tab.is_visible("Side seam has only ¾ to give. Share it:")
  expect tab.texts(css(".offer .parts"))[..2]
    == ["¾ side seam + ¼ center back", "¾ side seam + ¼ front seam"]
  tab.press("right")
  press_each(tab, ";;")
  expect tab.texts(css(".words > span"))
    == ["Side seam, both sides: let out ¾ each", "Front seam, both sides: let out ¼ each"]
  expect tab.texts(css(".girths .out")) == ["Waist +2"] and tab.count(css(".too-little")) == 0
  tab.press("\\")
  expect entries(tab) == ["Side seam, both sides: let out 1 each"]
  expect tab.texts(css(".label-front_seam .spare")) == ["⅜", "⅜"]
}

test "a click takes the share that was clicked" {
  tab = open_fresh()
  call(tab, ["ss l o 1"])
  tab.click(css(".parts", text: "⅝ side seam + ⅜ front seam"))
  expect tab.texts(css(".label-front_seam .spare")) == ["0", "⅜"]
}

test "the left arrow goes round to the last share, which is the even one" {
  tab = open_fresh()
  call(tab, ["ss o 1"])
  tab.press("left")
  expect tab.count(css(".offer")) == 3
  expect tab.texts(css(".chosen .parts")) == tab.texts(css(".offer .parts"))[2..]
  tab.press(";")
  expect rows(tab, 1) == [
    "Side seam, both sides: let out ⅜ each",
    "Center back, both sides: let out ⁵\u{2044}₁₆ each",
    "Front seam, both sides: let out ⁵\u{2044}₁₆ each",
  ]
  expect tab.texts(css(".label-side_seam .spare")) == ["⅜", "⅜"]
  expect tab.texts(css(".label-center_back .spare")) == ["³\u{2044}₁₆", "³\u{2044}₁₆"]
  expect tab.texts(css(".label-front_seam .spare")) == ["¹\u{2044}₁₆", "¹\u{2044}₁₆"]
  expect girths(tab) == ["Waist +2"]
}

test "when the neighbors can't make it up, the page says how much there is" {
  tab = open_fresh()
  call(tab, ["ss o 2"])
  expect tab.has_text(css(".settling"), "Even with its neighbors there’s only 1⅝,")
  tab.press(";")
  expect status(tab) == "No. 1 can’t be shared."
}

test "a seam with no neighbors has no share, and is settled by a correction" {
  tab = open_fresh()
  call(tab, ["sh l o 5/8"])
  expect tab.texts(css(".entry .flag")) == ["⅛ short"]
  expect tab.texts(css(".settling p"))
    == ["Shoulder has only ½ to give. No other seam can help, so tell the cutter now."]
  tab.press("/")
  call(tab, ["sh l o 1/2"])
  expect tab.count(css(".short")) == 0 and tab.texts(css(".label-shoulder .spare")) == ["0", "½"]
}

test "an unread line says what it lacks" {
  tab = open_fresh()
  for (line, why) in [
    ("cb l o 1/4", "Center back is on the center, so it has no left or right."),
    ("ss l 1/4", "Side seam, but out or in?"),
  ] {
    call(tab, [line])
    expect tab.texts(css(".selected.unread q")) == [line] and tab.texts(css(".settling p")) == [why]
  }
}

test "what's left to settle can be visited in turn, once the calling is over" {
  tab = open_fresh()
  call(tab, ["ease the collar", "fa o 1/2", "ssloq"])
  expect tab.is_visible("2 to settle") and tab.is_visible("Too little cloth for no. 2")
  press_each(tab, "!;!;!")
  expect entries(tab)[0] == "Note: ease the collar"
  expect status(tab) == "There’s nothing to settle."
}

test "if only one side is short, the warning names it" {
  tab = open_fresh()
  call(tab, ["ssroh", "ssoh"])
  expect tab.is_visible("Side seam has only ¼ to give on the right. Share it:")
}

test "each short move of an entry is shared in turn, starting from its first offer" {
  tab = open_fresh()
  call(tab, ["shlie, ss l o 1, ua l o 5/8"])
  tab.press("right")
  press_each(tab, ";;")
  expect tab.texts(css(".words > span")) == [
    "Shoulder, left: take in ⅛",
    "Side seam, left: let out ⅝",
    "Front seam, left: let out ⅜",
    "Underarm, left: let out ½",
    "Front edge, left: let out ⅛",
  ]
}

test "when each sleeve has its cloth in a different seam, the share names the sides" {
  tab = open_fresh()
  call(tab, ["fa l o q", "ha r o q", "ha o h"])
  expect tab.texts(css(".offer .parts")) == ["½ left hindarm + ¼ right hindarm + ¼ right forearm"]
  tab.press(";")
  expect tab.texts(css(".girths .out")) == ["Sleeve, left +¾", "Sleeve, right +¾"]
  expect tab.texts(css(".label-forearm .spare")) == ["0", "0"]
    and tab.count(css(".too-little")) == 0
}

test "an entry that's short in two seams says what each of them lacks" {
  tab = open_fresh()
  call(tab, ["ss o 7/8, sh o 2"])
  expect tab.texts(css(".entry .flag")) == ["Side seam ⅛ short", "Shoulder 1½ short"]
}

test "the arrows choose a share after a click on the short entry" {
  tab = open_fresh()
  call(tab, ["ss o 1", "hm"])
  tab.click(css(".entry.short > button"))
  tab.press("right")
  expect tab.texts(css(".chosen .parts")) == ["¾ side seam + ¼ front seam"]
}

test "from a recalled fitting, the next entry to settle is today's" {
  tab = open_tab("/")
  press_each(tab, "[!")
  expect tab.texts(css(".entry.selected .words")) == ["shade off the left lapel"]
}

test "whichever fitting is shown, there's nothing to settle just when today's is in order" {
  tab = open_fresh()
  call(tab, ["cboe"])
  finish_fitting(tab)
  (line, is_in_order) = each(("ssloq", true), ("note hm", true), ("ss o 1", false), ("hm", false))
  call(tab, [line])
  press_each(tab, each("!", "[!"))
  expect (status(tab) == "There’s nothing to settle.") == is_in_order
}

test "a girth's share is offered once after its cut is lowered" {
  tab = open_fresh()
  call(tab, ["trouser waist out 1/2"])
  enter_cut(tab, "Trouser back, both sides", "1/8")
  expect tab.texts(css(".entry.short .balloon")) == ["1"]
  expect tab.texts(css(".offer .parts")) == ["⅛ trouser back + ⅛ trouser side"]
}

test "a share that's clicked during a correction is taken back by entering the old words" {
  tab = open_fresh()
  call(tab, ["ss o 1"])
  tab.press("/")
  tab.click(css(".offer.chosen"))
  expect rows(tab, 1).size == 2 and tab.is_visible("Correcting 1")
  expect tab.value("Alteration") == "ss o 1"
  tab.press("enter")
  expect entries(tab) == ["Side seam, both sides: let out 1 each"]
}
