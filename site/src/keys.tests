import test_tabs { css, open_tab }
import ./driving { call, call_by_keys, enter_cut, entries, open_fresh, press_each, tab_to, turn_to }

with test_tabs

test "inside a line, the single keys are only characters" {
  tab = open_fresh()
  call(tab, ["ssloq"])
  call_by_keys(tab, "a=b/c\\|")
  expect entries(tab) == ["Side seam, left: let out ¼", "a=b/c\\|"]
}

test "typing reaches the line after a click elsewhere" {
  tab = open_fresh()
  press_each(tab, "ss")
  turn_to(tab, "Trousers")
  press_each(tab, " loq")
  expect tab.value("Alteration") == "ss loq" and tab.is_focused("Alteration")
}

test "a half-typed line can be mended and entered after a click elsewhere" {
  tab = open_fresh()
  tab.type("Alteration", "ssloq½")
  if each(false, true) { tab.press("tab") }
  turn_to(tab, "Trousers")
  tab.press("backspace")
  turn_to(tab, "Trousers")
  tab.press("enter")
  expect entries(tab) == ["Side seam, left: let out ¼"] and tab.is_focused("Alteration")
}

test "a line that begins with a decimal point keeps it" {
  tab = open_fresh()
  call_by_keys(tab, ".5 off the cuff")
  expect entries(tab) == [".5 off the cuff"]
}

test "Enter on \"Leave it as it was\" leaves the entry as it was" {
  tab = open_fresh()
  call(tab, ["ssloq"])
  tab.press("/")
  tab.type("Alteration", "ssloh")
  tab_to(tab, "Leave it as it was")
  tab.press("enter")
  expect entries(tab) == ["Side seam, left: let out ¼"]
}

test "with a line begun, a button that's tabbed to and pressed does what a click does" {
  set_time_limit(120s)
  button = each("Correct", "Undo", "Previous fitting", "Help")
  (pressed, clicked) = (open_tab("/"), open_tab("/", browser: "another"))
  for tab in [pressed, clicked] { tab.type("Alteration", "cb") }
  clicked.click(button)
  tab_to(pressed, button)
  pressed.press(each("enter", "space"))
  expect pressed.texts(css(".room")) == clicked.texts(css(".room"))
  expect pressed.value("Alteration") == clicked.value("Alteration")
}

test "whichever control was used last, the single keys and the next line work as in the line" {
  set_time_limit(120s)
  tab = open_fresh()
  call(tab, ["ss l o 1"])
  used = each(".entry > button", ".callout .numeral", ".segmented button", "h1", "cut")
  if used == "cut" { enter_cut(tab, "Blades, both sides", "1") } else { tab.click(css(used)) }

  tab.press("right")
  call_by_keys(tab, ";hm")
  expect entries(tab) == ["Side seam, left: let out ⅝ Front seam, left: let out ⅜", "hm"]
}

test "the tabs keep the left and right arrows while they have the focus" {
  tab = open_tab("/")
  turn_to(tab, "Waistcoat")
  tab.press("right")
  expect tab.is_focused("Trousers")
  expect tab.texts(css(".chosen .parts")) == ["⅜ side seam + ¼ center back"]
}

test "undo works on a keyboard whose backslash is typed with Option" {
  tab = open_fresh()
  call(tab, ["ssloq"])
  tab.press("alt+\\")
  expect tab.texts(css(".entry del")) == ["ssloq"]
}

test "each single key goes by its character, whether or not that takes Option or AltGr" {
  set_time_limit(120s)
  held = each("alt", "ctrl+alt")
  (plain, other) = (open_tab("/"), open_tab("/", browser: "another"))
  for single in Key.all.filter(it => it.keys.char_count() == 1) {
    plain.press(single.keys)
    other.press("{held}+{single.keys}")
    expect other.texts(css(".room")) == plain.texts(css(".room"))
    for tab in [plain, other] { tab.press("escape") }
  }
}

test "after a click, a space still lets a line begin with a single key's character" {
  set_time_limit(120s)
  line = each(" = on the cuffs", " | is the chalk line", " / check the vent")
  tab = open_fresh()
  call(tab, ["ss l o 1/4"])
  tab.click(each(css(".entry > button"), "Trousers"))
  call_by_keys(tab, line)
  expect entries(tab) == ["Side seam, left: let out ¼", line.trim()]
  expect tab.texts(css(".entry.unread .balloon")) == ["2"]
}

test "wherever the last click was, any character after a space is only a part of the line" {
  set_time_limit(120s)
  (leaf, target) = each(
    ("Coat", "h1"),
    ("Coat", "#customers"),
    ("Coat", ".segmented button"),
    ("Coat", ".callout .numeral"),
    ("Coat", ".entry:nth-child(1) > button"),
    ("Waistcoat", "[role=tab][aria-selected=true]"),
    ("Bench sheet", ".step .where"),
    ("Spare cloth", "th:nth-child(1) button"),
    ("Spare cloth", "tr[aria-rowindex='2'] code"),
    ("Shorthand", ".girth-codes h3"),
  )
  tab = open_fresh()
  call(tab, ["ss l o 1"])
  turn_to(tab, leaf)
  stored = tab.stored(:unsent, "book")
  for single in Key.all.filter(it => it.keys.char_count() == 1) {
    tab.press("tab")
    tab.click(css(target))
    press_each(tab, " {single.keys}")
    expect tab.value("Alteration") == " {single.keys}" and tab.stored(:unsent, "book") == stored
    for _ in 0..2 { tab.press("backspace") }
  }
}

test "after a Tab, Space presses the button that has the focus, or else begins the line" {
  tab = open_fresh()
  call(tab, ["ssloq"])
  tab_to(tab, "Mirror")
  tab.press("space")
  expect entries(tab).size == 2 and tab.value("Alteration") == ""
  tab.press_in(css("[role=tab][aria-selected=true]"), "tab")
  expect tab.is_focused(css("[role=tabpanel]"))
  call_by_keys(tab, " |")
  expect entries(tab)[1..] == ["Side seam, right: let out ¼", "|"]
}
