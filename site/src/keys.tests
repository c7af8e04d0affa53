import test_tabs { css, open_tab }
import ./driving {
  call, call_by_keys, enter_cut, entries, open_fresh, press_each, status, tab_to, turn_to,
}
import ./inches
import ./seams { Seam }

with test_tabs

test "mirroring makes an entry for the other side, and a second press makes no more" {
  tab = open_fresh()
  call(tab, ["ssloq"])
  press_each(tab, "==")
  expect entries(tab) == ["Side seam, left: let out ¼", "Side seam, right: let out ¼"]
  expect status(tab) == "No. 2 is already paired with no. 1." and tab.value("Alteration") == ""
}

test "a waist that's let out on one side and taken in on the other isn't mirrored" {
  tab = open_fresh()
  call(tab, ["ss l o 1/4, fs r i 1/8"])
  tab.press("=")
  expect entries(tab).size == 1 and tab.texts(css(".girths li"))[1] == "Waist +⅛"
}

test "an entry that's corrected to another seam can be mirrored again" {
  tab = open_fresh()
  call(tab, ["ssloq"])
  press_each(tab, "=/")
  call(tab, ["uaroq"])
  tab.press("=")
  expect entries(tab)[1..] == ["Underarm, right: let out ¼", "Underarm, left: let out ¼"]
}

test "an early entry is corrected and undone without touching those after it" {
  tab = open_fresh()
  call(tab, ["ssloq", "ssloe"])
  tab.press("up")
  tab.press("/")
  expect tab.value("Alteration") == "ss l o 1/4"
  call(tab, ["ss l o 1/2", "hm"])
  expect entries(tab) == ["Side seam, left: let out ½", "Side seam, left: let out ⅛", "hm"]
  tab.reload()
  tab.press("up")
  tab.press("up")
  tab.press("\\")
  expect entries(tab) == ["Side seam, left: let out ¼", "Side seam, left: let out ⅛", "hm"]
  press_each(tab, "\\\\")
  expect tab.texts(css(".entry del")) == ["ssloq"]
  expect status(tab) == "No. 1 has nothing left to undo."
  expect tab.texts(css(".callout .numeral")) == ["2"]
  expect tab.texts(css(".label-side_seam .spare")) == ["⅝", "¾"]
}

test "striking out can be undone, and a held key acts once" {
  tab = open_fresh()
  call(tab, ["ssloq"])
  tab.press("|")
  expect tab.count(css(".entry del")) == 1
  tab.key_down("\\")
  tab.key_repeat("\\")
  tab.key_up("\\")
  expect entries(tab) == ["Side seam, left: let out ¼"]
}

test "inside a line, the single keys are only characters" {
  tab = open_fresh()
  call(tab, ["ssloq"])
  call_by_keys(tab, "a=b/c\\|")
  expect entries(tab) == ["Side seam, left: let out ¼", "a=b/c\\|"]
}

test "typing reaches the line after a click elsewhere" {
  tab = open_fresh()
  press_each(tab, "ss")
  turn_to(tab, "Trousers")
  press_each(tab, " loq")
  expect tab.value("Alteration") == "ss loq" and tab.is_focused("Alteration")
}

test "the keys do no harm before anything is called" {
  tab = open_fresh()
  tab.press("up")
  press_each(tab, "=/\\|")
  expect status(tab) == "Nothing has been called yet." and entries(tab) == []
}

test "a key that has nothing to do says so, and changes nothing" {
  tab = open_fresh()
  call(tab, ["ss o 1/4"])
  stored = tab.stored(:unsent, "book")
  for (single, said) in [
    ("=", "No. 1 isn’t on one side, so there’s nothing to mirror."),
    (";", "No. 1 has nothing to settle."),
    ("[", "This is the first fitting."),
  ] {
    tab.press(single)
    expect status(tab) == said
  }

  expect entries(tab) == ["Side seam, both sides: let out ¼ each"]
  expect tab.stored(:unsent, "book") == stored
}

test "a half-typed line can be mended and entered after a click elsewhere" {
  tab = open_fresh()
  tab.type("Alteration", "ssloq½")
  if each(false, true) { tab.press("tab") }
  turn_to(tab, "Trousers")
  tab.press("backspace")
  turn_to(tab, "Trousers")
  tab.press("enter")
  expect entries(tab) == ["Side seam, left: let out ¼"] and tab.is_focused("Alteration")
}

test "a line that begins with a decimal point keeps it" {
  tab = open_fresh()
  call_by_keys(tab, ".5 off the cuff")
  expect entries(tab) == [".5 off the cuff"]
}

test "no single key is the start of a length or of a seam's name" {
  first = each(Key.all).keys
  if first.char_count() > 1 { return }
  for rest in ["", "5", "0625", "/4", "1/4", "e", "q", "½"] {
    expect inches.read(first + rest) is none
  }

  for seam in Seam.all {
    expect not seam.code.starts_with(first) and not seam.label.lower_ascii().starts_with(first)
  }
}

test "Enter on \"Leave it as it was\" leaves the entry as it was" {
  tab = open_fresh()
  call(tab, ["ssloq"])
  tab.press("/")
  tab.type("Alteration", "ssloh")
  tab_to(tab, "Leave it as it was")
  tab.press("enter")
  expect entries(tab) == ["Side seam, left: let out ¼"]
}

test "with a line begun, a button that's tabbed to and pressed does what a click does" {
  set_time_limit(120s)
  button = each("Correct", "Undo", "Previous fitting", "Help")
  (pressed, clicked) = (open_tab("/"), open_tab("/", browser: "another"))
  for tab in [pressed, clicked] { tab.type("Alteration", "cb") }
  clicked.click(button)
  tab_to(pressed, button)
  pressed.press(each("enter", "space"))
  expect pressed.texts(css(".room")) == clicked.texts(css(".room"))
  expect pressed.value("Alteration") == clicked.value("Alteration")
}

test "whichever control was used last, the single keys and the next line work as in the line" {
  set_time_limit(120s)
  tab = open_fresh()
  call(tab, ["ss l o 1"])
  used = each(".entry > button", ".callout .numeral", ".segmented button", "h1", "cut")
  if used == "cut" { enter_cut(tab, "Blades, both sides", "1") } else { tab.click(css(used)) }

  tab.press("right")
  call_by_keys(tab, ";hm")
  expect entries(tab) == ["Side seam, left: let out ⅝ Front seam, left: let out ⅜", "hm"]
}

test "the tabs keep the left and right arrows while they have the focus" {
  tab = open_tab("/")
  turn_to(tab, "Waistcoat")
  tab.press("right")
  expect tab.is_focused("Trousers")
  expect tab.texts(css(".chosen .parts")) == ["⅜ side seam + ¼ center back"]
}

test "undo works on a keyboard whose backslash is typed with Option" {
  tab = open_fresh()
  call(tab, ["ssloq"])
  tab.press("alt+\\")
  expect tab.texts(css(".entry del")) == ["ssloq"]
}

test "each single key goes by its character, whether or not that takes Option or AltGr" {
  set_time_limit(120s)
  held = each("alt", "ctrl+alt")
  (plain, other) = (open_tab("/"), open_tab("/", browser: "another"))
  for single in Key.all.filter(it => it.keys.char_count() == 1) {
    plain.press(single.keys)
    other.press("{held}+{single.keys}")
    expect other.texts(css(".room")) == plain.texts(css(".room"))
    for tab in [plain, other] { tab.press("escape") }
  }
}

test "after a click, a space still lets a line begin with a single key's character" {
  set_time_limit(120s)
  line = each(" = on the cuffs", " | is the chalk line", " / check the vent")
  tab = open_fresh()
  call(tab, ["ss l o 1/4"])
  tab.click(each(css(".entry > button"), "Trousers"))
  call_by_keys(tab, line)
  expect entries(tab) == ["Side seam, left: let out ¼", line.trim()]
  expect tab.texts(css(".entry.unread .balloon")) == ["2"]
}

test "wherever the last click was, any character after a space is only a part of the line" {
  set_time_limit(120s)
  (leaf, target) = each(
    ("Coat", "h1"),
    ("Coat", "#customers"),
    ("Coat", ".segmented button"),
    ("Coat", ".callout .numeral"),
    ("Coat", ".entry:nth-child(1) > button"),
    ("Waistcoat", "[role=tab][aria-selected=true]"),
    ("Bench sheet", ".step .where"),
    ("Spare cloth", "th:nth-child(1) button"),
    ("Spare cloth", "tr[aria-rowindex='2'] code"),
    ("Shorthand", ".girth-codes h3"),
  )
  tab = open_fresh()
  call(tab, ["ss l o 1"])
  turn_to(tab, leaf)
  stored = tab.stored(:unsent, "book")
  for single in Key.all.filter(it => it.keys.char_count() == 1) {
    tab.press("tab")
    tab.click(css(target))
    press_each(tab, " {single.keys}")
    expect tab.value("Alteration") == " {single.keys}" and tab.stored(:unsent, "book") == stored
    for _ in 0..2 { tab.press("backspace") }
  }
}

test "after a Tab, Space presses the button that has the focus, or else begins the line" {
  tab = open_fresh()
  call(tab, ["ssloq"])
  tab_to(tab, "Mirror")
  tab.press("space")
  expect entries(tab).size == 2 and tab.value("Alteration") == ""
  tab.press_in(css("[role=tab][aria-selected=true]"), "tab")
  expect tab.is_focused(css("[role=tabpanel]"))
  call_by_keys(tab, " |")
  expect entries(tab)[1..] == ["Side seam, right: let out ¼", "|"]
}
