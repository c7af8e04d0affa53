import test_tabs { css }
import ./driving { call, entries, open_fresh, press_each, status }
import ./inches
import ./seams { Seam }

with test_tabs

test "mirroring makes an entry for the other side, and a second press makes no more" {
  tab = open_fresh()
  call(tab, ["ssloq"])
  press_each(tab, "==")
  expect entries(tab) == ["Side seam, left: let out ¼", "Side seam, right: let out ¼"]
  expect status(tab) == "No. 2 is already paired with no. 1." and tab.value("Alteration") == ""
}

test "a waist that's let out on one side and taken in on the other isn't mirrored" {
  tab = open_fresh()
  call(tab, ["ss l o 1/4, fs r i 1/8"])
  tab.press("=")
  expect entries(tab).size == 1 and tab.texts(css(".girths li"))[1] == "Waist +⅛"
}

test "an entry that's corrected to another seam can be mirrored again" {
  tab = open_fresh()
  call(tab, ["ssloq"])
  press_each(tab, "=/")
  call(tab, ["uaroq"])
  tab.press("=")
  expect entries(tab)[1..] == ["Underarm, right: let out ¼", "Underarm, left: let out ¼"]
}

test "an early entry is corrected and undone without touching those after it" {
  tab = open_fresh()
  call(tab, ["ssloq", "ssloe"])
  tab.press("up")
  tab.press("/")
  expect tab.value("Alteration") == "ss l o 1/4"
  call(tab, ["ss l o 1/2", "hm"])
  expect entries(tab) == ["Side seam, left: let out ½", "Side seam, left: let out ⅛", "hm"]
  tab.reload()
  tab.press("up")
  tab.press("up")
  tab.press("\\")
  expect entries(tab) == ["Side seam, left: let out ¼", "Side seam, left: let out ⅛", "hm"]
  press_each(tab, "\\\\")
  expect tab.texts(css(".entry del")) == ["ssloq"]
  expect status(tab) == "No. 1 has nothing left to undo."
  expect tab.texts(css(".callout .numeral")) == ["2"]
  expect tab.texts(css(".label-side_seam .spare")) == ["⅝", "¾"]
}

test "striking out can be undone, and a held key acts once" {
  tab = open_fresh()
  call(tab, ["ssloq"])
  tab.press("|")
  expect tab.count(css(".entry del")) == 1
  tab.key_down("\\")
  tab.key_repeat("\\")
  tab.key_up("\\")
  expect entries(tab) == ["Side seam, left: let out ¼"]
}

test "the keys do no harm before anything is called" {
  tab = open_fresh()
  tab.press("up")
  press_each(tab, "=/\\|")
  expect status(tab) == "Nothing has been called yet." and entries(tab) == []
}

test "a key that has nothing to do says so, and changes nothing" {
  tab = open_fresh()
  call(tab, ["ss o 1/4"])
  stored = tab.stored(:unsent, "book")
  for (single, said) in [
    ("=", "No. 1 isn’t on one side, so there’s nothing to mirror."),
    (";", "No. 1 has nothing to settle."),
    ("[", "This is the first fitting."),
  ] {
    tab.press(single)
    expect status(tab) == said
  }

  expect entries(tab) == ["Side seam, both sides: let out ¼ each"]
  expect tab.stored(:unsent, "book") == stored
}

test "no single key is the start of a length or of a seam's name" {
  first = each(Key.all).keys
  if first.char_count() > 1 { return }
  for rest in ["", "5", "0625", "/4", "1/4", "e", "q", "½"] {
    expect inches.read(first + rest) is none
  }

  for seam in Seam.all {
    expect not seam.code.starts_with(first) and not seam.label.lower_ascii().starts_with(first)
  }
}
