import test_tabs { BrowserTab, css, open_tab }
import ./driving { call, choose, entries, open_fresh, turn_to }

with test_tabs

fn preview_of(tab: BrowserTab, typed: Str) -> Text {
  tab.type("Alteration", typed)
  tab.texts(css(".preview > *")).join(" | ")
}

test "the line is read back as it's typed" {
  tab = open_fresh()
  call(tab, ["ssloq"])
  expect preview_of(tab, "h") == "Which seam? | ha hindarm · hp hip"
  expect preview_of(tab, "ssl")
    == "Side seam, left | Has ½ spare · Next: o to let out, or i to take in"
  expect preview_of(tab, "ssoe")
    == "Side seam, both sides: let out ⅛ each | Leaves ⅜ spare on the left, ⅝ on the right · Waist +¼"
  expect preview_of(tab, "sslo5e") == "Side seam, left: let out ⅝ | ⅛ short · Waist +⅝"
  expect preview_of(tab, "zz") == "No seam could be made out. | Enter keeps it word for word."
}

test "a correction isn't counted on top of the entry that it replaces" {
  tab = open_fresh()
  call(tab, ["ssloh"])
  tab.press("/")
  expect preview_of(tab, "sslo5e") == "Side seam, left: let out ⅝ | Leaves ⅛ spare · Waist +⅝"
}

test "naming a seam lights it up on its plate, and pointing at one starts the line" {
  tab = open_fresh()
  tab.type("Alteration", "wsr")
  expect tab.count(css(".named")) == 1
  expect tab.count(css(".half-right .seam-waistcoat_side .named")) == 1
  tab.click(css(".half-left .label-waistcoat_front .code"))
  expect tab.value("Alteration") == "wsr"
  tab.type("Alteration", "")
  tab.click(css(".half-left .label-waistcoat_front .code"))
  expect tab.value("Alteration") == "wf l "
}

test "a half-typed correction is kept, unread, when another customer is opened" {
  tab = open_tab("/")
  tab.press("/")
  tab.type("Alteration", "ss o 3/8")
  choose(tab, "Dr. Okafor")
  expect entries(tab) == []
  choose(tab, "Mr. Ashworth")
  expect entries(tab)[5..]
    == ["Side seam, both sides: let out ⅝ each", "Unfinished correction to no. 6: ss o 3/8"]
}

test "a reload asks first if there's a half-typed line, and not otherwise" {
  tab = open_fresh()
  call(tab, ["ssloq"])
  tab.reload()
  expect tab.browser_messages() == []
  tab.type("Alteration", "note pad the")
  tab.reload()
  expect tab.browser_messages() == ["Leave site?"]
}

test "whatever is clicked, half-typed words stay in the line, come back to it or are saved" {
  set_time_limit(120s)
  tab = open_tab("/")
  call(tab, ["hm"])
  if each(false, true) { tab.press("/") }
  words = "pad the chest"
  tab.paste("Alteration", words)
  match each(0..7) {
    0 => choose(tab, "Dr. Okafor")
    1 => tab.click(css(".settling button", showing: "Retype it"))
    2 => tab.click(css(".settling button", showing: "Keep it as a note"))
    3 => tab.click("Fitting 1")
    4 => turn_to(tab, "Bench sheet")
    5 => tab.click(css(".entry:nth-child(1) > button"))
    else => tab.click(css(".half-left .label-side_seam .code"))
  }

  if tab.value("Alteration").contains(words) { return }
  tab.press("escape")
  expect tab.value("Alteration") == words or tab.stored(:unsent, "book")?.contains(words) == true
}

test "a girth is read back with the seams that it would take, which light up" {
  tab = open_fresh()
  expect preview_of(tab, "chest") == "Chest | All round · Next: o to let out, or i to take in"
  expect preview_of(tab, "seat s") == "Which seam? | st seat seam"
  expect preview_of(tab, "seat out 2 1/2")
    == "Seat: let out 2½ all round | ⅛ short · ¾ seat seam + ½ hip, each side · Seat +2½"
  expect preview_of(tab, "sl l o 5/8")
    == "Sleeve, left: let out ⅝ all round | ½ hindarm + ⅛ forearm · There’s cloth for it · Sleeve, left +⅝"
  expect tab.count(css(".half-left .seam-forearm .named")) > 0
  expect tab.count(css(".half-right .named")) == 0
}

test "a girth's correction is read back with the seams that Enter would leave it" {
  tab = open_fresh()
  call(tab, ["ua o 1/2", "chest o 1/2"])
  tab.press("up")
  tab.press("|")
  tab.press("down")
  tab.press("/")
  expect preview_of(tab, "chest o 1/2").contains("| ¼ blades, each side · Leaves ⅛ spare")
  expect preview_of(tab, "chest o 1 3/4").contains("| ½ underarm + ⅜ blades, each side ·")
}

test "a girth's seams aren't cut off in a narrow read-back" {
  set_time_limit(120s)
  tab = open_fresh()
  tab.resize(390, 800)
  tab.type("Alteration", "waistcoat waist out 2 1/2")
  expect tab.has_text(css(".preview span"), "¼ waistcoat front")
  expect not tab.overflows_horizontally(css(".preview span"))
}

test "a correction is read back with its mirror as Enter would leave it" {
  tab = open_fresh()
  call(tab, ["ss l o 1/2"])
  tab.press("=")
  tab.press("up")
  tab.press("/")
  expect preview_of(tab, "ss o 1/2").ends_with("| Leaves ¼ spare · Waist +1")
  expect preview_of(tab, "ss r o 1/2").ends_with("| Leaves ¼ spare · Waist +½")
  expect preview_of(tab, "coat waist o 1").contains("| ½ side seam, each side · Leaves ¼ spare")
  tab.press("escape")
  expect entries(tab) == ["Side seam, left: let out ½", "Side seam, right: let out ½"]
}
