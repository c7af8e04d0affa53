import test_tabs { css, open_tab }
import ./driving { call, choose, entries, open_fresh, turn_to }

with test_tabs

test "naming a seam lights it up on its plate, and pointing at one starts the line" {
  tab = open_fresh()
  tab.type("Alteration", "wsr")
  expect tab.count(css(".named")) == 1
  expect tab.count(css(".half-right .seam-waistcoat_side .named")) == 1
  tab.click(css(".half-left .label-waistcoat_front .code"))
  expect tab.value("Alteration") == "wsr"
  tab.type("Alteration", "")
  tab.click(css(".half-left .label-waistcoat_front .code"))
  expect tab.value("Alteration") == "wf l "
}

test "a half-typed line comes back after a correction, whether that's finished or dropped" {
  tab = open_fresh()
  call(tab, ["ssloq"])
  tab.type("Alteration", "cb o")
  tab.click("Correct")
  tab.press(each("escape", "enter"))
  expect tab.value("Alteration") == "cb o" and entries(tab) == ["Side seam, left: let out ¼"]
}

test "a half-typed correction is kept, unread, when another customer is opened" {
  tab = open_tab("/")
  tab.press("/")
  tab.type("Alteration", "ss o 3/8")
  choose(tab, "Dr. Okafor")
  expect entries(tab) == []
  choose(tab, "Mr. Ashworth")
  expect entries(tab)[5..]
    == ["Side seam, both sides: let out ⅝ each", "Unfinished correction to no. 6: ss o 3/8"]
}

test "a reload asks first if there's a half-typed line, and not otherwise" {
  tab = open_fresh()
  call(tab, ["ssloq"])
  tab.reload()
  expect tab.browser_messages() == []
  tab.type("Alteration", "note pad the")
  tab.reload()
  expect tab.browser_messages() == ["Leave site?"]
}

test "whatever is clicked, half-typed words stay in the line, come back to it or are saved" {
  set_time_limit(120s)
  tab = open_tab("/")
  call(tab, ["hm"])
  if each(false, true) { tab.press("/") }
  words = "pad the chest"
  tab.paste("Alteration", words)
  match each(0..7) {
    0 => choose(tab, "Dr. Okafor")
    1 => tab.click(css(".settling button", showing: "Retype it"))
    2 => tab.click(css(".settling button", showing: "Keep it as a note"))
    3 => tab.click("Fitting 1")
    4 => turn_to(tab, "Bench sheet")
    5 => tab.click(css(".entry:nth-child(1) > button"))
    else => tab.click(css(".half-left .label-side_seam .code"))
  }

  if tab.value("Alteration").contains(words) { return }
  tab.press("escape")
  expect tab.value("Alteration") == words or tab.stored(:unsent, "book")?.contains(words) == true
}
