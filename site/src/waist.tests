// Which garment "waist" alone goes to, when lines are left unread.
import test_tabs { BrowserTab, css, open_tab }
import ./driving {
  call, call_by_keys, finish_fitting, girths, open_fresh, press_each, rows, turn_to,
}
import ./seams { Garment }

with test_tabs

test "a remark that lands unread doesn't turn the page for the waist that follows" {
  tab = open_fresh()
  turn_to(tab, "Waistcoat")
  call_by_keys(tab, "the chest is tight")
  expect tab.texts(css(".entry.unread q")) == ["the chest is tight"]
  expect tab.is_visible("Plate II. The Waistcoat")
  call_by_keys(tab, "waist out 1/2")
  expect rows(tab, 2)[1..] == ["Waistcoat side, both sides: let out ¼ each"]
  expect tab.texts(css(".label-waistcoat_side .spare")) == ["⅜", "⅜"]
}

fn leaf(tab: BrowserTab) -> Text { tab.texts(css("[role=tab][aria-selected=true]")).join("") }

test "whatever a line or a correction begins like, if it lands unread the same leaf is showing" {
  set_time_limit(120s)
  tab = open_fresh()
  call(tab, ["wb o 1/8"])
  before = each("Coat", "Waistcoat", "Trousers", "Bench sheet")
  is_correction = each(false, true)
  for garment in Garment.all {
    code = garment.seams()[0].code
    for remark in ["{code}x", "{code}oe, hm"] {
      turn_to(tab, before)
      if is_correction { tab.press("/") }
      call(tab, [remark])
      expect tab.texts(css(".entry.selected q")) == [remark] and leaf(tab) == before
    }
  }
}

test "a correction that's broken off or too late leaves the plate that showed before it" {
  tab = open_fresh()
  call(tab, ["tb o 1/4"])
  turn_to(tab, "Waistcoat")
  press_each(tab, "/x")
  if each(false, true) {
    tab.click(css("#customers"))
    tab.click(css("[role=menuitemradio]"))
  } else {
    finish_fitting(open_tab("/"))
    tab.press("enter")
  }

  expect tab.count(css(".entry.unread")) == 1 and leaf(tab) == "Waistcoat"
}

test "an unread trouser waist is settled on the trousers, with the coat showing" {
  tab = open_fresh()
  for line in ["tb o 1/4", "take in the waist an inch", "ss o 1/4"] { call_by_keys(tab, line) }
  tab.reload()
  tab.press("!")
  expect tab.has_text(css(".settling p"), "Trouser waist, but by how much?")
  tab.press("/")
  for _ in "an inch".chars { tab.press("backspace") }
  tab.press("1")
  expect tab.texts(css(".preview b")) == ["Trouser waist: take in 1 all round"]
  tab.press("enter")
  expect rows(tab, 2)[1..] == ["Trouser back, both sides: take in ½ each"]
  expect tab.texts(css(".label-trouser_back .spare")) == ["1¼", "1¼"]
  expect girths(tab) == ["Waist −½"]
  turn_to(tab, "Coat")
  expect girths(tab) == ["Waist +½"]
}
