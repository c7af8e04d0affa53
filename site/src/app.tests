import random
import test_tabs { css, open_tab }
import ./driving { call, entries, open_fresh, turn_to }

with test_tabs

test "each line lands as an entry, readable or not, and the line is ready for the next" {
  tab = open_fresh()
  call(tab, ["ssloq", "Ease the <b>Blade</b>?", "  ", "cu i 1/2"])
  expect entries(tab)
    == ["Side seam, left: let out ¼", "Ease the <b>Blade</b>?", "Cuff, both sides: take up ½ each"]
  expect tab.texts(css(".entry .balloon")) == ["1", "2", "3"]
  expect tab.value("Alteration") == "" and tab.is_focused("Alteration")
}

test "an entry with too little cloth lands too, and says how much it lacks" {
  tab = open_fresh()
  call(tab, ["ss l o 1/2", "ss l o 5/8"])
  expect tab.texts(css(".entry .flag")) == ["⅜ short"]
  expect tab.texts(css(".entry.short .balloon")) == ["2"]
}

test "every leaf fits a phone, and a printed bench sheet has none of the controls" {
  tab = open_tab("/")
  tab.resize(390, 800)
  for _ in 0..6 {
    tab.press(",")
    expect not tab.overflows_horizontally(css("html"))
  }

  turn_to(tab, "Bench sheet")
  expect tab.is_visible("Print") and tab.is_visible("Mirror")
  tab.set_printing(true)
  expect tab.is_visible("Bench sheet for Mr. Ashworth")
  expect not tab.is_visible("Print") and not tab.is_visible("Mirror")
}

test "a jumble of keys and lines doesn't break the page" {
  set_time_limit(120s)
  tab = open_tab("/")
  presses = ["=", "/", "\\", "|", ";", "!", "[", "]", "up", "down", "right", "escape", "enter"]
  lines = ["ssloh", "cb o 1", "fs r i q", "hm", "ss o 1, tb o 2"]
  var dice = random.new(each(1, 2, 3))
  for _ in 0..60 {
    choice = dice.below(presses.size + lines.size)
    if choice < lines.size {
      call(tab, [lines[choice]])
    } else {
      tab.press(presses[choice - lines.size])
    }
  }

  tab.press("escape")
  call(tab, ["the last word"])
  expect entries(tab).last() == "the last word"
}
