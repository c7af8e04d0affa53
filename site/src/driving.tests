// Steps that the page tests share.
import test_tabs { BrowserTab, css, open_tab }
import ./book { Job }
import ./ledger { Ledger }

// Opens the page on a customer for whom nothing has been called.
pub fn open_fresh() -> BrowserTab {
  job = Job { id: 1, customer: "Ms. Vane", cloth: "Tweed", ledger: Ledger() }
  tab = open_tab("/")
  tab.store(:unsent, "book", book.saved_with(job))
  tab
}

// Opens the samples on Dr. Okafor, who has no entries, isn't first in the menu and can be removed.
pub fn open_second_customer(browser: Str = "tab") -> BrowserTab {
  tab = open_tab("/", browser: browser)
  choose(tab, "Dr. Okafor")
  tab
}

// The last of the lines is mirrored.
pub fn open_mirrored(lines: [Str]) -> BrowserTab {
  tab = open_fresh()
  call(tab, lines)
  tab.press("=")
  tab
}

pub fn call(tab: BrowserTab, lines: [Str]) {
  for line in lines {
    tab.type("Alteration", line)
    tab.press("enter")
  }
}

pub fn entries(tab: BrowserTab) -> List<Text> { tab.texts(css(".entry .words")) }

// The rows of one entry in the list.
pub fn rows(tab: BrowserTab, number: Int) -> List<Text> {
  tab.texts(css(".entry:nth-child({number}) .words > span"))
}

pub fn girths(tab: BrowserTab) -> List<Text> { tab.texts(css(".girths :is(.in, .out)")) }

// Presses a key for each character, wherever the focus is.
pub fn press_each(tab: BrowserTab, text: Str) {
  for char in text.chars {
    tab.press(if char == ' ' { "space" } else { "{char}" })
  }
}

// Types a line wherever the focus is, a key at a time, so that the plates have the chance to turn.
pub fn call_by_keys(tab: BrowserTab, line: Str) {
  press_each(tab, line)
  tab.press("enter")
}

pub fn press_on(tab: BrowserTab, number: Int, keys: Str) {
  tab.click(css(".entry:nth-child({number}) > button"))
  press_each(tab, keys)
}

pub fn correct(tab: BrowserTab, number: Int, line: Str) {
  press_on(tab, number, "/")
  call(tab, [line])
  expect tab.texts(css(".entry.selected .balloon")) == ["{number}"]
}

pub fn turn_to(tab: BrowserTab, leaf: Str) { tab.click(css("[role=tab]", text: leaf)) }

pub fn status(tab: BrowserTab) -> Text { tab.texts(css(".line-bar [role=status]")).join("") }

pub fn finish_fitting(tab: BrowserTab) {
  tab.click("Finish fitting")
  tab.click("Finish")
}

// `row` is a seam and its side, such as "Side seam, left". This leaves Spare cloth showing.
pub fn enter_cut(tab: BrowserTab, row: Str, length: Str) {
  turn_to(tab, "Spare cloth")
  tab.type("{row}, as cut", length)
  tab.press("enter")
}

pub fn choose(tab: BrowserTab, item: Str) {
  tab.click(css("#customers"))
  tab.click(item)
}

pub fn tab_to(tab: BrowserTab, target: Str) {
  for _ in 0..30 {
    if tab.is_focused(target) { return }
    tab.press("tab")
  }

  panic("Tab doesn't reach it")
}
