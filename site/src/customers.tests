import json
import random
import test_tabs { BrowserTab, css, open_tab }
import ./book { Book }
import ./driving {
  call, call_by_keys, choose, entries, girths, open_fresh, open_second_customer, press_each, status,
}

with test_tabs

fn add_customer(tab: BrowserTab, name: Str) {
  choose(tab, "New customer…")
  tab.type("Name", name)
  tab.press("enter")
}

test "each customer has their own cloth, and the page reopens on the last one" {
  tab = open_fresh()
  call(tab, ["ssloh"])
  add_customer(tab, "Mr. Quill")
  expect entries(tab) == [] and tab.is_focused("Alteration")
  call(tab, ["ssroq"])
  tab.reload()
  expect tab.texts(css(".label-side_seam .spare")) == ["¾", "½"]
  choose(tab, "Ms. Vane")
  expect tab.texts(css(".label-side_seam .spare")) == ["¼", "¾"]
}

test "a customer can be renamed and removed" {
  tab = open_tab("/")
  choose(tab, "Change name or cloth…")
  tab.type("Name", "Lord Ashworth")
  tab.click("Save")
  expect tab.texts(css("#customers")) == ["Lord Ashworth"] and entries(tab).size == 6
  choose(tab, "Remove this customer…")
  tab.click("Remove")
  expect tab.texts(css("#customers")) == ["Dr. Okafor"] and entries(tab) == []
}

test "opening a customer in one tab doesn't move another" {
  (tab, other) = (open_fresh(), open_tab("/"))
  add_customer(other, "Mr. Quill")
  call(tab, ["ssloq"])
  expect tab.texts(css("#customers")) == ["Ms. Vane"] and entries(other) == []
}

test "a reload doesn't move a tab to the customer that another has opened" {
  (tab, other) = (open_tab("/"), open_tab("/"))
  choose(other, "Dr. Okafor")
  tab.reload()
  expect tab.texts(css("#customers")) == ["Mr. Ashworth"]
}

test "a tab starts on the customer last chosen anywhere, and then only its own menu moves it" {
  var dice = random.new(each(1, 2, 3))
  var last_chosen: Text = "Mr. Ashworth"
  var tabs: List<(BrowserTab, Text)> = [(open_tab("/"), last_chosen), (open_tab("/"), last_chosen)]
  for _ in 0..12 {
    at = dice.below(tabs.size)
    match dice.below(5) {
      0 => tabs.push((open_tab("/"), last_chosen))
      1 | 2 => tabs[at].0.reload()
      else => {
        last_chosen = if tabs[at].1 == "Dr. Okafor" { "Mr. Ashworth" } else { "Dr. Okafor" }
        choose(tabs[at].0, last_chosen)
        tabs[at].1 = last_chosen
      }
    }

    for (tab, name) in tabs { expect tab.texts(css("#customers")) == [name] }
  }
}

test "a line for a customer that another tab has removed is kept, but alters nobody else's suit" {
  (tab, other) = (open_tab("/"), open_tab("/"))
  notice = "The customer that was open has been removed. Choose one to go on."
  tab.type("Alteration", "ssloq")
  choose(other, "Remove this customer…")
  other.click("Remove")
  tab.press("enter")
  expect entries(tab) == ["For a removed customer: ssloq"]
  expect tab.texts(css(".label-side_seam .spare")) == ["¾", "¾"]
  expect tab.is_visible(notice) and not other.is_visible(notice)
  tab.click(css("#customers"))
  tab.click(css("[role=menuitemradio]"))
  call(tab, ["ssloq"])
  expect entries(tab)[1] == "Side seam, left: let out ¼" and not tab.is_visible(notice)
}

test "until a call is begun, the menu keeps its arrows and Enter, and a single key does nothing" {
  tab = open_tab("/")
  tab.click(css("#customers"))
  tab.press("down")
  press_each(tab, `=/\|[];!,<?`)
  expect tab.stored(:unsent, "book") is none and tab.is_visible("Plate I. The Coat")
  tab.press("down")
  tab.press("enter")
  expect tab.texts(css("#customers")) == ["Dr. Okafor"] and tab.value("Alteration") == ""
}

test "a correction doesn't follow the apprentice to another customer" {
  tab = open_tab("/")
  tab.press("/")
  choose(tab, "Dr. Okafor")
  expect tab.value("Alteration") == "" and tab.is_visible("No. 1")
}

test "a half-typed correction goes with its customer, once that's been agreed" {
  tab = open_tab("/")
  press_each(tab, "/, cboe")
  choose(tab, "Remove this customer…")
  tab.click("Remove")
  expect entries(tab) == [] and tab.value("Alteration") == ""
}

test "once the menu, its form or its question has closed, the arrows choose an entry" {
  set_time_limit(120s)
  tab = open_second_customer()
  call(tab, ["ss l o 1/4", "cb i 1/8"])
  tab.click(css("#customers"))
  match each("form", "question", "menu") {
    "form" => for label in ["Change name or cloth…", "Save"] { tab.click(label) }
    "question" => for label in ["Remove this customer…", "Cancel"] { tab.click(label) }
    else => tab.press("escape")
  }

  tab.press("up")
  expect tab.count(css("[role=menu]")) == 0
  call_by_keys(tab, "=sh l i 1/4")
  expect tab.texts(css("#customers")) == ["Dr. Okafor"]
  expect entries(tab)[2..] == ["Side seam, right: let out ¼", "Shoulder, left: take in ¼"]
}

test "a call typed over the menu closes it, and lands whole" {
  tab = open_second_customer()
  tab.click(css("#customers"))
  expect tab.count(css("[role=menu]")) == 1
  call_by_keys(tab, "cb o 1/4")
  expect tab.count(css("[role=menu], dialog")) == 0
  expect tab.texts(css("#customers")) == ["Dr. Okafor"]
  expect entries(tab) == ["Center back, both sides: let out ¼ each"] and girths(tab) == ["Waist +½"]
}

// Each of these is a key, or else something to click.
fn take_steps(tab: BrowserTab, steps: [Str]) {
  for step in steps {
    if step is "up" | "down" | "enter" | "escape" | "tab" | "shift+tab" {
      tab.press(step)
    } else {
      tab.click(step)
    }
  }
}

test "however the menu is left, the next keys do just what they'd have done without it" {
  set_time_limit(120s)
  steps: List<Text> = each(
    ["escape"],
    ["down", "tab"],
    ["shift+tab"],
    [css(".floating-backdrop")],
    ["down", "down", "enter"],
    ["New customer…", "escape"],
    ["New customer…", "Cancel"],
    ["Change name or cloth…", "enter"],
    ["Remove this customer…", "escape"],
    ["up", "enter", "enter"],
  )
  (used, plain) = (open_second_customer(), open_second_customer(browser: "another"))
  for tab in [used, plain] { call(tab, ["hm", "ssloq"]) }
  for first in ["up", "down", "enter", "space"] {
    used.click(css("#customers"))
    take_steps(used, steps)
    for tab in [used, plain] {
      tab.press(first)
      call_by_keys(tab, "|r")
    }

    expect used.stored(:unsent, "book") == plain.stored(:unsent, "book")
    expect used.texts(css(".room")) == plain.texts(css(".room"))
  }
}

test "whatever is typed over the menu is saved just as if it hadn't been opened" {
  set_time_limit(120s)
  steps: List<Text> = each([], ["down"], ["up"])
  (used, plain) = (open_second_customer(), open_second_customer(browser: "another"))
  for (begun, rest) in [("", "new"), ("", "M"), ("", "½?"), ("", " | x"), ("ssro1", "/8")] {
    for tab in [used, plain] { press_each(tab, begun) }
    used.click(css("#customers"))
    take_steps(used, steps)
    for tab in [used, plain] { call_by_keys(tab, rest) }
    expect used.stored(:unsent, "book") == plain.stored(:unsent, "book")
    expect used.texts(css(".room")) == plain.texts(css(".room"))
  }
}

test "a line that's half typed when another customer is chosen lands in its own suit" {
  tab = open_second_customer()
  press_each(tab, "ss l o")
  choose(tab, "Mr. Ashworth")
  press_each(tab, " 1")
  expect tab.is_visible("No. 1 for Dr. Okafor") and tab.has_text(css(".preview"), "¼ short")
  tab.press("enter")
  expect status(tab)
    == "No. 1 for Dr. Okafor. Side seam, left: let out 1. It needs settling: ¼ short."
  expect tab.texts(css("#customers")) == ["Mr. Ashworth"] and entries(tab).size == 6
  choose(tab, "Dr. Okafor")
  expect entries(tab) == ["Side seam, left: let out 1"]
}

test "whatever is opened before Enter, each line lands in the suit where it was begun" {
  set_time_limit(120s)
  var dice = random.new(each(1, 2, 3))
  tab = open_second_customer()
  add_customer(tab, "Mr. Quill")
  names: List<Text> = ["Dr. Okafor", "Mr. Quill"]
  var entered: List<List<Text>> = [[], []], line = "", opened = 1, begun_in = 1
  for _ in 0..40 {
    match dice.below(7) {
      0 | 1 => {
        opened = 1 - opened
        choose(tab, names[opened])
      }
      2 if not line.is_blank() => {
        tab.press("enter")
        entered[begun_in].push(replace(edit line, ""))
      }
      3 if not entered[opened].is_empty() => {
        tab.click("Correct")
        tab.press("escape")
      }
      4 => {
        // This types over all that's there, which begins the line again.
        (line, begun_in) = ("xy", opened)
        tab.type("Alteration", line)
      }
      else => {
        if line.is_blank() { begun_in = opened }
        typed = if dice.below(3) == 0 { " " } else { "x" }
        line.add(typed)
        press_each(tab, typed)
      }
    }

    stored = json.decode<Book>(tab.stored(:unsent, "book") else panic("the book is stored"))
    expect stored.jobs[1..].map(job => job.ledger.current.entries.map(it => it.first_words))
      == entered
  }
}

test "a line whose customer is removed before Enter alters nobody else's suit" {
  (tab, other) = (open_second_customer(), open_tab("/"))
  press_each(tab, "ssloq")
  remover = each(tab, other)
  choose(remover, "Remove this customer…")
  remover.click("Remove")
  tab.click(css("#customers"))
  tab.click(css("[role=menuitemradio]"))
  tab.press("enter")
  expect entries(tab)[6..] == ["For a removed customer: ssloq"]
}
