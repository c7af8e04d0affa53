import test_tabs { BrowserTab, css }
import ./driving {
  call, call_by_keys, choose, entries, open_fresh, open_second_customer, press_each, tab_to,
}

with test_tabs

test "a call typed over the question about finishing lands whole, in the same fitting" {
  tab = open_fresh()
  call(tab, ["cb i 1/8"])
  tab.click("Finish fitting")
  call_by_keys(tab, each("left side seam out 1/4", "ssloq"))
  expect entries(tab) == ["Center back, both sides: take in ⅛ each", "Side seam, left: let out ¼"]
  expect tab.texts(css(".segmented button")) == ["Fitting 1"]
  expect tab.texts(css(".girths li"))[1] == "Waist as it is"
}

test "a call typed over the question about removing lands whole, and the customer stays" {
  tab = open_second_customer()
  choose(tab, "Remove this customer…")
  call_by_keys(tab, "ease the scye")
  expect tab.texts(css(".entry.unread .words")) == ["ease the scye"] and entries(tab).size == 1
  expect tab.texts(css("#customers")) == ["Dr. Okafor"]
}

// Puts a question up, and returns the label of its yes.
fn ask_either(tab: BrowserTab, is_about_finishing: Bool) -> Text {
  if is_about_finishing {
    tab.click("Finish fitting")
  } else {
    choose(tab, "Remove this customer…")
  }

  if is_about_finishing { "Finish" } else { "Remove" }
}

test "whatever is typed over a question is saved just as if nothing had been asked" {
  set_time_limit(120s)
  (is_about_finishing, focused) = (each(true, false), each("Cancel", "yes", "words"))
  (used, plain) = (open_second_customer(), open_second_customer(browser: "another"))
  for tab in [used, plain] { call(tab, ["ssloq"]) }
  for line in ["r ss o 1/4", "X", ".5 off", "½ more?", "y = n"] {
    yes = ask_either(used, is_about_finishing)
    if focused == "yes" { tab_to(used, yes) }
    if focused == "words" { used.click(css("dialog p")) }
    for tab in [used, plain] {
      press_each(tab, line)
      expect tab.value("Alteration") == line
      tab.press("enter")
      tab.press("|")
    }

    expect used.stored(:unsent, "book") == plain.stored(:unsent, "book")
    expect used.texts(css(".room")) == plain.texts(css(".room"))
  }
}

test "a character withdraws a question and begins the line, unless it's a single key" {
  set_time_limit(120s)
  (is_about_finishing, held) = each((true, ""), (false, ""), (true, "alt+"), (true, "ctrl+alt+"))
  tab = open_second_customer()
  call(tab, ["ssloq"])
  stored = tab.stored(:unsent, "book")
  _ = ask_either(tab, is_about_finishing)
  for char in `=/\|[];!,<?`.chars { tab.press("{held}{char}") }
  for name in ["up", "left", "backspace", "shift", "ctrl+c", "meta+c"] { tab.press(name) }
  for char in `sl7.-'(é½`.chars {
    expect tab.count(css("dialog")) == 1 and tab.value("Alteration") == ""
    tab.press("{held}{char}")
    expect tab.count(css("dialog")) == 0 and tab.is_focused("Alteration")
    expect tab.value("Alteration") == "{char}"
    tab.press("backspace")
    _ = ask_either(tab, is_about_finishing)
  }

  expect tab.stored(:unsent, "book") == stored and tab.is_visible("Plate I. The Coat")
}

test "a half-typed line goes on over a question, even with a single key's character" {
  tab = open_second_customer()
  call(tab, ["ssloq"])
  press_each(tab, "ss r o 1")
  choose(tab, "Remove this customer…")
  call_by_keys(tab, "/8")
  expect entries(tab) == ["Side seam, left: let out ¼", "Side seam, right: let out ⅛"]
}

test "a question still hears a call after a Tab past either end, or a click beside it" {
  set_time_limit(120s)
  tab = open_second_customer()
  call(tab, ["ssloq"])
  tab.click("Finish fitting")
  match each("forward", "back", "beside") {
    "forward" => for _ in 0..2 { tab.press("tab") }
    "back" => tab.press("shift+tab")
    else => {
      tab.point_at(css("dialog"), -100.0, -100.0)
      tab.pointer_down()
      tab.pointer_up()
    }
  }

  expect tab.is_visible("Finish this fitting?")
  call_by_keys(tab, "a hair more")
  expect entries(tab) == ["Side seam, left: let out ¼", "a hair more"]
}

test "until a call is begun, Tab, Space, Enter and Escape work a question's buttons" {
  set_time_limit(120s)
  tab = open_second_customer()
  call(tab, ["ssloq"])
  stored = tab.stored(:unsent, "book")
  yes = ask_either(tab, each(true, false))
  (is_on_yes, pressed) = (each(false, true), each("space", "enter", "escape"))
  if is_on_yes { tab.press("tab") }
  expect tab.is_focused(if is_on_yes { yes } else { "Cancel" })
  tab.press(pressed)
  expect tab.count(css("dialog")) == 0 and tab.value("Alteration") == ""
  expect (tab.stored(:unsent, "book") != stored) == (is_on_yes and pressed != "escape")
}
