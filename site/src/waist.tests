// Which garment "waist" alone means, as the apprentice meets it on the page.
import random
import test_tabs { BrowserTab, css, open_tab }
import ./driving {
  call, call_by_keys, choose, entries, finish_fitting, girths, open_fresh, press_each, rows, status,
  turn_to,
}

with test_tabs

test "the waist is that of the plate that's showing, and its correction names the garment" {
  tab = open_fresh()
  call_by_keys(tab, "waist in 1")
  expect rows(tab, 1)
    == ["Coat waist: take in 1 all round", "Side seam, both sides: take in ½ each"]
  expect girths(tab) == ["Waist −1"]
  turn_to(tab, "Trousers")
  call_by_keys(tab, "take in the waist 1")
  expect rows(tab, 2)[1..] == ["Trouser back, both sides: take in ½ each"]
  expect tab.texts(css(".label-trouser_back .spare")) == ["1½", "1½"]
  turn_to(tab, "Coat")
  tab.press("/")
  expect tab.value("Alteration") == "trouser waist i 1"
  tab.press("escape")
  turn_to(tab, "Bench sheet")
  call_by_keys(tab, "waist in 1")
  expect tab.texts(css(".entry.unread q")) == ["waist in 1"]
  expect tab.has_text(css(".settling"), "Which waist?")
}

test "no other word of its line takes the waist to another garment" {
  tab = open_fresh()
  turn_to(tab, "Waistcoat")
  call_by_keys(
    tab,
    each("take in the waist 1", "the waist in 1", "waist in 1, tb o 1/4, chest o 1"),
  )
  expect rows(tab, 1)[0] == "Waistcoat waist: take in 1 all round"
}

test "a waist that was struck out comes back with its own garment" {
  tab = open_fresh()
  turn_to(tab, "Trousers")
  call(tab, ["waist in 1"])
  tab.press(each("|", "\\"))
  tab.reload()
  expect tab.texts(css(".entry del")) == ["waist in 1"] and tab.is_visible("Plate I. The Coat")
  tab.press("/")
  expect tab.value("Alteration") == "trouser waist i 1"
}

test "the plate doesn't turn to the trouser hem for the start of \"the\"" {
  tab = open_fresh()
  press_each(tab, each("the ", "take in the ", "ssoq, the "))
  expect tab.is_visible("Plate I. The Coat")
  press_each(tab, "th ")
  expect tab.is_visible("Plate III. The Trousers")
}

test "a remark that lands unread doesn't turn the page for the waist that follows" {
  tab = open_fresh()
  turn_to(tab, "Waistcoat")
  call_by_keys(tab, "the chest is tight")
  expect tab.texts(css(".entry.unread q")) == ["the chest is tight"]
  expect tab.is_visible("Plate II. The Waistcoat")
  call_by_keys(tab, "waist out 1/2")
  expect rows(tab, 2)[1..] == ["Waistcoat side, both sides: let out ¼ each"]
  expect tab.texts(css(".label-waistcoat_side .spare")) == ["⅜", "⅜"]
}

fn leaf(tab: BrowserTab) -> Text { tab.texts(css("[role=tab][aria-selected=true]")).join("") }

test "whatever a line or a correction begins like, if it lands unread the same leaf is showing" {
  set_time_limit(120s)
  tab = open_fresh()
  call(tab, ["wb o 1/8"])
  before = each("Coat", "Waistcoat", "Trousers", "Bench sheet")
  is_correction = each(false, true)
  for garment in Garment.all {
    code = garment.seams()[0].code
    for remark in ["{code}x", "{code}oe, hm"] {
      turn_to(tab, before)
      if is_correction { tab.press("/") }
      call(tab, [remark])
      expect tab.texts(css(".entry.selected q")) == [remark] and leaf(tab) == before
    }
  }
}

test "a correction that's broken off or too late leaves the plate that showed before it" {
  tab = open_fresh()
  call(tab, ["tb o 1/4"])
  turn_to(tab, "Waistcoat")
  press_each(tab, "/x")
  if each(false, true) {
    tab.click(css("#customers"))
    tab.click(css("[role=menuitemradio]"))
  } else {
    finish_fitting(open_tab("/"))
    tab.press("enter")
  }

  expect tab.count(css(".entry.unread")) == 1 and leaf(tab) == "Waistcoat"
}

test "an unread trouser waist is settled on the trousers, with the coat showing" {
  tab = open_fresh()
  for line in ["tb o 1/4", "take in the waist an inch", "ss o 1/4"] { call_by_keys(tab, line) }
  tab.reload()
  tab.press("!")
  expect tab.has_text(css(".settling p"), "Trouser waist, but by how much?")
  tab.press("/")
  for _ in "an inch".chars { tab.press("backspace") }
  tab.press("1")
  expect tab.texts(css(".preview b")) == ["Trouser waist: take in 1 all round"]
  tab.press("enter")
  expect rows(tab, 2)[1..] == ["Trouser back, both sides: take in ½ each"]
  expect tab.texts(css(".label-trouser_back .spare")) == ["1¼", "1¼"]
  expect girths(tab) == ["Waist −½"]
  turn_to(tab, "Coat")
  expect girths(tab) == ["Waist +½"]
}

// `named` is the garment that a line gives its waist, if it doesn't leave that to the page.
table Line   | typed: Str            | is_read: Bool | says_waist: Bool | named: Garment? {
  vague      | "waist in a bit"      | false         | true             | none
  also_vague | "waist out"           | false         | true             | none
  misspelled | "tkae in the waist 1" | false         | true             | none
  mumble     | "hm"                  | false         | false            | none
  settled    | "waist in 1"          | true          | true             | none
  by_code    | "ww in 1"             | true          | false            | :waistcoat
}

// One state of an entry, with the garment that its waist has.
data Said { line: Line, garment: Garment? }

fn Said.is_unread(self) -> Bool { not @line.is_read or @garment is none }

fn said(line: Line, garment: Garment?) -> Said {
  Said { line, garment: if line.says_waist { garment } else { line.named } }
}

fn expect_shown(tab: BrowserTab, now: Said, showing: Garment?) {
  if now.line.is_read and now.garment is some(garment) {
    expect rows(tab, 1)[0] == "{garment.waist().title}: take in 1 all round"
    return
  }

  expect tab.texts(css(".entry.unread q")) == [now.line.typed]
  if now.line is :vague | :also_vague {
    why = if (if now.garment is none { showing } else { now.garment }) is some(garment) {
      "{garment.waist().title}, but by how much?"
    } else {
      "Which waist?"
    }

    expect tab.has_text(css(".settling p"), why)
  }
}

test "through corrections, undos and reloads, an unread waist has the garment it was entered with" {
  set_time_limit(120s)
  var dice = random.new(each(1, 2, 3, 4))
  plates: List<Garment?> = [:coat, :waistcoat, :trousers, none]
  tab = open_fresh()
  turn_to(tab, "Trousers")
  call(tab, [Line.vague.typed])
  var history: List<Said> = [said(:vague, :trousers)]
  for _ in 0..16 {
    showing = plates[dice.below(plates.size)]
    title = showing?.label else "Shorthand"
    now = history[history.size - 1]
    match dice.below(6) {
      0 => tab.reload()
      1 | 2 if history.size > 1 => {
        tab.press("\\")
        _ = history.pop()
      }
      else => {
        line = Line.all[dice.below(Line.all.size)]
        kept = if now.is_unread() { now.garment } else { none }
        next = said(line, kept else showing)
        if line == now.line
            or (line.is_read and next.garment == now.garment and not now.is_unread()) {
          continue
        }

        tab.press("/")
        tab.type("Alteration", line.typed)
        turn_to(tab, title)
        tab.press("enter")
        history.push(next)
      }
    }

    turn_to(tab, title)
    expect_shown(tab, history[history.size - 1], showing)
  }
}

test "an unread waist keeps its garment wherever it stands in its line, and through a strike" {
  set_time_limit(120s)
  (before, line) = each(
    ("Trousers", "WAIST in an inch"),
    ("Trousers", "slack at the waist"),
    ("Trousers", "hm, waist in 1"),
    ("Coat", "tb o e, waist in a bit"),
    ("Coat", "tb o a bit, waist in 1"),
  )
  tab = open_fresh()
  turn_to(tab, before)
  call_by_keys(tab, line)
  turn_to(tab, "Waistcoat")
  press_each(tab, each("/", "|/"))
  call(tab, ["waist in 1"])
  expect rows(tab, 1)[0] == "Trouser waist: take in 1 all round"
}

test "a correction that's kept unread as an entry of its own has the same garment" {
  tab = open_fresh()
  turn_to(tab, "Trousers")
  call(tab, ["waist in"])
  turn_to(tab, "Coat")
  press_each(tab, "/ 1")
  tab.click(css(".settling button", showing: "Retype it"))
  tab.press("escape")
  expect tab.texts(css(".selected q")) == ["Unfinished correction to no. 1: waist in 1"]
  tab.press("/")
  call(tab, ["waist in 1"])
  expect rows(tab, 2)[0] == "Trouser waist: take in 1 all round"
}

test "an unread line that had no waist of its own leaves it to the plate that's showing" {
  tab = open_fresh()
  turn_to(tab, "Trousers")
  call(tab, [each("hm", "hm, the waistcoat", "hm, trouser waist in 1")])
  turn_to(tab, "Coat")
  tab.press("/")
  call(tab, ["waist in 1"])
  expect rows(tab, 1)[0] == "Coat waist: take in 1 all round"
}

test "an unread waist keeps its garment through a strike, a reopening and a reload" {
  tab = open_fresh()
  call(tab, ["tb o 1/4"])
  finish_fitting(tab)
  turn_to(tab, "Trousers")
  call_by_keys(tab, "waist in a bit")
  tab.press("|")
  tab.click("Reopen fitting 1")
  tab.reload()
  tab.press("\\")
  expect leaf(tab) == "Coat" and tab.has_text(css(".settling p"), "Trouser waist, but by how much?")
  tab.press("/")
  call(tab, ["waist in 1"])
  expect rows(tab, 2)[1..] == ["Trouser back, both sides: take in ½ each"]
  expect leaf(tab) == "Trousers" and girths(tab) == ["Waist −½"]
}

test "a waist that's half typed when another customer is chosen keeps its suit and its garment" {
  tab = open_tab("/")
  his_entries = entries(tab)
  choose(tab, "Dr. Okafor")
  turn_to(tab, "Trousers")
  press_each(tab, "waist in")
  choose(tab, "Mr. Ashworth")
  call_by_keys(tab, " 1")
  expect status(tab)
    == "No. 1 for Dr. Okafor. Trouser waist: take in 1 all round (½ trouser back, each side)."
  expect tab.texts(css("#customers")) == ["Mr. Ashworth"] and entries(tab) == his_entries
}

test "a slip that's deleted has still turned the plate, and so decides the waist" {
  tab = open_fresh()
  press_each(tab, "take in thw")
  tab.press("backspace")
  call_by_keys(tab, "e waist 1")
  expect rows(tab, 1)[0] == "Trouser waist: take in 1 all round"
}
