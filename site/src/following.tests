// A mirror that follows its entry's correction, as the apprentice meets it on the page.
import random
import test_tabs { BrowserTab, css }
import ./driving {
  call, entries, finish_fitting, girths, open_fresh, press_each, rows, status, turn_to,
}

with test_tabs

// The last of the lines is mirrored.
fn open_mirrored(lines: [Str]) -> BrowserTab {
  tab = open_fresh()
  call(tab, lines)
  tab.press("=")
  tab
}

fn press_on(tab: BrowserTab, number: Int, keys: Str) {
  tab.click(css(".entry:nth-child({number}) > button"))
  press_each(tab, keys)
}

fn correct(tab: BrowserTab, number: Int, line: Str) {
  press_on(tab, number, "/")
  call(tab, [line])
  expect tab.texts(css(".entry.selected .balloon")) == ["{number}"]
}

test "one correction does both side seams, and the bench gets them as one step" {
  tab = open_mirrored(["ss l o 1/4"])
  correct(tab, 1, "ss l o 1/2")
  expect entries(tab) == ["Side seam, left: let out ½", "Side seam, right: let out ½"]
  expect status(tab) == "No. 1. Side seam, left: let out ½. Its mirror, no. 2, was corrected too."
  expect girths(tab) == ["Waist +1"]
  tab.reload()
  turn_to(tab, "Bench sheet")
  expect tab.texts(css(".step .where")) == ["Side seam, both sides"]
  expect tab.texts(css(".step .what")) == ["let out ½ each"]
  expect tab.texts(css(".step .leaves")) == ["leaves ¼ spare"]
}

test "correcting the mirror makes the sides differ, and they stay so" {
  tab = open_mirrored(["sh l i 1/4"])
  correct(tab, 2, "sh r i 1/8")
  expect entries(tab) == ["Shoulder, left: take in ¼", "Shoulder, right: take in ⅛"]
  expect status(tab) == "No. 2. Shoulder, right: take in ⅛."
  correct(tab, 1, "sh l i 3/8")
  expect entries(tab) == ["Shoulder, left: take in ⅜", "Shoulder, right: take in ⅛"]
  expect status(tab) == "No. 1. Shoulder, left: take in ⅜. Its mirror, no. 2, was left as it was."
  expect tab.texts(css(".label-shoulder .spare")) == ["⅞", "⅝"]
}

test "a mirror that's now short is warned of at once, and has its shares" {
  tab = open_mirrored(["ss r o 1/4", "ss l o 1/4"])
  correct(tab, 2, "ss l o 5/8")
  expect entries(tab)
    == ["Side seam, right: let out ¼", "Side seam, left: let out ⅝", "Side seam, right: let out ⅝"]
  expect status(tab)
    == "No. 2. Side seam, left: let out ⅝. Its mirror, no. 3, was corrected too, and needs settling: ⅛ short."
  expect tab.texts(css(".too-little")) == ["Too little cloth for no. 3"]
  expect tab.texts(css(".entry.short :is(.balloon, .flag)")) == ["3", "⅛ short"]
  tab.press("!")
  expect tab.texts(css(".offer .parts"))[0] == "½ side seam + ⅛ front seam"
  tab.press(";")
  expect rows(tab, 2) == ["Side seam, left: let out ⅝"] and tab.count(css(".short")) == 0
}

test "a sleeve's mirror is dealt afresh from its own side's cloth" {
  tab = open_mirrored(["ha r o 1/4", "left sleeve out 1/4"])
  correct(tab, 2, "left sleeve out 1/2")
  expect rows(tab, 2) == ["Sleeve, left: let out ½ all round", "Hindarm, left: let out ½"]
  expect rows(tab, 3) == [
    "Sleeve, right: let out ½ all round",
    "Hindarm, right: let out ¼",
    "Forearm, right: let out ¼",
  ]
  expect tab.count(css(".short")) == 0 and girths(tab) == ["Sleeve, left +½", "Sleeve, right +¾"]
}

test "a mirror takes only what can be mirrored, and is struck out once there's nothing" {
  tab = open_mirrored(["ua l o 1/4"])
  correct(tab, 1, "fe l o 1/8, cb i 1/8")
  expect rows(tab, 2) == ["Front edge, right: let out ⅛"]
  expect girths(tab) == ["Chest +¼", "Waist −¼"]
  correct(tab, 1, "fe o 1/8")
  expect tab.count(css(".entry:nth-child(2) del")) == 1 and girths(tab) == ["Chest +¼"]
  expect status(tab)
    == "No. 1. Front edge, both sides: let out ⅛ each. Its mirror, no. 2, was struck out."
}

test "a correction that's unread leaves the mirror as it was" {
  tab = open_mirrored(["cu l u 1/2"])
  line = each("cu l u a shade", "cu l u an inch")
  correct(tab, 1, line)
  expect tab.texts(css(".entry.unread q")) == [line] and rows(tab, 2) == ["Cuff, right: take up ½"]
  expect status(tab)
    == "No. 1. Kept word for word, to settle afterward. Its mirror, no. 2, was left as it was."
}

test "a mirror that was struck out stays so, and isn't named" {
  tab = open_mirrored(["th l u 1"])
  tab.press("|")
  correct(tab, 1, "th l u 1 1/2")
  expect tab.count(css(".entry:nth-child(2) del")) == 1
  expect status(tab) == "No. 1. Trouser hem, left: take up 1½."
  expect tab.texts(css(".label-trouser_hem .spare")) == ["3½", "2"]
}

test "each of an entry's mirrors is named for what became of it" {
  tab = open_mirrored(["ss l o 1/4"])
  correct(tab, 2, "ua r o 1/4")
  tab.press("up")
  tab.press("=")
  correct(tab, 1, "ss l o 1/2")
  expect status(tab)
    .ends_with("½. Its mirror, no. 2, was left as it was. Its mirror, no. 3, was corrected too.")
}

test "the same calls change nothing, and a strike or a share isn't carried over" {
  tab = open_mirrored(["ss l o 1"])
  stored = tab.stored(:unsent, "book")
  correct(tab, 1, "left side seam out 1")
  expect tab.stored(:unsent, "book") == stored
  expect status(tab) == "No. 1. Side seam, left: let out 1. Its mirror, no. 2, was left as it was."
  tab.press(each("|", ";", "\\"))
  expect rows(tab, 1) != ["Side seam, left: let out 1"]
  expect rows(tab, 2) == ["Side seam, right: let out 1"]
}

test "an undo that leaves the sides different says so, and the fitting can still be finished" {
  tab = open_mirrored(["ss l o 1/4"])
  correct(tab, 1, "ss l o 1/2")
  tab.press("\\")
  expect entries(tab) == ["Side seam, left: let out ¼", "Side seam, right: let out ½"]
  expect status(tab)
    == "No. 1. Side seam, left: let out ¼. It doesn’t match no. 2, so the sides differ."
  finish_fitting(tab)
  tab.click("Reopen fitting 1")
  press_on(tab, 2, "\\")
  expect entries(tab) == ["Side seam, left: let out ¼", "Side seam, right: let out ¼"]
  expect status(tab) == "No. 2. Side seam, right: let out ¼."
}

test "a mirror that's brought back beside another says so, and the fitting can still be finished" {
  tab = open_mirrored(["ss l o 1/4"])
  tab.press("|")
  press_on(tab, 1, "=")
  if each(true, false) { press_on(tab, 2, "\\") } else { correct(tab, 2, "ss r o 1/4") }
  expect girths(tab) == ["Waist +¾"]
  expect status(tab)
    == "No. 2. Side seam, right: let out ¼. With no. 3, the right side is altered twice."
  finish_fitting(tab)
  expect tab.is_visible("Reopen fitting 1")
}

// An entry's line in a plain model, where none is a strike, a note or an unread line.
data Slip { seam: Text, is_left: Bool, eighths: Int }

fn Slip.typed(self) -> Text { "{@seam} {if @is_left { "l" } else { "r" }} i {@eighths}/8" }

fn Slip.flipped(self) -> Slip { Slip { ..self, is_left: not @is_left } }

// What the page has to say once the entry `at` has been changed from `was`. The first of `slips` is
// the one that the others were mirrored from.
fn words_due(slips: [Slip?], at: Int, was: Slip?, is_undo: Bool) -> List<Text> {
  now = slips[at] else return []
  var due = List<Text>()
  for other, slip in slips {
    beside = slip else continue
    if is_undo and (at == 0) != (other == 0) and beside != now.flipped() {
      due.push("It doesn’t match no. {other + 1}, so the sides differ.")
    }

    if at == 0 or other != 3 - at or beside.is_left != now.is_left { continue }
    was_there = was?.seam == beside.seam and was?.is_left == beside.is_left
    if was is none or (now.seam == beside.seam and not was_there) {
      side = if now.is_left { "left" } else { "right" }
      due.push("With no. {other + 1}, the {side} side is altered twice.")
    }
  }

  due
}

// Reads an entry back from the list, such as "Shoulder, left: take in ⅛".
fn slip_shown(listed: Str) -> Slip? {
  if not listed.contains("take in") { return none }
  Slip {
    seam: if listed.starts_with("Shoulder") { "sh" } else { "ss" },
    is_left: listed.contains("left"),
    eighths: if listed.ends_with("⅛") { 1 } else { 2 },
  }
}

test "whatever is done to an entry and its two mirrors, the page tells just when they're lopsided" {
  set_time_limit(120s)
  var dice = random.new(each(1, 2, 3, 4))
  tab = open_mirrored(["ss l i 1/8"])
  tab.press("|")
  press_on(tab, 1, "=")
  for _ in 0..30 {
    (at, deed) = (dice.below(3), dice.below(7))
    (was, stored) = (slip_shown(entries(tab)[at]), tab.stored(:unsent, "book"))
    slip = Slip {
      seam: if dice.below(4) == 0 { "sh" } else { "ss" },
      is_left: (at == 0) != (dice.below(6) == 0),
      eighths: 1 + dice.below(2),
    }

    match deed {
      0..=2 => press_on(tab, at + 1, "\\")
      3 => press_on(tab, at + 1, "|")
      4 => correct(tab, at + 1, if slip.eighths == 1 { "hm" } else { "note hm" })
      else => correct(tab, at + 1, slip.typed())
    }

    is_undo = deed <= 2 and tab.stored(:unsent, "book") != stored
    due = words_due(entries(tab).map(listed => slip_shown(listed)), at, was, is_undo)
    said = status(tab)
    expect due.all(words => said.contains(words))
    expect said.split(' ').list().count(word => word is "differ." | "twice.") == due.size
  }
}

test "a side is also altered twice by an entry and its mirror's mirror" {
  tab = open_mirrored(["ss l o 1/4, sh r i 1/8"])
  press_on(tab, 1, "|")
  press_on(tab, 2, "=")
  press_on(tab, 1, "\\")
  expect status(tab).ends_with("take in ⅛. With no. 3, each side is altered twice.")
}

test "a pair matches by its calls, in any order and whichever seams they were dealt" {
  tab = open_mirrored(["ha r o 1/2", "sleeve l o 1/4, cb i 1/8, sh l i 1/8"])
  correct(tab, 3, "sh r i 1/8, sleeve r o 1/4")
  press_on(tab, each(2, 3), "|\\")
  expect status(tab).contains("Sleeve, ") and not status(tab).contains("no. ")
}
