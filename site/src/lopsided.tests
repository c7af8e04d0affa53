import random
import test_tabs
import ./driving { correct, entries, finish_fitting, girths, open_mirrored, press_on, status }

with test_tabs

test "an undo that leaves the sides different says so, and the fitting can still be finished" {
  tab = open_mirrored(["ss l o 1/4"])
  correct(tab, 1, "ss l o 1/2")
  tab.press("\\")
  expect entries(tab) == ["Side seam, left: let out ¼", "Side seam, right: let out ½"]
  expect status(tab)
    == "No. 1. Side seam, left: let out ¼. It doesn’t match no. 2, so the sides differ."
  finish_fitting(tab)
  tab.click("Reopen fitting 1")
  press_on(tab, 2, "\\")
  expect entries(tab) == ["Side seam, left: let out ¼", "Side seam, right: let out ¼"]
  expect status(tab) == "No. 2. Side seam, right: let out ¼."
}

test "a mirror that's brought back beside another says so, and the fitting can still be finished" {
  tab = open_mirrored(["ss l o 1/4"])
  tab.press("|")
  press_on(tab, 1, "=")
  if each(true, false) { press_on(tab, 2, "\\") } else { correct(tab, 2, "ss r o 1/4") }
  expect girths(tab) == ["Waist +¾"]
  expect status(tab)
    == "No. 2. Side seam, right: let out ¼. With no. 3, the right side is altered twice."
  finish_fitting(tab)
  expect tab.is_visible("Reopen fitting 1")
}

// An entry's line in a plain model, where none is a strike, a note or an unread line.
data Slip { seam: Text, is_left: Bool, eighths: Int }

fn Slip.typed(self) -> Text { "{@seam} {if @is_left { "l" } else { "r" }} i {@eighths}/8" }

fn Slip.flipped(self) -> Slip { Slip { ..self, is_left: not @is_left } }

// What the page has to say once the entry `at` has been changed from `was`. The first of `slips` is
// the one that the others were mirrored from.
fn words_due(slips: [Slip?], at: Int, was: Slip?, is_undo: Bool) -> List<Text> {
  now = slips[at] else return []
  var due = List<Text>()
  for other, slip in slips {
    beside = slip else continue
    if is_undo and (at == 0) != (other == 0) and beside != now.flipped() {
      due.push("It doesn’t match no. {other + 1}, so the sides differ.")
    }

    if at == 0 or other != 3 - at or beside.is_left != now.is_left { continue }
    was_there = was?.seam == beside.seam and was?.is_left == beside.is_left
    if was is none or (now.seam == beside.seam and not was_there) {
      side = if now.is_left { "left" } else { "right" }
      due.push("With no. {other + 1}, the {side} side is altered twice.")
    }
  }

  due
}

// Reads an entry back from the list, such as "Shoulder, left: take in ⅛".
fn slip_shown(listed: Str) -> Slip? {
  if not listed.contains("take in") { return none }
  Slip {
    seam: if listed.starts_with("Shoulder") { "sh" } else { "ss" },
    is_left: listed.contains("left"),
    eighths: if listed.ends_with("⅛") { 1 } else { 2 },
  }
}

test "whatever is done to an entry and its two mirrors, the page tells just when they're lopsided" {
  set_time_limit(120s)
  var dice = random.new(each(1, 2, 3, 4))
  tab = open_mirrored(["ss l i 1/8"])
  tab.press("|")
  press_on(tab, 1, "=")
  for _ in 0..30 {
    (at, deed) = (dice.below(3), dice.below(7))
    (was, stored) = (slip_shown(entries(tab)[at]), tab.stored(:unsent, "book"))
    slip = Slip {
      seam: if dice.below(4) == 0 { "sh" } else { "ss" },
      is_left: (at == 0) != (dice.below(6) == 0),
      eighths: 1 + dice.below(2),
    }

    match deed {
      0..=2 => press_on(tab, at + 1, "\\")
      3 => press_on(tab, at + 1, "|")
      4 => correct(tab, at + 1, if slip.eighths == 1 { "hm" } else { "note hm" })
      else => correct(tab, at + 1, slip.typed())
    }

    is_undo = deed <= 2 and tab.stored(:unsent, "book") != stored
    due = words_due(entries(tab).map(listed => slip_shown(listed)), at, was, is_undo)
    said = status(tab)
    expect due.all(words => said.contains(words))
    expect said.split(' ').list().count(word => word is "differ." | "twice.") == due.size
  }
}

test "a side is also altered twice by an entry and its mirror's mirror" {
  tab = open_mirrored(["ss l o 1/4, sh r i 1/8"])
  press_on(tab, 1, "|")
  press_on(tab, 2, "=")
  press_on(tab, 1, "\\")
  expect status(tab).ends_with("take in ⅛. With no. 3, each side is altered twice.")
}

test "a pair matches by its calls, in any order and whichever seams they were dealt" {
  tab = open_mirrored(["ha r o 1/2", "sleeve l o 1/4, cb i 1/8, sh l i 1/8"])
  correct(tab, 3, "sh r i 1/8, sleeve r o 1/4")
  press_on(tab, each(2, 3), "|\\")
  expect status(tab).contains("Sleeve, ") and not status(tab).contains("no. ")
}
