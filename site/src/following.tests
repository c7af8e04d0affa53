import random
import test_tabs { css }
import ./driving { correct, entries, girths, open_mirrored, rows, status, turn_to }
import ./helpers { ledger_of, mirrored, press_mirror }
import ./ledger { Ledger }
import ./moves
import ./seams
import ./sharing
import ./shortage

fn lines_in(suit: Ledger) -> List<Text> {
  suit.current.entries.map(entry => shorthand.spell(entry.now))
}

fn seams_in(suit: Ledger) -> List<Text> {
  suit.current.entries.map(entry => moves.parts_text(entry.now.moves(), :both))
}

test "a matching mirror takes what the new line has to mirror, or is struck out" {
  (line, followed) = each(
    ("ss l o 1/2", "ss r o 1/2"),
    ("ss r o 1/4", "ss l o 1/4"),
    ("cb i 1/8, knee l o 1/4, sh r i 1/8", "knee r o 1/4, sh l i 1/8"),
    ("ss o 1/4", ""),
    ("ss l o 1/4, fs r i 1/8", ""),
  )
  var suit = mirrored(["ss l o 1/4"])
  expect suit.correct(0, line) == [1] and lines_in(suit) == [line, followed]
  expect (suit.current.entries[1].now is :struck) == followed.is_empty()
}

test "a mirror stays on its seams unless the new line gives it other calls" {
  var suit = mirrored(["ha r o 1/2", "sleeve l o 1/4"])
  suit.undo(0)
  before = suit.current.entries[2]
  line = each("sl l o q", "sleeve l o 1/4, cb i 1/8", "note sleeve l o 1/2", "sleeve l o a bit")
  expect suit.correct(1, line) == [] and suit.current.entries[2] == before
}

test "a mirror doesn't follow past a correction that was unread" {
  var suit = mirrored(["ss l o 1/4"])
  for line in ["ss l o 1/3", "ss l o 1/2"] { expect suit.correct(0, line) == [] }
  expect lines_in(suit) == ["ss l o 1/2", "ss r o 1/4"]
}

test "a mirror matches in any order, but not with a call more or less" {
  (retyped, is_match) = each(
    ("sh l i e, ss r o q", true),
    ("ss r o q", false),
    ("ss r o q, sh l i e, cb i e", false),
    ("ss r o q, sh l i e, ss r o q", false),
    ("note ss r o q, sh l i e", false),
  )
  var suit = mirrored(["ss l o q, sh r i e"])
  expect suit.correct(1, retyped) == []
  before = suit
  expect suit.correct(0, "ssloq, shrie") == [] and suit == before
  expect (suit.correct(0, "ss l o h") == [1]) == is_match
}

test "nothing matches an entry that had nothing to mirror, not even a mirror with no calls" {
  var suit = mirrored(["ss l o q"])
  _ = suit.correct(1, each("hm", "note hm", "ss r o q"))
  suit.revise(0, each(:struck, :unread("hm"), suit.reading_of("cb i e")))
  expect suit.correct(0, each("ss l o q", "ss l o h")) == []
}

test "a shared girth call still matches, but a shared seam doesn't" {
  var seam = mirrored(["ss r o 1/4", "ss l o 5/8"])
  expect sharing.take_offer(edit seam, 2, 0) and seam.correct(1, "ss l o 1/2") == []
  var girth = mirrored(["sleeve l o 1/2"])
  girth.set_cut(seams.Place { seam: :hindarm, side: :right }, 4)
  expect sharing.take_offer(edit girth, 1, 0) and girth.correct(0, "sleeve l o 1/4") == [1]
}

test "a girth isn't kept from the cloth that its own mirror gives up" {
  (first, line, dealt) = each(
    ("fa l o 1/4", "sleeves o 3/4", "½ hindarm + ¼ forearm | "),
    ("ss l o 3/4", "coat waist o 1", "½ side seam | "),
    ("sleeve l o 1/2", "sleeve r o 1/2", "½ right hindarm | ½ left hindarm"),
    ("ha l o 1/4", "sl l o 1/4, ha o 1/2", "¼ left forearm + ½ hindarm | ¼ right forearm"),
  )
  var suit = mirrored([first])
  _ = suit.correct(0, line)
  expect seams_in(suit).join(" | ") == dealt and shortage.short_entries(suit) == []
}

test "each mirror that matches follows, and a look-alike or a mirror's own mirror doesn't" {
  var suit = mirrored(["ss r i 1/8", "ss l i 1/8"])
  suit.undo(2)
  press_mirror(edit suit, 1)
  suit.revise(1, :struck)
  press_mirror(edit suit, 3)
  suit.undo(1)
  expect suit.correct(1, "ss l i 1/4") == [3]
  _ = suit.correct(2, "ss r i 1/4")
  expect suit.correct(1, "ss l i 1/2") == [2, 3]
  expect lines_in(suit) == ["ss r i 1/8", "ss l i 1/2", "ss r i 1/2", "ss r i 1/2", "ss l i 1/8"]
}

test "an entry and the mirror that followed it are each undone alone, after a reopening too" {
  var suit = ledger_of(["cb i 1/8"])
  expect suit.close_fitting()
  press_mirror(edit suit, suit.take_down("ss l o 1/4", none))
  for at in 0..2 { suit.revise(at, :struck) }
  suit.reopen_fitting()
  for at in 1..3 { suit.undo(at) }
  expect suit.correct(1, "ss l o 1/2") == [2]
  suit.undo(1)
  expect lines_in(suit)[1..] == ["ss l o 1/4", "ss r o 1/2"]
  suit.undo(2)
  expect lines_in(suit)[1..] == ["ss l o 1/4", "ss r o 1/4"]
}

// The calls are all on the sleeves or the waist, so that an entry and its mirror vie for cloth.
fn drawn_line(edit dice: random.Rng) -> Text {
  names: List<Text> = ["ha l", "ha r", "ha", "fa l", "sl l", "sl r", "sl", "ss l", "fs r", "cw"]
  var phrases = List<Text>()
  for _ in 0..=dice.below(3) {
    way = if dice.below(4) == 0 { "i" } else { "o" }
    phrases.push("{names[dice.below(names.size)]} {way} {1 + dice.below(5)}/8")
  }

  phrases.join(", ")
}

test "a pair is corrected to what entering the new line and mirroring it would give" (seed: u64) {
  var dice = random.new(seed)
  for _ in 0..10 {
    (earlier, first, line) = (drawn_line(edit dice), drawn_line(edit dice), drawn_line(edit dice))
    var suit = ledger_of([earlier, first]), fresh = ledger_of([earlier, line])
    old_mirror = mirror.of(suit.current, 1)
    new_mirror = mirror.of(fresh.current, 1)

    // A mirror that's given no other calls stays on its seams, which has a test of its own.
    if old_mirror is not :line(_) or old_mirror == new_mirror { continue }
    press_mirror(edit suit, 1)
    if new_mirror is :line(_) { press_mirror(edit fresh, 1) }
    expect suit.correct(1, line) == [2]
    expect suit.current.entries.map(entry => entry.now).filter(now => now is not :struck)
      == fresh.current.entries.map(entry => entry.now)
  }
}

test "one correction does both side seams, and the bench gets them as one step" with test_tabs {
  tab = open_mirrored(["ss l o 1/4"])
  correct(tab, 1, "ss l o 1/2")
  expect entries(tab) == ["Side seam, left: let out ½", "Side seam, right: let out ½"]
  expect status(tab) == "No. 1. Side seam, left: let out ½. Its mirror, no. 2, was corrected too."
  expect girths(tab) == ["Waist +1"]
  tab.reload()
  turn_to(tab, "Bench sheet")
  expect tab.texts(css(".step .where")) == ["Side seam, both sides"]
  expect tab.texts(css(".step .what")) == ["let out ½ each"]
  expect tab.texts(css(".step .leaves")) == ["leaves ¼ spare"]
}

test "correcting the mirror makes the sides differ, and they stay so" with test_tabs {
  tab = open_mirrored(["sh l i 1/4"])
  correct(tab, 2, "sh r i 1/8")
  expect entries(tab) == ["Shoulder, left: take in ¼", "Shoulder, right: take in ⅛"]
  expect status(tab) == "No. 2. Shoulder, right: take in ⅛."
  correct(tab, 1, "sh l i 3/8")
  expect entries(tab) == ["Shoulder, left: take in ⅜", "Shoulder, right: take in ⅛"]
  expect status(tab) == "No. 1. Shoulder, left: take in ⅜. Its mirror, no. 2, was left as it was."
  expect tab.texts(css(".label-shoulder .spare")) == ["⅞", "⅝"]
}

test "a mirror that's now short is warned of at once, and has its shares" with test_tabs {
  tab = open_mirrored(["ss r o 1/4", "ss l o 1/4"])
  correct(tab, 2, "ss l o 5/8")
  expect entries(tab)
    == ["Side seam, right: let out ¼", "Side seam, left: let out ⅝", "Side seam, right: let out ⅝"]
  expect status(tab)
    == "No. 2. Side seam, left: let out ⅝. Its mirror, no. 3, was corrected too, and needs settling: ⅛ short."
  expect tab.texts(css(".too-little")) == ["Too little cloth for no. 3"]
  expect tab.texts(css(".entry.short :is(.balloon, .flag)")) == ["3", "⅛ short"]
  tab.press("!")
  expect tab.texts(css(".offer .parts"))[0] == "½ side seam + ⅛ front seam"
  tab.press(";")
  expect rows(tab, 2) == ["Side seam, left: let out ⅝"] and tab.count(css(".short")) == 0
}

test "a sleeve's mirror is dealt afresh from its own side's cloth" with test_tabs {
  tab = open_mirrored(["ha r o 1/4", "left sleeve out 1/4"])
  correct(tab, 2, "left sleeve out 1/2")
  expect rows(tab, 2) == ["Sleeve, left: let out ½ all round", "Hindarm, left: let out ½"]
  expect rows(tab, 3) == [
    "Sleeve, right: let out ½ all round",
    "Hindarm, right: let out ¼",
    "Forearm, right: let out ¼",
  ]
  expect tab.count(css(".short")) == 0 and girths(tab) == ["Sleeve, left +½", "Sleeve, right +¾"]
}

test "a mirror takes only what can be mirrored, and is struck out once there's nothing"
    with test_tabs {
  tab = open_mirrored(["ua l o 1/4"])
  correct(tab, 1, "fe l o 1/8, cb i 1/8")
  expect rows(tab, 2) == ["Front edge, right: let out ⅛"]
  expect girths(tab) == ["Chest +¼", "Waist −¼"]
  correct(tab, 1, "fe o 1/8")
  expect tab.count(css(".entry:nth-child(2) del")) == 1 and girths(tab) == ["Chest +¼"]
  expect status(tab)
    == "No. 1. Front edge, both sides: let out ⅛ each. Its mirror, no. 2, was struck out."
}

test "a correction that's unread leaves the mirror as it was" with test_tabs {
  tab = open_mirrored(["cu l u 1/2"])
  line = each("cu l u a shade", "cu l u an inch")
  correct(tab, 1, line)
  expect tab.texts(css(".entry.unread q")) == [line] and rows(tab, 2) == ["Cuff, right: take up ½"]
  expect status(tab)
    == "No. 1. Kept word for word, to settle afterward. Its mirror, no. 2, was left as it was."
}

test "a mirror that was struck out stays so, and isn't named" with test_tabs {
  tab = open_mirrored(["th l u 1"])
  tab.press("|")
  correct(tab, 1, "th l u 1 1/2")
  expect tab.count(css(".entry:nth-child(2) del")) == 1
  expect status(tab) == "No. 1. Trouser hem, left: take up 1½."
  expect tab.texts(css(".label-trouser_hem .spare")) == ["3½", "2"]
}

test "each of an entry's mirrors is named for what became of it" with test_tabs {
  tab = open_mirrored(["ss l o 1/4"])
  correct(tab, 2, "ua r o 1/4")
  tab.press("up")
  tab.press("=")
  correct(tab, 1, "ss l o 1/2")
  expect status(tab)
    .ends_with("½. Its mirror, no. 2, was left as it was. Its mirror, no. 3, was corrected too.")
}

test "the same calls change nothing, and a strike or a share isn't carried over" with test_tabs {
  tab = open_mirrored(["ss l o 1"])
  stored = tab.stored(:unsent, "book")
  correct(tab, 1, "left side seam out 1")
  expect tab.stored(:unsent, "book") == stored
  expect status(tab) == "No. 1. Side seam, left: let out 1. Its mirror, no. 2, was left as it was."
  tab.press(each("|", ";", "\\"))
  expect rows(tab, 1) != ["Side seam, left: let out 1"]
  expect rows(tab, 2) == ["Side seam, right: let out 1"]
}
