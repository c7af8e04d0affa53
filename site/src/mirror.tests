import random
import ./helpers { ledger_of }
import ./sharing
import ./seams
import ./shortage

expect of(ledger_of(["ssloq, cboe, shrie"]).current, 0) == :line("ss r o 1/4, sh l i 1/8")
expect of(ledger_of([each("ss o q", "cb o q", "hm")]).current, 0) == :has_no_side

test "a girth that an entry already alters on each side isn't doubled" {
  line = each(
    "ss l o q, ss r o q",
    "ha l o h, ha r o q, fa r o q",
    "ss l o q, fs r o q",
    "ss l o q, fs r i e",
    "ha r i h, fa l o q",
    "cu l i h, cu r i q",
  )
  expect of(ledger_of([line]).current, 0) == :has_no_side
  expect of(ledger_of(["{line}, sh r i e"]).current, 0) == :line("sh l i 1/8")
}

// Two seams that are in no girth aren't in the same one.
expect of(ledger_of(["sh l i q, cu r i h"]).current, 0) == :line("sh r i 1/4, cu l i 1/2")

test "neither of a pair can be mirrored again until the other is undone" {
  var suit = ledger_of(["ssloq"])
  _ = suit.take_down("ssroq", none, mirrors: 0)
  expect of(suit.current, 0) == :already_paired(1) and of(suit.current, 1) == :already_paired(0)
  suit.undo(1)
  expect of(suit.current, 0) == :line("ss r o 1/4")
}

test "a corrected mirror still stops a second mirror, while it's on that side of the same girth" {
  (line, is_still_paired) =
    each(("ssroe", true), ("fsroq", true), ("ssoq", true), ("ssloe", false), ("uaroq", false))
  var suit = ledger_of(["ssloq"])
  _ = suit.take_down("ssroq", none, mirrors: 0)
  _ = suit.correct(1, line)
  expect (of(suit.current, 0) == :already_paired(1)) == is_still_paired
}

test "one sleeve or knee is mirrored as a girth call, unless its entry alters the other" {
  expect of(ledger_of(["chest o 1, knee r i 3/16, sleeve l o 3/4"]).current, 0)
    == :line("knee l i 3/16, sleeve r o 3/4")
  line = each("sleeves o 1/4", "sleeve l o 1/4, fa r i 1/8", "knee l o 1/4, knee r o 1/8")
  expect of(ledger_of([line]).current, 0) == :has_no_side
}

// The last of the lines is mirrored.
fn mirrored(lines: [Str]) -> ledger.Ledger {
  var suit = ledger_of(lines)
  press_mirror(edit suit, lines.size - 1)
  suit
}

fn press_mirror(edit suit: ledger.Ledger, at: Int) {
  :line(line) = of(suit.current, at) else panic("it can be mirrored")
  _ = suit.take_down(line, none, mirrors: at)
}

fn lines_in(suit: ledger.Ledger) -> List<Text> {
  suit.current.entries.map(entry => shorthand.spell(entry.now))
}

fn seams_in(suit: ledger.Ledger) -> List<Text> {
  suit.current.entries.map(entry => moves.parts_text(entry.now.moves(), :both))
}

test "a matching mirror takes what the new line has to mirror, or is struck out" {
  (line, followed) = each(
    ("ss l o 1/2", "ss r o 1/2"),
    ("ss r o 1/4", "ss l o 1/4"),
    ("cb i 1/8, knee l o 1/4, sh r i 1/8", "knee r o 1/4, sh l i 1/8"),
    ("ss o 1/4", ""),
    ("ss l o 1/4, fs r i 1/8", ""),
  )
  var suit = mirrored(["ss l o 1/4"])
  expect suit.correct(0, line) == [1] and lines_in(suit) == [line, followed]
  expect (suit.current.entries[1].now is :struck) == followed.is_empty()
}

test "a mirror stays on its seams unless the new line gives it other calls" {
  var suit = mirrored(["ha r o 1/2", "sleeve l o 1/4"])
  suit.undo(0)
  before = suit.current.entries[2]
  line = each("sl l o q", "sleeve l o 1/4, cb i 1/8", "note sleeve l o 1/2", "sleeve l o a bit")
  expect suit.correct(1, line) == [] and suit.current.entries[2] == before
}

test "a mirror doesn't follow past a correction that was unread" {
  var suit = mirrored(["ss l o 1/4"])
  for line in ["ss l o 1/3", "ss l o 1/2"] { expect suit.correct(0, line) == [] }
  expect lines_in(suit) == ["ss l o 1/2", "ss r o 1/4"]
}

test "a mirror matches in any order, but not with a call more or less" {
  (retyped, is_match) = each(
    ("sh l i e, ss r o q", true),
    ("ss r o q", false),
    ("ss r o q, sh l i e, cb i e", false),
    ("ss r o q, sh l i e, ss r o q", false),
    ("note ss r o q, sh l i e", false),
  )
  var suit = mirrored(["ss l o q, sh r i e"])
  expect suit.correct(1, retyped) == []
  before = suit
  expect suit.correct(0, "ssloq, shrie") == [] and suit == before
  expect (suit.correct(0, "ss l o h") == [1]) == is_match
}

test "nothing matches an entry that had nothing to mirror, not even a mirror with no calls" {
  var suit = mirrored(["ss l o q"])
  _ = suit.correct(1, each("hm", "note hm", "ss r o q"))
  suit.revise(0, each(:struck, :unread("hm"), suit.reading_of("cb i e")))
  expect suit.correct(0, each("ss l o q", "ss l o h")) == []
}

test "a shared girth call still matches, but a shared seam doesn't" {
  var seam = mirrored(["ss r o 1/4", "ss l o 5/8"])
  expect sharing.take_offer(edit seam, 2, 0) and seam.correct(1, "ss l o 1/2") == []
  var girth = mirrored(["sleeve l o 1/2"])
  girth.set_cut(seams.Place { seam: :hindarm, side: :right }, 4)
  expect sharing.take_offer(edit girth, 1, 0) and girth.correct(0, "sleeve l o 1/4") == [1]
}

test "a girth isn't kept from the cloth that its own mirror gives up" {
  (first, line, dealt) = each(
    ("fa l o 1/4", "sleeves o 3/4", "½ hindarm + ¼ forearm | "),
    ("ss l o 3/4", "coat waist o 1", "½ side seam | "),
    ("sleeve l o 1/2", "sleeve r o 1/2", "½ right hindarm | ½ left hindarm"),
    ("ha l o 1/4", "sl l o 1/4, ha o 1/2", "¼ left forearm + ½ hindarm | ¼ right forearm"),
  )
  var suit = mirrored([first])
  _ = suit.correct(0, line)
  expect seams_in(suit).join(" | ") == dealt and shortage.short_entries(suit) == []
}

test "each mirror that matches follows, and a look-alike or a mirror's own mirror doesn't" {
  var suit = mirrored(["ss r i 1/8", "ss l i 1/8"])
  suit.undo(2)
  press_mirror(edit suit, 1)
  suit.revise(1, :struck)
  press_mirror(edit suit, 3)
  suit.undo(1)
  expect suit.correct(1, "ss l i 1/4") == [3]
  _ = suit.correct(2, "ss r i 1/4")
  expect suit.correct(1, "ss l i 1/2") == [2, 3]
  expect lines_in(suit) == ["ss r i 1/8", "ss l i 1/2", "ss r i 1/2", "ss r i 1/2", "ss l i 1/8"]
}

test "an entry and the mirror that followed it are each undone alone, after a reopening too" {
  var suit = ledger_of(["cb i 1/8"])
  expect suit.close_fitting()
  press_mirror(edit suit, suit.take_down("ss l o 1/4", none))
  for at in 0..2 { suit.revise(at, :struck) }
  suit.reopen_fitting()
  for at in 1..3 { suit.undo(at) }
  expect suit.correct(1, "ss l o 1/2") == [2]
  suit.undo(1)
  expect lines_in(suit)[1..] == ["ss l o 1/4", "ss r o 1/2"]
  suit.undo(2)
  expect lines_in(suit)[1..] == ["ss l o 1/4", "ss r o 1/4"]
}

// The calls are all on the sleeves or the waist, so that an entry and its mirror vie for cloth.
fn drawn_line(edit dice: random.Rng) -> Text {
  names: List<Text> = ["ha l", "ha r", "ha", "fa l", "sl l", "sl r", "sl", "ss l", "fs r", "cw"]
  var phrases = List<Text>()
  for _ in 0..=dice.below(3) {
    way = if dice.below(4) == 0 { "i" } else { "o" }
    phrases.push("{names[dice.below(names.size)]} {way} {1 + dice.below(5)}/8")
  }

  phrases.join(", ")
}

test "a pair is corrected to what entering the new line and mirroring it would give" (seed: u64) {
  var dice = random.new(seed)
  for _ in 0..10 {
    (earlier, first, line) = (drawn_line(edit dice), drawn_line(edit dice), drawn_line(edit dice))
    var suit = ledger_of([earlier, first]), fresh = ledger_of([earlier, line])
    old_mirror = of(suit.current, 1)
    new_mirror = of(fresh.current, 1)

    // A mirror that's given no other calls stays on its seams, which has a test of its own.
    if old_mirror is not :line(_) or old_mirror == new_mirror { continue }
    press_mirror(edit suit, 1)
    if new_mirror is :line(_) { press_mirror(edit fresh, 1) }
    expect suit.correct(1, line) == [2]
    expect suit.current.entries.map(entry => entry.now).filter(now => now is not :struck)
      == fresh.current.entries.map(entry => entry.now)
  }
}
