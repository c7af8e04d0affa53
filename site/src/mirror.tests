import ./helpers { ledger_of }

expect of(ledger_of(["ssloq, cboe, shrie"]).current, 0) == :line("ss r o 1/4, sh l i 1/8")
expect of(ledger_of([each("ss o q", "cb o q", "hm")]).current, 0) == :has_no_side

test "a girth that an entry already alters on each side isn't doubled" {
  line = each(
    "ss l o q, ss r o q",
    "ha l o h, ha r o q, fa r o q",
    "ss l o q, fs r o q",
    "ss l o q, fs r i e",
    "ha r i h, fa l o q",
    "cu l i h, cu r i q",
  )
  expect of(ledger_of([line]).current, 0) == :has_no_side
  expect of(ledger_of(["{line}, sh r i e"]).current, 0) == :line("sh l i 1/8")
}

// Two seams that are in no girth aren't in the same one.
expect of(ledger_of(["sh l i q, cu r i h"]).current, 0) == :line("sh r i 1/4, cu l i 1/2")

test "neither of a pair can be mirrored again until the other is undone" {
  var suit = ledger_of(["ssloq"])
  _ = suit.take_down("ssroq", none, mirrors: 0)
  expect of(suit.current, 0) == :already_paired(1) and of(suit.current, 1) == :already_paired(0)
  suit.undo(1)
  expect of(suit.current, 0) == :line("ss r o 1/4")
}

test "a corrected mirror still stops a second mirror, while it's on that side of the same girth" {
  (line, is_still_paired) =
    each(("ssroe", true), ("fsroq", true), ("ssoq", true), ("ssloe", false), ("uaroq", false))
  var suit = ledger_of(["ssloq"])
  _ = suit.take_down("ssroq", none, mirrors: 0)
  _ = suit.correct(1, line)
  expect (of(suit.current, 0) == :already_paired(1)) == is_still_paired
}

test "one sleeve or knee is mirrored as a girth call, unless its entry alters the other" {
  expect of(ledger_of(["chest o 1, knee r i 3/16, sleeve l o 3/4"]).current, 0)
    == :line("knee l i 3/16, sleeve r o 3/4")
  line = each("sleeves o 1/4", "sleeve l o 1/4, fa r i 1/8", "knee l o 1/4, knee r o 1/8")
  expect of(ledger_of([line]).current, 0) == :has_no_side
}
