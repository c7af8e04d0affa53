import ./helpers { ledger_of }

expect of(ledger_of(["ssloq, cboe, shrie"]).current, 0) == :line("ss r o 1/4, sh l i 1/8")
expect of(ledger_of([each("ss o q", "cb o q", "hm")]).current, 0) == :has_no_side

test "neither of a pair can be mirrored again until the other is undone" {
  var suit = ledger_of(["ssloq"])
  _ = suit.take_down("ssroq", none, mirrors: 0)
  expect of(suit.current, 0) == :has_twin(1) and of(suit.current, 1) == :has_twin(0)
  suit.undo(1)
  expect of(suit.current, 0) == :line("ss r o 1/4")
}
