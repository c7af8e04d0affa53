import ./ledger { Ledger }

// A suit with the usual spare cloth, at whose first fitting these lines were called.
pub fn ledger_of(lines: [Str]) -> Ledger {
  var suit = Ledger()
  for line in lines { _ = suit.take_down(line, none) }
  suit
}
