import ./ledger { Ledger }
import ./moves { Move }

// A suit with the usual spare cloth, at whose first fitting these lines were called.
pub fn ledger_of(lines: [Str]) -> Ledger {
  var suit = Ledger()
  for line in lines { _ = suit.take_down(line, none) }
  suit
}

// Generated moves, as they'd be if each had been called by its seam.
pub fn named_moves(generated: [Move]) -> List<Move> {
  generated.filter(move => move.amount != 0).map(move => Move { ..move, origin: none })
}
