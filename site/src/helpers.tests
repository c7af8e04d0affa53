import ./ledger { Ledger }
import ./mirror
import ./moves { Move }

// A suit with the usual spare cloth, at whose first fitting these lines were called.
pub fn ledger_of(lines: [Str]) -> Ledger {
  var suit = Ledger()
  for line in lines { _ = suit.take_down(line, none) }
  suit
}

// The last of the lines is mirrored.
pub fn mirrored(lines: [Str]) -> Ledger {
  var suit = ledger_of(lines)
  press_mirror(edit suit, lines.size - 1)
  suit
}

pub fn press_mirror(edit suit: Ledger, at: Int) {
  :line(line) = mirror.of(suit.current, at) else panic("it can be mirrored")
  _ = suit.take_down(line, none, mirrors: at)
}

// Generated moves, as they'd be if each had been called by its seam.
pub fn named_moves(generated: [Move]) -> List<Move> {
  generated.filter(move => move.amount != 0).map(move => Move { ..move, origin: none })
}
