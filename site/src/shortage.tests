import ./helpers { ledger_of }
import ./seams { Seam }
import ./shorthand

// The side seam is cut with 12 sixteenths on each side.
fn lacking(ledger: Ledger) -> List<Int> {
  List.filled_by(ledger.current.entries.size, at => Int(find(ledger, at)?.lacking else 0))
}

test "the last sixteenth can be used, and the next one is warned of" {
  expect lacking(ledger_of(["ss o 3/4"])) == [0]
  expect lacking(ledger_of(["ss o 13/16"])) == [1]
}

test "the warning falls on the entries that ran out, and on their side alone" {
  expect lacking(ledger_of(["ss l o h", "ss l o h", "ss r o h", "ss l o e"])) == [0, 4, 0, 2]
  expect find(ledger_of(["ss r o h", "ss o h"]), 1)?.side == :right
}

test "taking in later lifts a warning, and undoing that brings it back" {
  var ledger = ledger_of(["ss l o 1", "ss l i q"])
  expect lacking(ledger) == [0, 0]
  ledger.undo(1)
  expect lacking(ledger) == [4, 0]
}

expect unsettled(ledger_of(["ss o q", "hm", "note press it", "fa o 1"])) == [1, 3]
expect short_entries(ledger_of(["ua r o 1", "hm", "ss o q", "fa o 1"])) == [0, 3]

test "there's a warning exactly when some seam is let out too far" (lines: List<List<Move>>) {
  var ledger = Ledger()
  for listed in lines {
    _ = ledger.take_down(shorthand.spell(:alteration(listed)), none)
  }

  is_overdrawn = Seam.all.any(seam => Side.all.any(side => ledger.spare(Place { seam, side }) < 0))
  expect lacking(ledger).any(amount => amount > 0) == is_overdrawn
}

test "a girth call bears a shortage only on the side that it lets out" {
  expect find(ledger_of(["ha l o 1/4, left sleeve o 1"]), 0)?.index == 1
  expect find(ledger_of(["ha l o 1, right sleeve o 1"]), 0)?.index == 0
}
