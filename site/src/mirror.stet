// "Same on the other side" makes an entry of its own, which is checked against that side's cloth.
import ./ledger { Fitting }
import ./moves { Move }
import ./shorthand

pub type Mirror = line(Text) | has_no_side | has_twin(at: Int)

pub fn of(fitting: Fitting, at: Int) -> Mirror {
  // Whatever is on both sides already would be doubled.
  listed = fitting.entries[at].now.moves()
  one_sided = listed.filter(move => not is_on_both_sides(move, listed))
  if one_sided.is_empty() { return :has_no_side }
  if twin(fitting, at) is some(other) { return :has_twin(other) }
  :line(shorthand.spell(:alteration(one_sided.map(move => move.mirrored()))))
}

// An entry may do the two sides of a girth by separate moves, as a share can.
fn is_on_both_sides(move: Move, listed: [Move]) -> Bool {
  move.sides == :both
    or listed.any(
      other => other.sides == move.mirrored().sides
        and (other.seam == move.seam or move.seam.neighbors().has(other.seam))
    )
}

// A standing entry that this one mirrors, or is mirrored by.
pub fn twin(fitting: Fitting, at: Int) -> Int? {
  for other, entry in fitting.entries {
    is_paired = entry.mirrors == at or fitting.entries[at].mirrors == other
    if is_paired and entry.now is :alteration(_) { return other }
  }

  none
}
