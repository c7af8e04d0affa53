// "Same on the other side" makes an entry of its own, which is checked against that side's cloth.
import ./ledger { Fitting }
import ./shorthand

pub type Mirror = line(Text) | has_no_side | has_twin(at: Int)

pub fn of(fitting: Fitting, at: Int) -> Mirror {
  // Whatever is on both sides already would be doubled.
  one_sided = fitting.entries[at].now.moves().filter(move => move.sides != :both)
  if one_sided.is_empty() { return :has_no_side }
  if twin(fitting, at) is some(other) { return :has_twin(other) }
  :line(shorthand.spell(:alteration(one_sided.map(move => move.mirrored()))))
}

// A standing entry that this one mirrors, or is mirrored by.
pub fn twin(fitting: Fitting, at: Int) -> Int? {
  for other, entry in fitting.entries {
    is_paired = entry.mirrors == at or fitting.entries[at].mirrors == other
    if is_paired and entry.now is :alteration(_) { return other }
  }

  none
}
