// An undo or a correction can leave the two sides different, in two ways that the page tells of. A
// pair may no longer match, or a mirror may come back onto a side that another already alters.
import ./calls { calls_in, calls_of }
import ./ledger { Fitting }
import ./moves { Move, Sides }
import ./pairs { are_paired, is_match, matches, partners }
import ./seams { Side }

// An entry's partners that don't match it, where both are alterations.
pub fn unmatched_partners(fitting: Fitting, at: Int) -> List<Int> {
  require 0 <= at < fitting.entries.size
  claim every other: Int {
    result.has(other)
      == (is_unmatched_mirror(fitting, at, other) or is_unmatched_mirror(fitting, other, at))
  }

  own = calls_in(fitting.entries[at].now.moves())
  var found = List<Int>()
  for other, entry in fitting.entries {
    invariant every i: Int {
      found.has(i)
        == (i < other
          and (is_unmatched_mirror(fitting, at, i) or is_unmatched_mirror(fitting, i, at)))
    }

    if not are_paired(fitting, at, other) { continue }
    its = calls_in(entry.now.moves())
    if own.is_empty() or its.is_empty() { continue }
    is_unmatched = (entry.mirrors == at and not is_match(its, own))
      or (fitting.entries[at].mirrors == other and not is_match(own, its))
    if is_unmatched { found.push(other) }
  }

  found
}

// The second was mirrored from the first, and both are alterations, but they don't match.
spec fn is_unmatched_mirror(fitting: Fitting, at: Int, other: Int) -> Bool {
  (some(first), some(second)) =
    (fitting.entries.get(at), fitting.entries.get(other)) else return false
  other != at
    and second.mirrors == at
    and not calls_of(first.now.moves()).is_empty()
    and not calls_of(second.now.moves()).is_empty()
    and not matches(fitting, at, other)
}

// Another mirror of the same entry, and the sides that both of them alter.
pub data Repeat { at: Int, sides: Sides }

// The mirrors that an entry repeats, if it has just come back, or come back onto their seams or
// girths. `was` has its moves until then. An entry is in effect a mirror of its own mirror, so that
// counts too.
pub fn repeats(fitting: Fitting, at: Int, was: [Move]) -> List<Repeat> {
  require 0 <= at < fitting.entries.size
  spec listed = fitting.entries

  // No mirror comes back onto a side that another of the same entry alters, without its being
  // named.
  claim every other in 0..listed.size {
    if was.is_empty() and are_mirrors_of_one(fitting, at, other) {
      is_told(result, other, listed[at].now.moves(), listed[other].now.moves())
    }
  }

  // A side is only said to be altered twice if both entries alter it.
  claim every repeat in result {
    repeat.at != at and listed.get(repeat.at) is some(entry) and every side: Side {
      if repeat.sides.has(side) {
        alters(listed[at].now.moves(), side) and alters(entry.now.moves(), side)
      }
    }
  }

  own = fitting.entries[at].now.moves()
  own_partners = partners(fitting, at)
  var found = List<Repeat>()
  for other, entry in fitting.entries {
    prove if are_mirrors_of_one(fitting, at, other) and entry.mirrors is some(first) {
      own_partners.has(first) and are_paired(fitting, first, other)
    }

    if other == at or not own_partners.any(partner => are_paired(fitting, partner, other)) {
      continue
    }

    its = entry.now.moves()
    is_back = was.is_empty() or (overlaps(own, its) and not overlaps(was, its))
    if is_back and common_sides(own, its) is some(sides) { found.push(Repeat { at: other, sides }) }
  }

  found
}

spec fn are_mirrors_of_one(fitting: Fitting, at: Int, other: Int) -> Bool {
  first = fitting.entries.get(at)?.mirrors else return false
  other != at and 0 <= first < min(at, other) and fitting.entries.get(other)?.mirrors == first
}

spec fn is_told(told: [Repeat], other: Int, own: [Move], its: [Move]) -> Bool {
  every side: Side {
    if alters(own, side) and alters(its, side) {
      any repeat in told { repeat.at == other and repeat.sides.has(side) }
    }
  }
}

fn overlaps(first: [Move], second: [Move]) -> Bool {
  first.any(
    move => second.any(
      other => move.shares_seam_or_girth(other) and common_sides([move], [other]) is not none
    )
  )
}

fn common_sides(first: [Move], second: [Move]) -> Sides? {
  claim every side: Side {
    (result is some(sides) and sides.has(side)) == (alters(first, side) and alters(second, side))
  }

  left = first.any(move => move.sides != :right) and second.any(move => move.sides != :right)
  right = first.any(move => move.sides != :left) and second.any(move => move.sides != :left)
  match (left, right) {
    (true, true) => :both
    (true, false) => :left
    (false, true) => :right
    (false, false) => none
  }
}

spec fn alters(listed: [Move], side: Side) -> Bool {
  any move in listed { move.sides.has(side) }
}
