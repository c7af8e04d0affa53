// An entry and a mirror that was made from it are a *pair*, and each is the other's *partner*. An
// entry can have several partners. A pair *matches* while the mirror's calls are just those that
// mirroring its entry would make now.
import ./calls { Call, calls_of }
import ./ledger { Fitting }
import ./mirror

pub fn are_paired(fitting: Fitting, at: Int, other: Int) -> Bool {
  at != other
    and (fitting.entries.get(at)?.mirrors == other or fitting.entries.get(other)?.mirrors == at)
}

pub fn partners(fitting: Fitting, at: Int) -> List<Int> {
  claim every other: Int {
    result.has(other) == (0 <= other < fitting.entries.size and are_paired(fitting, at, other))
  }

  var found = List<Int>()
  for other in 0..fitting.entries.size {
    if are_paired(fitting, at, other) { found.push(other) }
  }

  found
}

// `own` has a mirror's calls, and `original` has its entry's.
pub fn is_match(own: [Call], original: [Call]) -> Bool {
  not own.is_empty() and are_same_calls(own, mirror.calls_for(original))
}

// A mirror that was retyped in another order still does the same to the garment.
fn are_same_calls(first: [Call], second: [Call]) -> Bool {
  claim result == is_permutation(first, second)

  (first + second).all(call => first.count(it => it == call) == second.count(it => it == call))
}

// `other` was mirrored from `at`, and the pair matches.
pub spec fn matches(fitting: Fitting, at: Int, other: Int) -> Bool {
  (some(first), some(second)) =
    (fitting.entries.get(at), fitting.entries.get(other)) else return false
  made = mirror.other_side_of(calls_of(first.now.moves()))
  other != at
    and second.mirrors == at
    and not made.is_empty()
    and is_permutation(calls_of(second.now.moves()), made)
}
