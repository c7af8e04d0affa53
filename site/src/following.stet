// When an entry is corrected, a mirror that matched it follows. This says which mirrors do, and
// Ledger.correct changes them.
import ./calls { calls_in, calls_of }
import ./ledger { Fitting }
import ./mirror { calls_for, other_side_of }
import ./pairs { is_match, matches }
import ./shorthand { Heard }

// The positions of the mirrors that have to change if an entry is corrected to what was heard.
pub fn followers(fitting: Fitting, at: Int, heard: Heard) -> List<Int> {
  require 0 <= at < fitting.entries.size
  claim every other: Int {
    result.has(other) == has_to_follow(fitting, at, heard, other)
  }

  claim every later in 0..result.size {
    every earlier in 0..later { result[earlier] < result[later] }
  }

  :alteration(calls) = heard else return []
  before = calls_in(fitting.entries[at].now.moves())
  if calls == before { return [] }
  var found = List<Int>()
  for other, entry in fitting.entries {
    invariant every i: Int {
      found.has(i) == (i < other and has_to_follow(fitting, at, heard, i))
    }

    if other == at or entry.mirrors != at { continue }
    own = calls_in(entry.now.moves())
    if is_match(own, before) and own != calls_for(calls) { found.push(other) }
  }

  found
}

spec fn has_to_follow(fitting: Fitting, at: Int, heard: Heard, other: Int) -> Bool {
  heard is :alteration(calls)
    and matches(fitting, at, other)
    and calls_of(fitting.entries[at].now.moves()) != calls
    and calls_of(fitting.entries[other].now.moves()) != other_side_of(calls)
}
