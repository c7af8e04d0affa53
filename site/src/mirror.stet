// "Same on the other side" makes an entry of its own, which is checked against that side's cloth.
import ./calls { Call, calls_in, calls_of }
import ./ledger { Fitting }
import ./moves { Move, Sides }
import ./seams { Side }
import ./shorthand { Heard }

pub type Mirror = line(Text) | has_no_side | has_twin(at: Int)

pub fn of(fitting: Fitting, at: Int) -> Mirror {
  require 0 <= at < fitting.entries.size
  spec moved = fitting.entries[at].now.moves()
  spec calls = calls_in(moved)
  spec has_one_side = any call in calls { not is_left_out(call, calls) }
  spec is_paired = any other in 0..fitting.entries.size { is_twin(fitting, at, other) }
  claim (result is :line(_)) == (has_one_side and not is_paired)

  // The apprentice isn't told that the other side is done, unless that entry really alters it.
  claim if result is :has_twin(other) {
    fitting.entries.get(other) is some(named) and does_other_side(named.now.moves(), moved)
  }

  // The line is read as the entry's one-sided calls, with left and right swapped.
  claim if result is :line(line) and shorthand.can_be_called(calls) {
    shorthand.read(line) is :alteration(swapped)
      and swapped == calls.filter(call => not is_left_out(call, calls)).map(call => call.mirrored())
  }

  // It never repeats one of the entry's own calls, on the same sides of the same seam or girth.
  claim if result is :line(line) and shorthand.can_be_called(calls) {
    shorthand.read(line) is :alteration(swapped) and every again in swapped {
      every call in calls {
        not is_same_part(again, call) or again.sides() != call.sides()
      }
    }
  }

  made = calls_for(calls_in(fitting.entries[at].now.moves()))
  if made.is_empty() { return :has_no_side }
  if twin(fitting, at) is some(other) { return :has_twin(other) }
  :line(shorthand.spell_calls(made))
}

// The calls that a mirror of these makes. Whatever is on both sides already would be doubled.
pub fn calls_for(listed: [Call]) -> List<Call> {
  claim result == other_side_of(listed)

  listed.filter(call => not is_on_both_sides(call, listed)).map(call => call.mirrored())
}

// The positions of the mirrors that have to change if an entry is corrected to what was heard.
pub fn followers(fitting: Fitting, at: Int, heard: Heard) -> List<Int> {
  require 0 <= at < fitting.entries.size
  claim every other: Int {
    result.has(other) == has_to_follow(fitting, at, heard, other)
  }

  claim every later in 0..result.size {
    every earlier in 0..later { result[earlier] < result[later] }
  }

  :alteration(calls) = heard else return []
  before = calls_in(fitting.entries[at].now.moves())
  if calls == before { return [] }
  var found = List<Int>()
  for other, entry in fitting.entries {
    invariant every i: Int {
      found.has(i) == (i < other and has_to_follow(fitting, at, heard, i))
    }

    if other == at or entry.mirrors != at { continue }
    own = calls_in(entry.now.moves())
    if is_match(own, before) and own != calls_for(calls) { found.push(other) }
  }

  found
}

// The other halves of an entry's pairs that don't match it, where both are alterations.
pub fn unmatched(fitting: Fitting, at: Int) -> List<Int> {
  require 0 <= at < fitting.entries.size
  claim every other: Int {
    result.has(other) == (is_lopsided(fitting, at, other) or is_lopsided(fitting, other, at))
  }

  own = calls_in(fitting.entries[at].now.moves())
  var found = List<Int>()
  for other, entry in fitting.entries {
    invariant every i: Int {
      found.has(i) == (i < other and (is_lopsided(fitting, at, i) or is_lopsided(fitting, i, at)))
    }

    if not are_paired(fitting, at, other) { continue }
    its = calls_in(entry.now.moves())
    if own.is_empty() or its.is_empty() { continue }
    is_unmatched = (entry.mirrors == at and not is_match(its, own))
      or (fitting.entries[at].mirrors == other and not is_match(own, its))
    if is_unmatched { found.push(other) }
  }

  found
}

// A second mirror of the same entry, and the sides that it alters as well as the first.
pub data Double { at: Int, sides: Sides }

// The doubles of an entry, if it has just come back, or come back onto their seams or girths. `was`
// has its moves until then. An entry is in effect a mirror of its own mirror, so that counts too.
pub fn doubles(fitting: Fitting, at: Int, was: [Move]) -> List<Double> {
  require 0 <= at < fitting.entries.size
  spec listed = fitting.entries

  // No mirror comes back onto a side that another of the same entry alters, without its being
  // named.
  claim every other in 0..listed.size {
    if was.is_empty() and are_mirrors_of_one(fitting, at, other) {
      is_told(result, other, listed[at].now.moves(), listed[other].now.moves())
    }
  }

  // A side is only said to be altered twice if both entries alter it.
  claim every double in result {
    double.at != at and listed.get(double.at) is some(entry) and every side: Side {
      if double.sides.has(side) {
        alters(listed[at].now.moves(), side) and alters(entry.now.moves(), side)
      }
    }
  }

  own = fitting.entries[at].now.moves()
  halves = other_halves(fitting, at)
  var found = List<Double>()
  for other, entry in fitting.entries {
    prove if are_mirrors_of_one(fitting, at, other) and entry.mirrors is some(first) {
      halves.has(first) and are_paired(fitting, first, other)
    }

    if other == at or not halves.any(half => are_paired(fitting, half, other)) { continue }
    its = entry.now.moves()
    is_back = was.is_empty() or (overlaps(own, its) and not overlaps(was, its))
    if is_back and common_sides(own, its) is some(sides) { found.push(Double { at: other, sides }) }
  }

  found
}

fn other_halves(fitting: Fitting, at: Int) -> List<Int> {
  claim every other: Int {
    result.has(other) == (0 <= other < fitting.entries.size and are_paired(fitting, at, other))
  }

  var found = List<Int>()
  for other in 0..fitting.entries.size {
    if are_paired(fitting, at, other) { found.push(other) }
  }

  found
}

// One of the two was mirrored from the other.
fn are_paired(fitting: Fitting, at: Int, other: Int) -> Bool {
  at != other
    and (fitting.entries.get(at)?.mirrors == other or fitting.entries.get(other)?.mirrors == at)
}

fn overlaps(first: [Move], second: [Move]) -> Bool {
  first.any(
    move => second.any(
      other => gives_same_room(move, other) and common_sides([move], [other]) is not none
    )
  )
}

fn common_sides(first: [Move], second: [Move]) -> Sides? {
  claim every side: Side {
    (result is some(sides) and sides.has(side)) == (alters(first, side) and alters(second, side))
  }

  left = first.any(move => move.sides != :right) and second.any(move => move.sides != :right)
  right = first.any(move => move.sides != :left) and second.any(move => move.sides != :left)
  match (left, right) {
    (true, true) => :both
    (true, false) => :left
    (false, true) => :right
    (false, false) => none
  }
}

// Whether a mirror's calls are just those that it would be given for its entry's.
fn is_match(own: [Call], original: [Call]) -> Bool {
  not own.is_empty() and are_same_calls(own, calls_for(original))
}

// A mirror that was retyped in another order still does the same to the garment.
fn are_same_calls(first: [Call], second: [Call]) -> Bool {
  claim result == is_permutation(first, second)

  (first + second).all(call => first.count(it => it == call) == second.count(it => it == call))
}

// An entry may do the two sides of a girth by separate moves, as a share can.
fn is_on_both_sides(call: Call, listed: [Call]) -> Bool {
  claim result == is_left_out(call, listed)

  call.sides() == :both
    or listed.any(
      other => other.sides() == call.sides().mirrored() and match (call, other) {
        (:seam(first), :seam(second)) => gives_same_room(first, second)
        else => call.girth_altered() == other.girth_altered()
      }
    )
}

fn gives_same_room(move: Move, other: Move) -> Bool {
  other.seam == move.seam or move.seam.neighbors().has(other.seam)
}

// An entry that this one mirrors, or is mirrored by, unless a correction has since parted them.
pub fn twin(fitting: Fitting, at: Int) -> Int? {
  require 0 <= at < fitting.entries.size
  claim if result is some(other) {
    is_twin(fitting, at, other)
  } else {
    every other in 0..fitting.entries.size { not is_twin(fitting, at, other) }
  }

  for other, entry in fitting.entries {
    is_paired = entry.mirrors == at or fitting.entries[at].mirrors == other
    if not is_paired { continue }
    is_facing = fitting.entries[at].now.moves().any(
      move => move.sides != :both
        and entry.now.moves().any(done => done.sides != move.sides and gives_same_room(move, done))
    )
    if is_facing { return other }
  }

  none
}

// It was made from the entry, and its calls are just those that a mirror of that would make.
pub spec fn matches(fitting: Fitting, at: Int, other: Int) -> Bool {
  (some(first), some(second)) =
    (fitting.entries.get(at), fitting.entries.get(other)) else return false
  made = other_side_of(calls_of(first.now.moves()))
  other != at
    and second.mirrors == at
    and not made.is_empty()
    and is_permutation(calls_of(second.now.moves()), made)
}

// The second was mirrored from the first, and both are alterations, but they don't match.
spec fn is_lopsided(fitting: Fitting, at: Int, other: Int) -> Bool {
  (some(first), some(second)) =
    (fitting.entries.get(at), fitting.entries.get(other)) else return false
  other != at
    and second.mirrors == at
    and not calls_of(first.now.moves()).is_empty()
    and not calls_of(second.now.moves()).is_empty()
    and not matches(fitting, at, other)
}

spec fn are_mirrors_of_one(fitting: Fitting, at: Int, other: Int) -> Bool {
  first = fitting.entries.get(at)?.mirrors else return false
  other != at and 0 <= first < min(at, other) and fitting.entries.get(other)?.mirrors == first
}

spec fn is_told(told: [Double], other: Int, own: [Move], its: [Move]) -> Bool {
  every side: Side {
    if alters(own, side) and alters(its, side) {
      any double in told { double.at == other and double.sides.has(side) }
    }
  }
}

spec fn alters(listed: [Move], side: Side) -> Bool {
  any move in listed { move.sides.has(side) }
}

spec fn has_to_follow(fitting: Fitting, at: Int, heard: Heard, other: Int) -> Bool {
  heard is :alteration(calls)
    and matches(fitting, at, other)
    and calls_of(fitting.entries[at].now.moves()) != calls
    and calls_of(fitting.entries[other].now.moves()) != other_side_of(calls)
}

// The calls that can be mirrored, with left and right swapped.
pub spec fn other_side_of(calls: [Call]) -> [Call] {
  calls.filter(call => not is_left_out(call, calls)).map(call => call.mirrored())
}

// A call is left out if it's on both sides, or its entry has one on just the other side of the same
// seam or girth. Which way they go, and how far, makes no difference.
spec fn is_left_out(call: Call, calls: [Call]) -> Bool {
  call.sides() == :both or any other in calls {
    other.sides() != :both and other.sides() != call.sides() and is_same_part(call, other)
  }
}

spec fn is_same_part(call: Call, other: Call) -> Bool {
  match (call, other) {
    (:seam(first), :seam(second)) =>
      first.seam == second.seam or (first.seam.girth is some(girth) and second.seam.girth == girth)
    (:seam(move), :girth(round)) | (:girth(round), :seam(move)) => move.seam.girth == round.girth
    (:girth(first), :girth(second)) => first.girth == second.girth
  }
}

spec fn is_twin(fitting: Fitting, at: Int, other: Int) -> Bool {
  (some(first), some(second)) =
    (fitting.entries.get(at), fitting.entries.get(other)) else return false
  (second.mirrors == at or first.mirrors == other)
    and does_other_side(second.now.moves(), first.now.moves())
}

spec fn does_other_side(done: [Move], moved: [Move]) -> Bool {
  any move in moved {
    move.sides != :both and any other in done {
      other.sides != move.sides
        and (other.seam == move.seam or move.seam.neighbors().has(other.seam))
    }
  }
}
