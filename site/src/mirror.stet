// "Same on the other side" makes an entry of its own, which is checked against that side's cloth.
import ./calls { Call, calls_in }
import ./ledger { Fitting }
import ./moves { Move }
import ./pairs { are_paired }
import ./shorthand

pub type Mirror = line(Text) | has_no_side | already_paired(at: Int)

pub fn of(fitting: Fitting, at: Int) -> Mirror {
  require 0 <= at < fitting.entries.size
  spec moved = fitting.entries[at].now.moves()
  spec calls = calls_in(moved)
  spec has_one_side = any call in calls { not is_left_out(call, calls) }
  spec is_paired = any other in 0..fitting.entries.size {
    is_partner_on_other_side(fitting, at, other)
  }

  claim (result is :line(_)) == (has_one_side and not is_paired)

  // The apprentice isn't told that the other side is done, unless that entry really alters it.
  claim if result is :already_paired(other) {
    fitting.entries.get(other) is some(named) and does_other_side(named.now.moves(), moved)
  }

  // The line is read as the entry's one-sided calls, with left and right swapped.
  claim if result is :line(line) and shorthand.can_be_called(calls) {
    shorthand.read(line) is :alteration(swapped)
      and swapped == calls.filter(call => not is_left_out(call, calls)).map(call => call.mirrored())
  }

  // It never repeats one of the entry's own calls, on the same sides of the same seam or girth.
  claim if result is :line(line) and shorthand.can_be_called(calls) {
    shorthand.read(line) is :alteration(swapped) and every again in swapped {
      every call in calls {
        not is_same_part(again, call) or again.sides() != call.sides()
      }
    }
  }

  made = calls_for(calls_in(fitting.entries[at].now.moves()))
  if made.is_empty() { return :has_no_side }
  if partner_on_other_side(fitting, at) is some(other) { return :already_paired(other) }
  :line(shorthand.spell_calls(made))
}

// The calls that a mirror of these makes. Whatever is on both sides already would be doubled.
pub fn calls_for(listed: [Call]) -> List<Call> {
  claim result == other_side_of(listed)

  listed.filter(call => not is_on_both_sides(call, listed)).map(call => call.mirrored())
}

// The calls that can be mirrored, with left and right swapped.
pub spec fn other_side_of(calls: [Call]) -> [Call] {
  calls.filter(call => not is_left_out(call, calls)).map(call => call.mirrored())
}

// An entry may do the two sides of a girth by separate moves, as a share can.
fn is_on_both_sides(call: Call, listed: [Call]) -> Bool {
  claim result == is_left_out(call, listed)

  call.sides() == :both
    or listed.any(
      other => other.sides() == call.sides().mirrored() and match (call, other) {
        (:seam(first), :seam(second)) => first.shares_seam_or_girth(second)
        else => call.girth_altered() == other.girth_altered()
      }
    )
}

// A call is left out if it's on both sides, or its entry has one on just the other side of the same
// seam or girth. Which way they go, and how far, makes no difference.
spec fn is_left_out(call: Call, calls: [Call]) -> Bool {
  call.sides() == :both or any other in calls {
    other.sides() != :both and other.sides() != call.sides() and is_same_part(call, other)
  }
}

spec fn is_same_part(call: Call, other: Call) -> Bool {
  match (call, other) {
    (:seam(first), :seam(second)) =>
      first.seam == second.seam or (first.seam.girth is some(girth) and second.seam.girth == girth)
    (:seam(move), :girth(round)) | (:girth(round), :seam(move)) => move.seam.girth == round.girth
    (:girth(first), :girth(second)) => first.girth == second.girth
  }
}

// A partner that still alters the other side, as it may not once one of the two has been changed.
fn partner_on_other_side(fitting: Fitting, at: Int) -> Int? {
  require 0 <= at < fitting.entries.size
  claim if result is some(other) {
    is_partner_on_other_side(fitting, at, other)
  } else {
    every other in 0..fitting.entries.size { not is_partner_on_other_side(fitting, at, other) }
  }

  for other, entry in fitting.entries {
    if not are_paired(fitting, at, other) { continue }
    is_facing = fitting.entries[at].now.moves().any(
      move => move.sides != :both
        and entry.now.moves()
          .any(done => done.sides != move.sides and move.shares_seam_or_girth(done))
    )
    if is_facing { return other }
  }

  none
}

spec fn is_partner_on_other_side(fitting: Fitting, at: Int, other: Int) -> Bool {
  (some(first), some(second)) =
    (fitting.entries.get(at), fitting.entries.get(other)) else return false
  other != at
    and (second.mirrors == at or first.mirrors == other)
    and does_other_side(second.now.moves(), first.now.moves())
}

spec fn does_other_side(done: [Move], moved: [Move]) -> Bool {
  any move in moved {
    move.sides != :both and any other in done {
      other.sides != move.sides
        and (other.seam == move.seam or move.seam.neighbors().has(other.seam))
    }
  }
}
