// Which seams a girth call lands on. They're chosen once, and then saved like any other moves.
import ./calls { Call, a_run_is_one_call, calls_of }
import ./ledger { Ledger, cloth_left }
import ./moves { GirthCall, Move, Origin, Sides }
import ./seams { Girth, Place, Seam, Side }

part proofs/dealing

// The moves of a line, in its order. The named seams take their cloth first, and then the girths.
// `freed` has the moves in the ledger that a correction is about to replace.
pub fn deal(calls: [Call], ledger: Ledger, freed: [Move]) -> List<Move> {
  // Each side of each girth changes by just what the line calls for.
  claim gives(result, calls)

  // The calls can be told from the moves again.
  claim if every call in calls { is_undealt(call) } { calls_of(result) == calls }

  // A girth that's called by itself overdraws a seam just when its seams haven't the cloth.
  claim if calls is [:girth(call)] and freed.is_empty() {
    is_covered(result, ledger, []) == has_cloth_for(call, ledger, [])
  }

  // The ledger doesn't show these yet. A freed move is canceled by its opposite.
  var pending = freed.map(move => Move { ..move, amount: -move.amount })
    + calls.filter_map(call => if call is :seam(move) { some(move) } else { none })
  var dealt = List<Move>()
  for position, call in calls {
    invariant gives(dealt, calls[..position])
    invariant if every done in calls { is_undealt(done) } {
      calls_of(dealt) == calls[..position] and every move in dealt {
        if move.origin is some(earlier) { earlier.position < position }
      }
    }

    invariant if calls is [:girth(only)] and freed.is_empty() {
      if position == 0 {
        pending.is_empty() and dealt.is_empty()
      } else {
        is_covered(dealt, ledger, []) == has_cloth_for(only, ledger, [])
      }
    }

    match call {
      :seam(move) => dealt.push(move)
      :girth(girth_call) => {
        origin = Origin { call: girth_call, position }
        parts = deal_girth(origin, ledger, pending)
        prove if dealt.last()?.origin != origin {
          calls_of(dealt + parts) == calls_of(dealt) + [call]
        } by {
          a_run_is_one_call(dealt, parts, origin)
        }

        pending.extend(parts)
        dealt.extend(parts)
      }
    }
  }

  dealt
}

// Each later seam relieves the first of what it can, so what's left over stays on the first.
fn deal_girth(origin: Origin, ledger: Ledger, pending: [Move]) -> List<Move> {
  claim gives(result, [:girth(origin.call)])
  claim not result.is_empty() and every part in result { part.origin == origin }

  // It asks a seam for more than it has just when the girth's seams haven't enough between them.
  claim is_covered(result, ledger, pending) == has_cloth_for(origin.call, ledger, pending)

  call = origin.call
  in_order = call.girth.seams()
  var first = Move { seam: in_order[0], sides: call.sides, amount: call.each_side(), origin }
  var later = List<Move>()
  for at, seam in in_order[1..] {
    invariant first.amount + later.sum(part => part.amount) == call.each_side()
    invariant later.size == at and every i, part in later {
      part.seam == in_order[i + 1]
        and part.sides == call.sides
        and part.origin == origin
        and part.amount <= alike(part.seam, call.sides, ledger, pending)
        and (part.amount == alike(part.seam, call.sides, ledger, pending)
          or first.amount <= alike(first.seam, call.sides, ledger, pending))
    }

    lacking = max(0, first.amount - spare_in(first.seam, call.sides, ledger, pending))

    // Dealing a knee's two seams a sixteenth in turn gives the second the smaller half, or more if
    // the first runs out.
    half = if call.girth == :knee { first.amount / 2 } else { 0 }
    amount = if half < 0 {
      half
    } else {
      min(max(half, lacking), spare_in(seam, call.sides, ledger, pending))
    }

    later.push(Move { seam, sides: call.sides, amount, origin })
    first.amount -= amount
  }

  parts = [first] + later
  proof one_to_a_seam(parts, call, ledger, pending)
  dealt = parts.filter(move => move.amount != 0)
  prove every place: Place {
    dealt.sum(move => move.used_at(place)) == parts.sum(move => move.used_at(place))
  }

  prove is_covered(parts, ledger, pending) == has_cloth_for(call, ledger, pending)
  prove dealt.sum(move => move.amount) == call.each_side()
  proof gives_the_call(dealt, call)
  dealt
}

// What a seam has to spare on the poorer of the sides. One that's overdrawn has nothing.
fn spare_in(seam: Seam, sides: Sides, ledger: Ledger, pending: [Move]) -> Int {
  claim result == alike(seam, sides, ledger, pending)

  (on_left, on_right) = (Place { seam, side: :left }, Place { seam, side: :right })
  left = ledger.spare(on_left) - moves.used_at(pending, on_left)
  right = ledger.spare(on_right) - moves.used_at(pending, on_right)
  max(0, match sides {
    :left => left
    :right => right
    :both => min(left, right)
  })
}

pub spec fn gives(listed: [Move], calls: [Call]) -> Bool {
  every girth: Girth {
    every side: Side {
      listed.sum(move => move.gain(girth, side)) == calls.sum(call => asked(call, girth, side))
    }
  }
}

// Each side of the body gets half of a girth call, and each limb that's called gets it all.
spec fn asked(call: Call, girth: Girth, side: Side) -> Int {
  match call {
    :seam(move) => move.gain(girth, side)
    :girth(round) if round.girth != girth or not round.sides.has(side) => 0
    :girth(round) => if girth is :sleeve | :knee { round.amount } else { round.amount / 2 }
  }
}

spec fn is_undealt(call: Call) -> Bool {
  if call is :seam(move) { move.origin is none } else { true }
}

pub spec fn is_covered(listed: [Move], ledger: Ledger, pending: [Move]) -> Bool {
  every place: Place {
    listed.sum(move => move.used_at(place)) <= max(0, still_spare(place, ledger, pending))
  }
}

// The girth's seams could give it, with each moving alike on the sides called.
pub spec fn has_cloth_for(call: GirthCall, ledger: Ledger, pending: [Move]) -> Bool {
  call.each_side() <= call.girth.seams().sum(seam => alike(seam, call.sides, ledger, pending))
}

spec fn alike(seam: Seam, sides: Sides, ledger: Ledger, pending: [Move]) -> Int {
  left =
    still_spare(Place { seam, side: if sides == :right { :right } else { :left } }, ledger, pending)
  right =
    still_spare(Place { seam, side: if sides == :left { :left } else { :right } }, ledger, pending)
  if left <= 0 or right <= 0 { 0 } else { min(left, right) }
}

spec fn still_spare(place: Place, ledger: Ledger, pending: [Move]) -> Int {
  cloth_left(ledger, place) - pending.sum(move => move.used_at(place))
}
