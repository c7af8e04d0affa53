// Which seams a girth call lands on. They're chosen once, and then saved like any other moves.
import ./calls { Call }
import ./moves { Move, Origin, Sides }
import ./seams { Place, Seam }

// The moves of a line, in its order. The named seams take their cloth first, and then the girths.
pub fn deal(called: [Call], spare: pure fn(Place) -> Int) -> List<Move> {
  var taken = called.filter_map(call => if call is :seam(move) { some(move) } else { none })
  var dealt = List<Move>()
  for position, call in called {
    match call {
      :seam(move) => dealt.push(move)
      :girth(girth_call) => {
        origin = Origin { call: girth_call, position }
        parts = deal_girth(origin, place => spare(place) - moves.used_at(taken, place))
        taken.extend(parts)
        dealt.extend(parts)
      }
    }
  }

  dealt
}

// Each later seam relieves the first of what it can, so what's left over stays on the first.
fn deal_girth(origin: Origin, spare: pure fn(Place) -> Int) -> List<Move> {
  call = origin.call
  in_order = call.girth.seams()
  var first = Move { seam: in_order[0], sides: call.sides, amount: call.each_side(), origin }
  var later = List<Move>()
  for seam in in_order[1..] {
    lacking = max(0, first.amount - room(first.seam, call.sides, spare))

    // Dealing a knee's two seams a sixteenth in turn gives the second the smaller half, or more if
    // the first runs out.
    half = if call.girth == :knee { first.amount / 2 } else { 0 }
    amount = if half < 0 { half } else { min(max(half, lacking), room(seam, call.sides, spare)) }
    later.push(Move { seam, sides: call.sides, amount, origin })
    first.amount -= amount
  }

  ([first] + later).filter(move => move.amount != 0)
}

// What a seam has to spare on the poorer of the sides. One that's overdrawn has nothing.
fn room(seam: Seam, sides: Sides, spare: pure fn(Place) -> Int) -> Int {
  (left, right) = (spare(Place { seam, side: :left }), spare(Place { seam, side: :right }))
  max(0, match sides {
    :left => left
    :right => right
    :both => min(left, right)
  })
}
