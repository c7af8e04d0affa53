// Ways to share an amount among neighboring seams, when its own seam has too little cloth.
import ./ledger { Ledger }
import ./moves { Move, Sides }
import ./seams { Girth, Place, Seam, Side }
import ./shortage { Shortage }

// The moves that would take the place of the one that's short.
pub data Offer { parts: List<Move> }

// Each neighbor that could make up the difference alone comes first, and then an even spread.
pub fn offers(ledger: Ledger, short: Shortage) -> List<Offer> {
  // The customer gets just the room that the cutter called for, and on the same sides.
  claim every offer in result { gives_the_same(offer.parts, short.move) }

  // Sharing never passes the shortage on to a neighbor.
  claim every offer in result {
    every part in offer.parts { has_cloth(ledger, short, part) }
  }

  own = Move { ..short.move, amount: short.available() }
  others = neighbor_limits(ledger, short.move)
  var found = List<Offer>()
  for other in others {
    invariant every offer in found { gives_the_same(offer.parts, short.move) }
    invariant every offer in found {
      every part in offer.parts { has_cloth(ledger, short, part) }
    }

    if other.amount < short.lacking { continue }
    rest = Move { ..other, amount: short.lacking }
    found.push(Offer { parts: if own.amount > 0 { [own, rest] } else { [rest] } })
  }

  even = Offer { parts: deal(short.move.amount, [own] + others) else return found }
  if not found.has(even) { found.push(even) }
  found
}

spec fn gives_the_same(parts: [Move], called: Move) -> Bool {
  parts.sum(part => part.amount) == called.amount and every part in parts {
    part.sides == called.sides and part.seam.girth == called.seam.girth
  }
}

spec fn has_cloth(ledger: Ledger, short: Shortage, part: Move) -> Bool {
  if part.seam == short.move.seam { return part.amount <= short.move.amount - short.lacking }
  every side: Side {
    if part.sides.has(side) { part.amount <= ledger.spare(Place { seam: part.seam, side }) }
  }
}

// The most that the seam and its neighbors could give between them.
pub fn most_between_them(ledger: Ledger, short: Shortage) -> Int {
  short.available() + neighbor_limits(ledger, short.move).sum(limit => limit.amount)
}

// The most that each neighbor could take of a move, nearest first.
fn neighbor_limits(ledger: Ledger, move: Move) -> List<Move> {
  claim every limit in result { is_neighbor_limit(ledger, move, limit) }

  var limits = List<Move>()
  for seam in move.seam.neighbors() {
    // A center seam would let out the other side too.
    if seam.is_center() and move.sides != :both { continue }
    amount = min(Int(move.amount), room(ledger, seam, move.sides))
    if amount > 0 { limits.push(Move { seam, sides: move.sides, amount }) }
  }

  limits.sorted_by(limit => (Int(limit.seam) - Int(move.seam)).abs())
}

spec fn is_neighbor_limit(ledger: Ledger, move: Move, limit: Move) -> Bool {
  limit.seam != move.seam
    and limit.seam.girth == move.seam.girth
    and limit.sides == move.sides
    and 0 < limit.amount <= room(ledger, limit.seam, move.sides)
}

fn room(ledger: Ledger, seam: Seam, sides: Sides) -> Int {
  left = ledger.spare(Place { seam, side: :left })
  right = ledger.spare(Place { seam, side: :right })
  match sides {
    :left => left
    :right => right
    :both => min(left, right)
  }
}

// Deals an amount out a sixteenth at a time, like cards, passing over the seams that are full.
fn deal(amount: Int, limits: [Move]) -> List<Move>? {
  require amount >= 0 and limits.all(limit => limit.amount >= 0)
  claim if result is some(dealt) { dealt.sum(part => part.amount) == amount }
  claim if result is some(dealt) {
    every part in dealt {
      any limit in limits { is_within(part, limit) }
    }
  }

  var parts = limits.map(limit => Move { ..limit, amount: 0 }), left = amount
  while left > 0 {
    invariant left >= 0 and is_dealt(parts, limits, amount - left)

    before = left
    for i, limit in limits {
      if left > 0 and parts[i].amount < limit.amount {
        parts[i].amount += 1
        left -= 1
      }
    }

    if left == before { return none }
  }

  parts.filter(part => part.amount != 0)
}

spec fn is_dealt(parts: [Move], limits: [Move], total: Int) -> Bool {
  parts.size == limits.size
    and parts.sum(part => part.amount) == total
    and every i, part in parts { is_within(part, limits[i]) }
}

spec fn is_within(part: Move, limit: Move) -> Bool {
  part.seam == limit.seam and part.sides == limit.sides and part.amount <= limit.amount
}

// An entry's moves once an offer has been taken.
pub fn Offer.applied_to(self, listed: [Move], short: Shortage) -> List<Move> {
  listed[..short.index] + @parts + listed[short.index + 1..]
}
