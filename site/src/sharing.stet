// Ways to share an amount among neighboring seams, when its own seam has too little cloth.
import ./ledger { Ledger, cloth_left, differs_only_at }
import ./moves { Move, Origin, Sides }
import ./seams { Girth, Place, Seam, Side }
import ./shortage { Shortage, move_shortfall, shortfall }
import ./sums

part proofs/sharing

// The moves that would take the place of the one that's short.
pub data Offer { parts: List<Move> }

pub fn offers(ledger: Ledger, short: Shortage) -> List<Offer> {
  // The customer gets just the girth that the cutter called for, on each side.
  claim every offer in result { gives_the_girth(offer.parts, short.move) }

  // Sharing never passes the shortage on to a neighbor.
  claim every offer in result { has_cloth(ledger, short, offer.parts) }

  // There's an offer whenever each side's seams have enough between them.
  claim result.is_empty() == (most_on_poorer_side(ledger, short) < short.move.amount)

  // Left and right are altered alike, unless the cloth doesn't allow it.
  claim if cloth_for(ledger, short, short.move.sides) >= short.move.amount {
    every offer in result { gives_the_same(offer.parts, short.move) }
  }

  alike = on_the_same_sides(ledger, short)
  if not alike.is_empty() or short.move.sides != :both { return alike }
  [side_by_side(ledger, short) else return []]
}

// Each neighbor that could make up the difference alone comes first, and then an even spread.
fn on_the_same_sides(ledger: Ledger, short: Shortage) -> List<Offer> {
  claim every offer in result { gives_the_same(offer.parts, short.move) }
  claim every offer in result { has_cloth(ledger, short, offer.parts) }
  claim result.is_empty() == (cloth_for(ledger, short, short.move.sides) < short.move.amount)

  // No part names its girth call until it's taken, so that offers which are alike are equal.
  own = Move { ..short.move, amount: short.available(), origin: none }
  limits = limits_for(ledger, short, short.move.sides)
  even = Offer { parts: spread(short.move.amount, limits) else return [] }
  var found = List<Offer>()
  for other in limits {
    invariant every offer in found { has_cloth(ledger, short, offer.parts) }

    if other.seam == own.seam or other.amount < short.lacking { continue }
    rest = Move { ..other, amount: short.lacking }
    found.push(Offer { parts: if own.amount > 0 { [own, rest] } else { [rest] } })
  }

  if not found.has(even) { found.push(even) }
  found
}

// The left may have its cloth in one seam, and the right in another. A center seam then gives all
// that it can, and each side makes up the rest from its own.
fn side_by_side(ledger: Ledger, short: Shortage) -> Offer? {
  require short.move.sides == :both
  claim (result is none) == (most_on_poorer_side(ledger, short) < short.move.amount)
  claim if result is some(offer) { gives_the_girth(offer.parts, short.move) }
  claim if result is some(offer) { has_cloth(ledger, short, offer.parts) }

  centers = center_limits(ledger, short)
  rest = max(0, short.move.amount - centers.sum(limit => limit.amount))
  middle = try spread(short.move.amount - rest, centers)
  left = try spread(rest, limits_for(ledger, short, :left))
  right = try spread(rest, limits_for(ledger, short, :right))
  prove every side: Side { given_on(middle, side) == short.move.amount - rest }
  prove given_on(left, :left) == rest and given_on(left, :right) == 0
  prove given_on(right, :right) == rest and given_on(right, :left) == 0
  Offer { parts: middle + left + right }
}

// Every part lets out, in the seam that was called or in another of the same girth.
spec fn gives_the_girth(parts: [Move], move: Move) -> Bool {
  every part in parts { part.amount > 0 and can_stand_in(part.seam, move.seam) }
    and every side: Side {
      given_on(parts, side) == if move.sides.has(side) { move.amount } else { 0 }
    }
}

spec fn given_on(parts: [Move], side: Side) -> Int {
  parts.sum(part => if part.sides.has(side) { part.amount } else { 0 })
}

// That, with every part on just the sides that were called.
spec fn gives_the_same(parts: [Move], move: Move) -> Bool {
  parts.sum(part => part.amount) == move.amount and every part in parts {
    part.amount > 0 and part.sides == move.sides and can_stand_in(part.seam, move.seam)
  }
}

spec fn can_stand_in(seam: Seam, own: Seam) -> Bool {
  seam == own or (own.girth is not none and seam.girth == own.girth)
}

// All the parts together ask no more of any place than it can give.
spec fn has_cloth(ledger: Ledger, short: Shortage, parts: [Move]) -> Bool {
  every place: Place { asked_of(parts, place) <= can_give(ledger, short, place) }
}

spec fn asked_of(parts: [Move], place: Place) -> Int { parts.sum(part => part.used_at(place)) }

// How much of the short move a place has the cloth for.
spec fn can_give(ledger: Ledger, short: Shortage, place: Place) -> Int {
  if not short.move.sides.has(place.side) or not can_stand_in(place.seam, short.move.seam) {
    return 0
  }

  if place.seam == short.move.seam { return short.move.amount - short.lacking_on(place.side) }
  max(0, min(Int(short.move.amount), cloth_left(ledger, place)))
}

// The same for a seam, if it's to move on just these sides, and alike on each.
spec fn can_move(ledger: Ledger, short: Shortage, seam: Seam, sides: Sides) -> Int {
  left = can_give(ledger, short, Place { seam, side: :left })
  right = can_give(ledger, short, Place { seam, side: :right })
  match sides {
    :both => min(left, right)
    _ if seam.is_center() => 0
    :left => left
    :right => right
  }
}

spec fn cloth_for(ledger: Ledger, short: Shortage, sides: Sides) -> Int {
  Seam.all.sum(seam => can_move(ledger, short, seam, sides))
}

spec fn cloth_in_center(ledger: Ledger, short: Shortage) -> Int {
  Seam.all.sum(seam => if seam.is_center() { can_move(ledger, short, seam, :both) } else { 0 })
}

spec fn most_on_poorer_side(ledger: Ledger, short: Shortage) -> Int {
  if short.move.sides != :both { return cloth_for(ledger, short, short.move.sides) }
  cloth_in_center(ledger, short)
    + min(cloth_for(ledger, short, :left), cloth_for(ledger, short, :right))
}

// That figure isn't too low. If it's under the amount, no list of moves at all would be a share.
pub proof fn no_share_is_missed(ledger: Ledger, short: Shortage, parts: [Move]) {
  require gives_the_girth(parts, short.move) and has_cloth(ledger, short, parts)
  claim most_on_poorer_side(ledger, short) >= short.move.amount

  if short.move.sides.has(:left) { side_has_enough(ledger, short, parts, :left, :left) }
  if short.move.sides.has(:right) { side_has_enough(ledger, short, parts, :right, :right) }
  prove short.move.sides == :both or cloth_in_center(ledger, short) == 0
}

// The most that the seam and its neighbors could give between them.
pub fn most_between_them(ledger: Ledger, short: Shortage) -> Int {
  claim result == most_on_poorer_side(ledger, short)

  left = limits_for(ledger, short, :left).sum(limit => limit.amount)
  right = limits_for(ledger, short, :right).sum(limit => limit.amount)
  match short.move.sides {
    :left => left
    :right => right
    :both => center_limits(ledger, short).sum(limit => limit.amount) + min(left, right)
  }
}

fn center_limits(ledger: Ledger, short: Shortage) -> List<Move> {
  claim every limit in result { is_limit(ledger, short, :both, limit) }
  claim every place: Place {
    asked_of(result, place)
      == if place.seam.is_center() { can_move(ledger, short, place.seam, :both) } else { 0 }
  }

  claim result.sum(limit => limit.amount) == cloth_in_center(ledger, short)

  limits_for(ledger, short, :both).filter(limit => limit.seam.is_center())
}

// The most that each seam could take of a short move on these sides. Its own seam comes first, and
// then the nearest.
fn limits_for(ledger: Ledger, short: Shortage, sides: Sides) -> List<Move> {
  claim every limit in result { is_limit(ledger, short, sides, limit) }
  claim every place: Place {
    asked_of(result, place)
      == if sides.has(place.side) { can_move(ledger, short, place.seam, sides) } else { 0 }
  }

  claim result.sum(limit => limit.amount) == cloth_for(ledger, short, sides)
  claim result.sum(limit => if limit.seam.is_center() { limit.amount } else { 0 })
    == Seam.all.sum(seam => if seam.is_center() { can_move(ledger, short, seam, sides) } else { 0 })

  var limits = List<Move>()
  for at, seam in Seam.all {
    invariant every limit in limits { is_limit(ledger, short, sides, limit) }
    invariant every place: Place {
      asked_of(limits, place)
        == if Int(place.seam) < at and sides.has(place.side) {
          can_move(ledger, short, place.seam, sides)
        } else {
          0
        }
    }

    invariant limits.sum(limit => limit.amount)
      == Seam.all[..at].sum(done => can_move(ledger, short, done, sides))
    invariant limits.sum(limit => if limit.seam.is_center() { limit.amount } else { 0 })
      == Seam.all[..at].sum(done => if done.is_center() {
        can_move(ledger, short, done, sides)
      } else {
        0
      })

    prove Int(seam) == at
    amount = limit_of(ledger, short, seam, sides)
    if amount > 0 { limits.push(Move { seam, sides, amount }) }
  }

  spec unsorted = limits
  limits.sort_by(limit => (Int(limit.seam) - Int(short.move.seam)).abs())
  proof permutation_sum(limits, unsorted, limit => if limit.seam.is_center() {
    Int(limit.amount)
  } else {
    0
  })

  limits
}

spec fn is_limit(ledger: Ledger, short: Shortage, sides: Sides, limit: Move) -> Bool {
  limit.sides == sides
    and limit.amount > 0
    and limit.amount == can_move(ledger, short, limit.seam, sides)
}

fn limit_of(ledger: Ledger, short: Shortage, seam: Seam, sides: Sides) -> Int {
  claim result == can_move(ledger, short, seam, sides)

  // A center seam would let out the other side too.
  if seam.is_center() and sides != :both { return 0 }
  left = limit_at(ledger, short, Place { seam, side: :left })
  right = limit_at(ledger, short, Place { seam, side: :right })
  match sides {
    :left => left
    :right => right
    :both => min(left, right)
  }
}

fn limit_at(ledger: Ledger, short: Shortage, place: Place) -> Int {
  claim result == can_give(ledger, short, place)

  if not short.move.sides.has(place.side) { return 0 }
  if place.seam == short.move.seam { return short.move.amount - short.lacking_on(place.side) }
  if not short.move.seam.neighbors().has(place.seam) { return 0 }
  ledger.spare(place).clamp(0, short.move.amount)
}

// Spreads an amount evenly, a sixteenth to each seam in turn, passing over the seams that are full.
fn spread(amount: Int, limits: [Move]) -> List<Move>? {
  require amount >= 0 and limits.all(limit => limit.amount >= 0)
  claim (result is none) == (limits.sum(limit => limit.amount) < amount)
  claim if result is some(shares) { shares.sum(part => part.amount) == amount }
  claim if result is some(shares) {
    every part in shares {
      part.amount > 0 and any limit in limits { is_within(part, limit) }
    }
  }

  claim if result is some(shares) {
    every place: Place { asked_of(shares, place) <= asked_of(limits, place) }
  }

  var parts = limits.map(limit => Move { ..limit, amount: 0 }), left = amount
  while left > 0 {
    invariant left >= 0 and is_spread(parts, limits, amount - left)

    before = left
    for i, limit in limits {
      invariant if left == before {
        every j in 0..i { parts[j].amount == limits[j].amount }
      }

      if left > 0 and parts[i].amount < limit.amount {
        parts[i].amount += 1
        left -= 1
      }
    }

    if left == before { return none }
  }

  parts.filter(part => part.amount != 0)
}

spec fn is_spread(parts: [Move], limits: [Move], total: Int) -> Bool {
  parts.size == limits.size
    and parts.sum(part => part.amount) == total
    and every i, part in parts { is_within(part, limits[i]) }
}

spec fn is_within(part: Move, limit: Move) -> Bool {
  part.seam == limit.seam and part.sides == limit.sides and 0 <= part.amount <= limit.amount
}

// Takes one of the offers for an entry's first short move. Returns false if there's no such offer.
pub fn take_offer(edit ledger: Ledger, at: Int, choice: Int) -> Bool {
  require 0 <= at < ledger.current.entries.size
  spec was = old ledger
  claim result == (shortage.find(was, at) is some(short) and 0 <= choice < offers(was, short).size)
  claim if result { differs_only_at(was, ledger, at) } else { identical(ledger, was) }

  // It's the offer that was chosen.
  claim if result
      and shortage.find(was, at) is some(short)
      and offers(was, short).get(choice) is some(offer) {
    ledger.current.entries[at].now.moves()
      == offer.applied_to(was.current.entries[at].now.moves(), short)
  }

  // Each girth changes by as much as before, on each side.
  claim every girth: Girth {
    every side: Side {
      girth_from(ledger.current.entries[at].now.moves(), girth, side)
        == girth_from(was.current.entries[at].now.moves(), girth, side)
    }
  }

  // And each girth call in the entry still has moves that give it as much.
  claim every origin: Origin {
    every side: Side {
      given_for(ledger.current.entries[at].now.moves(), origin, side)
        == given_for(was.current.entries[at].now.moves(), origin, side)
    }
  }

  // No seam is made short, or any shorter than it was.
  claim every place: Place { cloth_left(ledger, place) >= min(0, cloth_left(was, place)) }

  // The entry no longer lacks what that move did. It may have another move that's short.
  claim if result and shortage.find(was, at) is some(short) {
    every side: Side { is_relieved(was, ledger, at, short.move, side) }
  }

  short = shortage.find(ledger, at) else return false
  offered = offers(ledger, short)
  offer = offered.get(choice) else return false
  prove gives_the_girth(offer.parts, short.move) and has_cloth(ledger, short, offer.parts)
  proof gains_the_same(offer.parts, short.move)
  shared = offer.applied_to(ledger.current.entries[at].now.moves(), short)
  ledger.revise(at, :alteration(shared))
  prove every place: Place {
    cloth_left(ledger, place)
      == cloth_left(was, place) + short.move.used_at(place) - asked_of(offer.parts, place)
  }

  prove identical(ledger.current.entries[at + 1..], was.current.entries[at + 1..])
  true
}

spec fn girth_from(listed: [Move], girth: Girth, side: Side) -> Int {
  listed.sum(move => move.gain(girth, side))
}

spec fn given_for(listed: [Move], origin: Origin, side: Side) -> Int {
  listed.sum(move => if move.origin == origin and move.sides.has(side) { move.amount } else { 0 })
}

spec fn is_relieved(was: Ledger, now: Ledger, at: Int, move: Move, side: Side) -> Bool {
  require 0 <= at < was.current.entries.size and at < now.current.entries.size

  place = Place { seam: move.seam, side }
  shortfall(now, at, place) <= shortfall(was, at, place) - move_shortfall(was, at, move, side)
}

// An entry's moves once an offer has been taken.
pub fn Offer.applied_to(self, listed: [Move], short: Shortage) -> List<Move> {
  require listed.get(short.index) == short.move

  // The short move is replaced where it stands, and the entry's other moves are kept.
  claim result.size == listed.size - 1 + @parts.size
  claim result[..short.index] == listed[..short.index]
  claim result[short.index + @parts.size..] == listed[short.index + 1..]
  claim every place: Place {
    asked_of(result, place)
      == asked_of(listed, place) - short.move.used_at(place) + asked_of(@parts, place)
  }

  claim every girth: Girth {
    every side: Side {
      girth_from(result, girth, side)
        == girth_from(listed, girth, side)
          - short.move.gain(girth, side)
          + girth_from(@parts, girth, side)
    }
  }

  claim every origin: Origin {
    every side: Side {
      given_for(result, origin, side)
        == given_for(listed, origin, side)
          + if short.move.origin == origin {
            given_on(@parts, side) - given_on([short.move], side)
          } else {
            0
          }
    }
  }

  // If it was dealt for a girth call, its parts belong to that call too.
  parts = @parts.map(part => Move { ..part, origin: short.move.origin })
  prove every origin: Origin {
    every side: Side {
      given_for(parts, origin, side)
        == if short.move.origin == origin { given_on(@parts, side) } else { 0 }
    }
  }

  listed[..short.index] + parts + listed[short.index + 1..]
}
