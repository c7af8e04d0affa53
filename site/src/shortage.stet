// Which entries ask for more cloth than their seams have.
import ./ledger { Ledger }
import ./moves { Amount, Move }
import ./seams { Place, Side }

// How much of what an entry lets out at a place isn't there. The cloth goes to the entries in the
// order that they were called, so the warning falls on the one that ran out.
pub fn short_at(ledger: Ledger, at: Int, place: Place) -> Int {
  require 0 <= at < ledger.current.entries.size
  spec listed = ledger.current.entries
  spec is_last_to_let_out = listed[at].now.used_at(place) > 0
    and every later in listed[at + 1..] { later.now.used_at(place) <= 0 }

  // A seam that's let out too far never goes without a warning, and no other seam gets one.
  claim if ledger.spare(place) < 0 and is_last_to_let_out { result > 0 }
  claim result >= 0 and if result > 0 { result <= -ledger.spare(place) }

  entries = ledger.current.entries
  wanted_later = entries[at + 1..].sum(later => max(0, later.now.used_at(place)))
  max(0, min(entries[at].now.used_at(place), -ledger.spare(place) - wanted_later))
}

// `index` is the move's position in its entry, and `side` is the side that lacks the most.
pub data Shortage { index: Int, move: Move, side: Side, lacking: Amount }
  where 0 < lacking <= move.amount

// The first move of an entry that there's too little cloth for.
pub fn find(ledger: Ledger, at: Int) -> Shortage? {
  require 0 <= at < ledger.current.entries.size

  for index, move in ledger.current.entries[at].now.moves() {
    (left, right) = (lacking_on(ledger, at, move, :left), lacking_on(ledger, at, move, :right))
    if right > left {
      return Shortage { index, move, side: :right, lacking: right }
    }

    if left > 0 { return Shortage { index, move, side: :left, lacking: left } }
  }

  none
}

fn lacking_on(ledger: Ledger, at: Int, move: Move, side: Side) -> Int {
  place = Place { seam: move.seam, side }
  max(0, min(move.used_at(place), short_at(ledger, at, place)))
}

// What the seam itself can give.
pub fn Shortage.available(self) -> Int { @move.amount - @lacking }

// The positions of the entries that can't go to the bench as they stand.
pub fn unsettled(ledger: Ledger) -> List<Int> {
  var found = List<Int>()
  for at, entry in ledger.current.entries {
    if entry.now is :unread(_) or find(ledger, at) is not none { found.push(at) }
  }

  found
}
