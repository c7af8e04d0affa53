// Which entries ask for more cloth than their seams have, and which seams were sewn too far out.
import ./entry { Entry }
import ./inches
import ./ledger { Ledger, cloth_left, let_out }
import ./moves { Amount, Move, Origin, Sides }
import ./seams { Place, Seam, Side }

// How much of what an entry lets out at a place isn't there. The cloth goes to the entries in the
// order that they were called, so the warning falls on the one that ran out.
pub fn short_at(ledger: Ledger, at: Int, place: Place) -> Int {
  require 0 <= at < ledger.current.entries.size
  spec listed = ledger.current.entries
  spec is_last_to_let_out = listed[at].now.used_at(place) > 0
    and every later in listed[at + 1..] { later.now.used_at(place) <= 0 }

  // A seam that's let out too far never goes without a warning, and no other seam gets one.
  claim if ledger.spare(place) < 0 and is_last_to_let_out { result > 0 }
  claim result >= 0 and if result > 0 { result <= -ledger.spare(place) }
  claim result == shortfall(ledger, at, place)

  entries = ledger.current.entries
  wanted_later = entries[at + 1..].sum(later => max(0, later.now.used_at(place)))
  max(0, min(entries[at].now.used_at(place), -ledger.spare(place) - wanted_later))
}

// Whatever a seam lacks falls on the latest entries first, each up to what it lets out.
pub spec fn shortfall(ledger: Ledger, at: Int, place: Place) -> Int {
  require 0 <= at < ledger.current.entries.size

  entries = ledger.current.entries
  uncovered = -cloth_left(ledger, place) - entries[at + 1..].sum(later => wanted(later, place))
  if uncovered <= 0 { 0 } else { min(uncovered, wanted(entries[at], place)) }
}

spec fn wanted(entry: Entry, place: Place) -> Int { max(0, entry.now.used_at(place)) }

// `index` is the move's position in its entry, and `side` is the side that lacks the most.
pub data Shortage { index: Int, move: Move, side: Side, lacking: Amount, lacking_opposite: Amount }
  where 0 < lacking <= move.amount and 0 <= lacking_opposite <= lacking

pub fn Shortage.lacking_on(self, side: Side) -> Int {
  if side == @side { @lacking } else { @lacking_opposite }
}

// The first move of an entry that there's too little cloth for. But girth calls take their cloth
// last, so if they let out the same side of that seam, it's the last of their moves there.
pub fn find(ledger: Ledger, at: Int) -> Shortage? {
  require 0 <= at < ledger.current.entries.size
  spec listed = ledger.current.entries[at].now.moves()
  claim (result is none) == has_its_cloth(ledger, at)

  // It names a move of this entry, with what that lacks on each side.
  claim if result is some(short) {
    listed.get(short.index) == short.move and every side: Side {
      short.lacking_on(side) == move_shortfall(ledger, at, short.move, side)
    }
  }

  // The cutter is never told that more is missing than really is.
  claim if result is some(short) {
    short.lacking <= -cloth_left(ledger, Place { seam: short.move.seam, side: short.side })
  }

  var found: Shortage? = none
  for index, move in ledger.current.entries[at].now.moves() {
    invariant found is not none or every place: Place {
      if shortfall(ledger, at, place) > 0 { listed[..index].sum(done => done.used_at(place)) <= 0 }
    }

    if found is some(first) {
      place = Place { seam: first.move.seam, side: first.side }
      if move.origin is none or move.used_at(place) <= 0 { continue }
    }

    (left, right) = (lacking_on(ledger, at, move, :left), lacking_on(ledger, at, move, :right))
    if right > left {
      found = Shortage { index, move, side: :right, lacking: right, lacking_opposite: left }
    } else if left > 0 {
      found = Shortage { index, move, side: :left, lacking: left, lacking_opposite: right }
    }
  }

  found
}

pub spec fn has_its_cloth(ledger: Ledger, at: Int) -> Bool {
  require 0 <= at < ledger.current.entries.size

  every place: Place { shortfall(ledger, at, place) == 0 }
}

pub spec fn move_shortfall(ledger: Ledger, at: Int, move: Move, side: Side) -> Int {
  require 0 <= at < ledger.current.entries.size

  if move.amount <= 0 or not move.sides.has(side) { return 0 }
  min(Int(move.amount), shortfall(ledger, at, Place { seam: move.seam, side }))
}

fn lacking_on(ledger: Ledger, at: Int, move: Move, side: Side) -> Int {
  require 0 <= at < ledger.current.entries.size
  claim result == move_shortfall(ledger, at, move, side)

  place = Place { seam: move.seam, side }
  max(0, min(move.used_at(place), short_at(ledger, at, place)))
}

// What the seam itself can give.
pub fn Shortage.available(self) -> Int { @move.amount - @lacking }

// `sides` are those that were called, or the poorer of two limbs.
pub data Most { sides: Sides, all_round: Int }

// The most that a girth call in an entry could have had, with each side giving the same.
pub fn most_for(ledger: Ledger, at: Int, origin: Origin) -> Most {
  require 0 <= at < ledger.current.entries.size

  call = origin.call
  own = ledger.current.entries[at].now.moves().filter(move => move.origin == origin)
  on_each = Side.all.map(side => call.girth.seams().sum(seam => {
    place = Place { seam, side }
    max(0, moves.used_at(own, place) - short_at(ledger, at, place)) + max(0, ledger.spare(place))
  }))

  (left, right) = (on_each[0], on_each[1])
  match call.sides {
    _ if not call.girth.is_limb => Most { sides: :both, all_round: 2 * min(left, right) }
    :both if left == right => Most { sides: :both, all_round: left }
    :both if left < right => Most { sides: :left, all_round: left }
    :left => Most { sides: :left, all_round: left }
    else => Most { sides: :right, all_round: right }
  }
}

data Lack { seam: Seam, amount: Int }

fn lacks(ledger: Ledger, at: Int) -> List<Lack> {
  require 0 <= at < ledger.current.entries.size

  // The cutter is told of each seam that the entry is short in, and of all that's missing there.
  claim every place: Place { is_told(result, place.seam, shortfall(ledger, at, place)) }
  claim every lack in result {
    lack.amount > 0 and any side: Side {
      lack.amount == shortfall(ledger, at, Place { seam: lack.seam, side })
    }
  }

  var found = List<Lack>()
  for done, seam in Seam.all {
    invariant every place: Place {
      if Int(place.seam) < done { is_told(found, place.seam, shortfall(ledger, at, place)) }
    }

    left = short_at(ledger, at, Place { seam, side: :left })
    amount = max(left, short_at(ledger, at, Place { seam, side: :right }))
    if amount > 0 { found.push(Lack { seam, amount }) }
  }

  found
}

spec fn is_told(told: [Lack], seam: Seam, missing: Int) -> Bool {
  missing == 0 or any lack in told { lack.seam == seam and lack.amount >= missing }
}

// Such as "¼ short", with the seams' names if there are several.
pub fn flags(ledger: Ledger, at: Int) -> List<Text> {
  require 0 <= at < ledger.current.entries.size

  as_flags(lacks(ledger, at))
}

fn as_flags(found: [Lack]) -> List<Text> {
  found.map(lack => {
    name = if found.size > 1 { "{lack.seam.label} " } else { "" }
    "{name}{inches.show(lack.amount)} short"
  })
}

// The flags that some of the ledger's moves would have, if no entry came after theirs.
pub fn flags_if_latest(ledger: Ledger, listed: [Move]) -> List<Text> {
  as_flags(Seam.all.filter_map(seam => lack_if_latest(ledger, listed, seam)))
}

fn lack_if_latest(ledger: Ledger, listed: [Move], seam: Seam) -> Lack? {
  // It has all that's missing on the worse side, and no more.
  claim every side: Side {
    (result?.amount else 0) >= missing_from(ledger, listed, Place { seam, side })
  }

  claim if result is some(lack) {
    lack.seam == seam and lack.amount > 0 and any side: Side {
      lack.amount == missing_from(ledger, listed, Place { seam, side })
    }
  }

  (left, right) = (Place { seam, side: :left }, Place { seam, side: :right })
  amount = max(
    min(moves.used_at(listed, left), -ledger.spare(left)),
    min(moves.used_at(listed, right), -ledger.spare(right)),
  )
  if amount > 0 { Lack { seam, amount } } else { none }
}

// What they let out, beyond the cloth that the seam would have without them.
spec fn missing_from(ledger: Ledger, listed: [Move], place: Place) -> Int {
  used = listed.sum(move => move.used_at(place))
  used - max(0, cloth_left(ledger, place) + used)
}

// The positions of the entries that the page warns of.
pub fn short_entries(ledger: Ledger) -> List<Int> {
  claim every at: Int {
    result.has(at) == (0 <= at < ledger.current.entries.size and not has_its_cloth(ledger, at))
  }

  // There's a warning if this fitting lets any seam out too far, and none if every seam has enough.
  claim if result.is_empty() { stays_within_cloth(ledger) }
  claim if every place: Place { cloth_left(ledger, place) >= 0 } { result.is_empty() }

  proof overdraft_is_noticed(ledger)
  var found = List<Int>()
  for at in 0..ledger.current.entries.size {
    if find(ledger, at) is not none { found.push(at) }
  }

  found
}

// The positions of the entries that can't go to the bench as they stand.
pub fn unsettled(ledger: Ledger) -> List<Int> {
  claim every at: Int { result.has(at) == needs_settling(ledger, at) }
  claim every i in 1..result.size { result[i - 1] < result[i] }
  claim if result.is_empty() { stays_within_cloth(ledger) }

  proof overdraft_is_noticed(ledger)
  var found = List<Int>()
  for at, entry in ledger.current.entries {
    invariant every i: Int { found.has(i) == (i < at and needs_settling(ledger, i)) }

    if entry.now is :unread(_) or find(ledger, at) is not none { found.push(at) }
  }

  found
}

pub spec fn needs_settling(ledger: Ledger, at: Int) -> Bool {
  0 <= at < ledger.current.entries.size
    and (ledger.current.entries[at].now is :unread(_) or not has_its_cloth(ledger, at))
}

// `amount` is how far the spare cloth is below zero, on each of the sides.
pub data Overdraft { seam: Seam, sides: Sides, amount: Int }

// Where the finished fittings let out more than was cut, and that hasn't been made up since.
pub fn overdrafts(ledger: Ledger) -> List<Overdraft> {
  claim every place: Place { is_listed(result, place) == is_overdrawn(ledger, place) }
  claim every overdraft in result {
    every side: Side {
      if overdraft.sides.has(side) {
        overdraft.amount == -cloth_left(ledger, Place { seam: overdraft.seam, side })
      }
    }
  }

  var found = List<Overdraft>()
  for done, seam in Seam.all {
    invariant every place: Place {
      is_listed(found, place) == (Int(place.seam) < done and is_overdrawn(ledger, place))
    }

    left = overdrawn_by(ledger, Place { seam, side: :left })
    right = overdrawn_by(ledger, Place { seam, side: :right })
    if seam.is_center() and left == right {
      if left > 0 { found.push(Overdraft { seam, sides: :both, amount: left }) }
    } else {
      if left > 0 { found.push(Overdraft { seam, sides: :left, amount: left }) }
      if right > 0 { found.push(Overdraft { seam, sides: :right, amount: right }) }
    }
  }

  found
}

fn overdrawn_by(ledger: Ledger, place: Place) -> Int {
  if ledger.spare_before(place) < 0 { max(0, -ledger.spare(place)) } else { 0 }
}

spec fn is_overdrawn(ledger: Ledger, place: Place) -> Bool {
  ledger.past.sum(fitting => let_out(fitting, place)) > ledger.cut_at(place)
    and cloth_left(ledger, place) < 0
}

spec fn is_listed(listed: [Overdraft], place: Place) -> Bool {
  any overdraft in listed {
    overdraft.seam == place.seam and overdraft.sides.has(place.side)
  }
}

// No seam is below zero without a query for the bench, of its own or for an entry that's short
// there.
pub proof fn below_zero_is_queried(ledger: Ledger, place: Place) {
  require cloth_left(ledger, place) < 0
  claim is_listed(overdrafts(ledger), place) or any at in 0..ledger.current.entries.size {
    shortfall(ledger, at, place) > 0 and needs_settling(ledger, at)
  }

  if every at in 0..ledger.current.entries.size { shortfall(ledger, at, place) == 0 } {
    nothing_wanted_from(ledger, 0, place)
    prove ledger.current.entries.sum(entry => entry.now.used_at(place))
      == let_out(ledger.current, place)
  }
}

// The current fitting lets no seam out by more than it came with.
pub spec fn stays_within_cloth(ledger: Ledger) -> Bool {
  every place: Place {
    let_out(ledger.current, place) <= 0 or cloth_left(ledger, place) >= 0
  }
}

proof fn overdraft_is_noticed(ledger: Ledger) {
  claim if every at in 0..ledger.current.entries.size { has_its_cloth(ledger, at) } {
    stays_within_cloth(ledger)
  }

  if every at in 0..ledger.current.entries.size { has_its_cloth(ledger, at) } {
    prove every place: Place {
      if cloth_left(ledger, place) < 0 { let_out(ledger.current, place) <= 0 }
    } by {
      nothing_wanted_from(ledger, 0, place)
      prove ledger.current.entries.sum(entry => entry.now.used_at(place))
        == let_out(ledger.current, place)
    }
  }
}

// If a seam is overdrawn and no entry is short there, then none lets it out, going from the last.
proof fn nothing_wanted_from(ledger: Ledger, from: Int, place: Place) {
  spec entries = ledger.current.entries

  require 0 <= from <= entries.size and cloth_left(ledger, place) < 0
  require every at in 0..entries.size { shortfall(ledger, at, place) == 0 }
  decreases entries.size - from

  claim entries[from..].sum(entry => wanted(entry, place)) == 0
  claim entries[from..].sum(entry => entry.now.used_at(place)) <= 0

  if from < entries.size { nothing_wanted_from(ledger, from + 1, place) }
}
