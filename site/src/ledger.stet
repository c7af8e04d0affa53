// The account of one suit's cloth. Spare cloth is never stored. It's always worked out from what
// was cut and the entries since, so the two can't drift apart.
import json { Json }
import time
import ./calls { Call, calls_in }
import ./dealing
import ./entry { Entry, Reading, is_one_undo_from, revised, undone }
import ./following
import ./history
import ./inches { Length }
import ./mirror
import ./moves { Move, Sides }
import ./pairs
import ./seams { Garment, Place, Seam, Side }
import ./shortage
import ./shorthand
import ./sums
import ./waist

// A fitting is dated by its first entry.
pub data Fitting { day: time.Date? = none, entries: List<Entry> = [] }

pub fn Fitting.used_at(self, place: Place) -> Int {
  claim result == let_out(self, place)

  @entries.sum(entry => entry.now.used_at(place))
}

pub fn Fitting.moves(self) -> List<Move> {
  claim every place: Place { moves.used_at(result, place) == let_out(self, place) }

  moved = @entries.flat_map(entry => entry.now.moves())
  prove every place: Place { moves.used_at(moved, place) == let_out(self, place) } by {
    sums.of_pieces(@entries, entry => entry.now.moves(), move => move.used_at(place))
  }

  moved
}

// Past fittings have gone to the bench and been sewn, so only the current one can be changed.
pub type Ledger {
  cut: Map<Place, Length>,
  pub readonly past: List<Fitting>,
  pub readonly current: Fitting,
}
  // Whatever changes a ledger keeps its history, and only reopening touches a sewn fitting.
  claim every method { history.is_kept(old self, self) }
  claim every method except [reopen_fitting] { (old @past).is_prefix_of(@past) }
  // Only a correction is carried over to a mirror.
  claim every method except [correct, reopen_fitting] {
    history.changes_one_entry_at_most(old self, self)
  }
  // No alteration rewrites what was cut.
  claim every method except [set_cut] { identical(@cut, old @cut) }

Fitting is Json
pub Ledger is Json

pub fn Ledger.new() -> Ledger {
  claim every place: Place { result.cut_at(place) == place.seam.usual }

  var cut = Map<Place, Length>()
  for at, seam in Seam.all {
    invariant every place: Place {
      if Int(place.seam) < at { cut.get(place) == place.seam.usual }
    }

    for side in Side.all { cut[Place { seam, side }] = seam.usual }
  }

  Ledger { cut, past: [], current: Fitting {} }
}

pub fn Ledger.cut_at(self, place: Place) -> Length { @cut.get(place) else 0 }

// The spare cloth that the suit came to this fitting with.
pub fn Ledger.spare_before(self, place: Place) -> Int {
  claim result == left_after(self, @past.size, place)

  @cut_at(place) - @past.sum(fitting => fitting.used_at(place))
}

// This is negative where more has been called for than there is.
pub fn Ledger.spare(self, place: Place) -> Int {
  claim result == @cut_at(place) - (@past + [@current]).sum(fitting => let_out(fitting, place))
  claim result == cloth_left(self, place)

  @spare_before(place) - @current.used_at(place)
}

pub spec fn cloth_left(ledger: Ledger, place: Place) -> Int {
  left_after(ledger, ledger.past.size, place) - let_out(ledger.current, place)
}

pub spec fn let_out(fitting: Fitting, place: Place) -> Int {
  fitting.entries.sum(entry => match entry.now {
    :alteration(listed) => listed.sum(move => if reaches(move, place) { move.amount } else { 0 })
    else => 0
  })
}

spec fn reaches(move: Move, place: Place) -> Bool {
  move.seam == place.seam and move.sides != if place.side == :left { :right } else { :left }
}

pub fn Ledger.spare_text(self, seam: Seam, sides: Sides) -> Text {
  figures = sides.places(seam).map(place => inches.show(@spare(place)))
  if figures is [left, right] and left != right {
    return "{left} spare on the left, {right} on the right"
  }

  "{figures[0]} spare"
}

pub fn Ledger.set_cut(edit self, place: Place, length: Length) {
  claim every other: Place {
    @cut_at(other) == if other == place { length } else { (old self).cut_at(other) }
  }

  claim identical(self, Ledger { ..old self, cut: @cut })

  @cut[place] = length
}

// What a line comes to with the cloth as it is. A correction frees the cloth of the reading that's
// `replaced`, unless it makes the same calls and so leaves that as it is. `freed` has any other
// moves that it frees, which are those of the mirrors that will follow it.
pub fn Ledger.reading_of(
  self,
  line: Str,
  waist_garment: Garment? = none,
  replaced: Reading = :struck,
  freed: [Move] = [],
) -> Reading {
  spec heard = shorthand.read(line, waist_garment: waist_garment)
  claim match heard {
    :alteration(calls) => result is :alteration(listed) and calls_in(listed) == calls
    :note(words) => result == :note(words)
    :unread(words) => result == :unread(words)
  }

  claim if heard is :alteration(calls) {
    if calls == calls_in(replaced.moves()) {
      result == replaced
    } else {
      dealing.gives(result.moves(), calls)
    }
  }

  claim if replaced is :struck and freed.is_empty() and heard is :alteration([:girth(call)]) {
    dealing.is_covered(result.moves(), self, []) == dealing.has_cloth_for(call, self, [])
  }

  match shorthand.read(line, waist_garment: waist_garment) {
    :alteration(calls) if calls == calls_in(replaced.moves()) => replaced
    :alteration(calls) => :alteration(dealing.deal(calls, self, replaced.moves() + freed))
    :note(words) => :note(words)
    :unread(words) => :unread(words)
  }
}

// Returns the new entry's position.
pub fn Ledger.take_down(
  edit self,
  line: Str,
  today: time.Date?,
  mirrors: Int? = none,
  waist_garment: Garment? = none,
) -> Int {
  claim @current.entries.size == result + 1 and @current.entries[result].first_words == line
  claim @current.entries[result].now == (old self).reading_of(line, waist_garment: waist_garment)
  claim @current.entries[result].mirrors == mirrors
  claim identical(@current.entries[..result], old @current.entries[..])
  claim identical(self, Ledger { ..old self, current: @current })

  // A line that lands unread keeps the garment that its "waist" had.
  claim if @current.entries[result].now is :unread(_) {
    @current.entries[result].waist_garment() == if waist.is_in(line) { waist_garment } else { none }
  }

  // A girth that's called by itself lands short just when its seams haven't the cloth for it.
  claim if shorthand.read(line, waist_garment: waist_garment) is :alteration([:girth(call)]) {
    shortage.has_its_cloth(self, result) == dealing.has_cloth_for(call, old self, [])
  }

  reading = @reading_of(line, waist_garment: waist_garment)
  if @current.day is none { @current.day = today }
  @current.entries.push(
    Entry(
      line,
      reading,
      mirrors: mirrors,
      waist_garment: waist.garment_to_keep(line, waist_garment),
    )
  )
  prove every place: Place {
    shortage.shortfall(self, @current.entries.size - 1, place) == max(
      0,
      @current.entries[@current.entries.size - 1].now.used_at(place)
        - max(0, cloth_left(old self, place)),
    )
  }

  @current.entries.size - 1
}

pub fn Ledger.revise(edit self, at: Int, take reading: Reading, waist_garment: Garment? = none) {
  require 0 <= at < @current.entries.size
  claim @current.entries[at].now == reading
  claim @current.entries[at] == revised((old self).current.entries[at], reading, waist_garment)
  claim differs_only_at(old self, self, at)
  claim every place: Place {
    cloth_left(self, place) + reading.used_at(place)
      == cloth_left(old self, place) + (old self).current.entries[at].now.used_at(place)
  }

  @current.entries[at].revise(reading, waist_garment: waist_garment)
}

// Returns the positions of the mirrors that followed, by being corrected or struck out.
pub fn Ledger.correct(edit self, at: Int, line: Str, waist_garment: Garment? = none) -> List<Int> {
  require 0 <= at < @current.entries.size
  spec was = (old self).current.entries[at].now
  spec heard = shorthand.read(line, waist_garment: waist_garment)
  claim @current.entries[at].now == (old self).reading_of(
    line,
    waist_garment: waist_garment,
    replaced: was,
    freed: (old self).moves_of(result),
  )
  claim if result.is_empty() { differs_only_at(old self, self, at) }

  // No other entry changes but a mirror that matched, and those that do are the ones returned.
  claim history.changes_only_entry_and_mirror(old self, self, at)
  claim every other, entry in old @current.entries {
    result.has(other) == (other != at and @current.entries[other] != entry)
  }

  // After a line with new calls, each mirror that matched makes just those that can be mirrored. A
  // note, an unread line or the same calls again leave every mirror as it is.
  claim if heard is :alteration(calls) and calls != calls_in(was.moves()) {
    every other, entry in old @current.entries {
      if pairs.matches(old @current, at, other) {
        has_followed(entry, @current.entries[other], mirror.other_side_of(calls))
      }
    }
  } else {
    result.is_empty()
  }

  // New words that are unread keep the garment that their "waist" had.
  claim if heard is :unread(_) and was != :unread(line) {
    @current.entries[at].waist_garment() == if waist.is_in(line) { waist_garment } else { none }
  }

  // Entering what Correct brings up leaves an alteration as it is, whatever the cloth is by now.
  claim if shorthand.can_be_called(calls_in(was.moves())) and line == shorthand.spell(was) {
    @current == old @current
  }

  followers = following.followers(@current, at, shorthand.read(line, waist_garment: waist_garment))
  freed = @moves_of(followers)
  reading = @reading_of(
    line,
    waist_garment: waist_garment,
    replaced: @current.entries[at].now,
    freed: freed,
  )
  @revise(at, reading, waist_garment: waist.garment_to_keep(line, waist_garment))
  if followers.is_empty() { return [] }
  swapped = mirror.calls_for(calls_in(@current.entries[at].now.moves()))
  spec corrected = @current.entries
  for done, other in followers {
    invariant @current.entries.size == corrected.size and every i, entry in @current.entries {
      if followers[..done].has(i) {
        has_followed(corrected[i], entry, swapped)
      } else {
        identical(entry, corrected[i])
      }
    }

    @follow(other, swapped, @moves_of(followers[done..]))
  }

  followers
}

fn Ledger.follow(edit self, at: Int, calls: [Call], freed: [Move]) {
  require 0 <= at < @current.entries.size
  proved require calls.is_empty() or shorthand.can_be_called(calls)
  claim has_followed((old self).current.entries[at], @current.entries[at], calls)
  claim differs_only_at(old self, self, at)

  if calls.is_empty() { return @revise(at, :struck) }
  @revise(at, :alteration(dealing.deal(calls, self, freed)))
}

// It makes just these calls, or is struck out if there are none, and Undo would put it back.
spec fn has_followed(was: Entry, now: Entry, calls: [Call]) -> Bool {
  calls_in(now.now.moves()) == calls
    and (now.now == was.now or dealing.gives(now.now.moves(), calls))
    and (now.now is :struck) == calls.is_empty()
    and (now == was or is_one_undo_from(was, now))
}

fn Ledger.moves_of(self, positions: [Int]) -> List<Move> {
  positions.flat_map(at => @current.entries[at].now.moves())
}

pub fn Ledger.undo(edit self, at: Int) {
  require 0 <= at < @current.entries.size
  claim @current.entries[at] == undone((old self).current.entries[at])
  claim differs_only_at(old self, self, at)

  // Each seam gets back just the cloth that this entry had taken from it.
  claim every place: Place {
    @spare(place) + @current.entries[at].now.used_at(place)
      == (old self).spare(place) + (old self).current.entries[at].now.used_at(place)
  }

  @current.entries[at].undo()
}

pub spec fn differs_only_at(was: Ledger, now: Ledger, at: Int) -> Bool {
  identical(now.cut, was.cut)
    and identical(now.past, was.past)
    and now.current.entries.size == was.current.entries.size
    and every i, entry in was.current.entries {
      i == at or identical(now.current.entries[i], entry)
    }
}

// Returns false, and changes nothing, if an entry has to be settled first.
pub fn Ledger.close_fitting(edit self) -> Bool {
  claim result
    == every at in 0..old @current.entries.size { not shortage.needs_settling(old self, at) }
  claim every place: Place { @spare(place) == (old self).spare(place) }
  claim if result {
    @past == old @past + [old @current] and @current == Fitting {}
  } else {
    identical(self, old self)
  }

  if not shortage.unsettled(self).is_empty() { return false }
  @past.push(replace(edit @current, Fitting {}))
  true
}

pub fn Ledger.can_reopen(self) -> Bool {
  @current.entries.all(entry => entry.now is :struck) and not @past.is_empty()
}

// Takes back the closing of a fitting, so long as every entry in the next is struck out. Those
// move to its end.
pub fn Ledger.reopen_fitting(edit self) {
  spec is_allowed = not old @past.is_empty()
    and every entry in old @current.entries { entry.now is :struck }
  claim if is_allowed { history.is_reopened(old self, self) } else { identical(self, old self) }
  claim every place: Place { @spare(place) == (old self).spare(place) }

  // The fitting moves each seam as it did, so its girths stay too.
  claim if is_allowed and (old @past).last() is some(sewn) {
    every place: Place { let_out(@current, place) == let_out(sewn, place) }
  }

  if not @can_reopen() { return }
  var reopened = @past.pop() else return
  count = reopened.entries.size
  reopened.entries.append(@current.entries.map(entry => entry.moved_by(count)))
  @current = reopened
}

// The ledger as it stood at the end of a fitting, counting from 0.
pub fn Ledger.as_of(self, fitting: Int) -> Ledger {
  spec is_past = 0 <= fitting < @past.size
  claim if not is_past { identical(result, self) }
  claim if is_past {
    result.current == @past[fitting] and result.past == @past[..fitting]
  }

  claim every place: Place { result.cut_at(place) == @cut_at(place) }

  // A recalled fitting's figures count it and those before it, and nothing that was called since.
  claim every place: Place {
    if is_past {
      result.spare_before(place) == left_after(self, fitting, place)
        and result.spare(place) == left_after(self, fitting + 1, place)
    }
  }

  current = @past.get(fitting) else return self
  Ledger { cut: @cut, past: @past[..fitting], current }
}

// The spare cloth once the first `count` fittings had been sewn.
spec fn left_after(ledger: Ledger, count: Int, place: Place) -> Int {
  require 0 <= count <= ledger.past.size

  ledger.cut_at(place) - ledger.past[..count].sum(fitting => let_out(fitting, place))
}
