// An entry is one thing that the cutter called, with its own history.
import json { Json }
import ./calls
import ./moves { Move }
import ./seams { Garment, Place }

// What an entry is taken to mean.
pub type Reading = alteration(List<Move>) | note(Text) | unread(Text) | struck

pub fn Reading.moves(self) -> List<Move> {
  if self is :alteration(listed) { listed } else { [] }
}

pub fn Reading.used_at(self, place: Place) -> Int { moves.used_at(@moves(), place) }

pub fn Reading.describe(self) -> Text {
  match self {
    :alteration(listed) => calls.phrases_in(listed).map(phrase => "{phrase.describe()}.").join(" ")
    :note(_) => "Noted for the bench."
    :unread(_) => "Kept word for word, to settle afterward."
    :struck => "Struck out."
  }
}

type Garments = List<Garment?> where not it.is_empty()

// A line's waist garment is kept if it said "waist" alone. From the first line that did, every
// change adds one to `later_waist_garments`. They aren't stored with each reading, since that would
// make every entry larger or every save slower.
pub type Entry {
  pub readonly first_words: Text,  // This is the line as it was first typed.
  pub readonly now: Reading,
  pub readonly mirrors: Int?,  // This is the position of the entry that it was mirrored from.
  pub readonly first_waist_garment: Garment? = none,
  earlier: List<Reading>,  // Undo goes back through these.
  later_waist_garments: Garments? = none,
}
  // Whatever is done to an entry, its first words are kept.
  claim every method {
    @first_words == old @first_words and @first_waist_garment == old @first_waist_garment
  }
  // No method can leave a reading with another's garment, by changing one list without the other.
  claim every method { keeps_in_step(old self, self) }

// Once there are later garments, they grow and shrink with the readings, down to none.
spec fn keeps_in_step(was: Entry, now: Entry) -> Bool {
  (before, after) = (was.later_waist_garments?.size else 0, now.later_waist_garments?.size else 0)
  (before == 0 and after == 0) or after - before == now.earlier.size - was.earlier.size
}

Reading is Json

pub Entry is Json {
  first_words as "called"
  first_waist_garment as "plate"
  later_waist_garments as "later_plates"
}

pub fn Entry.new(
  first_words: Str,
  take reading: Reading,
  mirrors: Int? = none,
  waist_garment: Garment? = none,
) -> Entry {
  claim result.first_words == first_words and result.now == reading and result.mirrors == mirrors
  claim if reading == :unread(first_words) { result.waist_garment() == waist_garment }

  Entry {
    first_words,
    now: reading,
    mirrors,
    first_waist_garment: waist_garment,
    earlier: [:struck],
  }
}

// The one that's kept with an entry's unread words, or with its first if it's struck out.
pub fn Entry.waist_garment(self) -> Garment? {
  match @now {
    :unread(_) if @later_waist_garments is some(later) => later[later.size - 1]

    // An older book has none for its corrections.
    :unread(words) if words == @first_words => @first_waist_garment
    :struck => @first_waist_garment
    else => none
  }
}

pub fn Entry.revise(edit self, take reading: Reading, waist_garment: Garment? = none) {
  claim @now == reading

  // A change to the same reading would leave a step that Undo seems to ignore.
  if reading == @now { return }
  @earlier.push(replace(edit @now, reading))

  // Most entries never say "waist", and the browser's room for the book is limited.
  if waist_garment is none and @first_waist_garment is none and @later_waist_garments is none {
    return
  }

  var later: List<Garment?> = @later_waist_garments else []
  later.push(waist_garment)
  @later_waist_garments = later
}

pub fn Entry.can_undo(self) -> Bool { not @earlier.is_empty() }

pub fn Entry.undo(edit self) {
  @now = @earlier.pop() else return
  var later: List<Garment?> = @later_waist_garments else return
  _ = later.pop()
  @later_waist_garments = Garments.of(later)
}

// The entry as it is once it and its mirror have both moved `count` places down the list.
pub fn Entry.moved_by(self, count: Int) -> Entry {
  Entry { ..self, mirrors: @mirrors.map(at => at + count) }
}

// It has the same words and the same steps to undo, and still names the entry that it mirrors.
pub spec fn is_moved(was: Entry, now: Entry, count: Int) -> Bool {
  now.first_words == was.first_words
    and now.first_waist_garment == was.first_waist_garment
    and now.now == was.now
    and now.earlier == was.earlier
    and now.later_waist_garments == was.later_waist_garments
    and match (was.mirrors, now.mirrors) {
      (some(from), some(to)) => to == from + count
      else => now.mirrors == was.mirrors
    }
}

// It has the same words and mirrors the same entry, and one Undo would bring back its reading.
pub spec fn is_one_undo_from(was: Entry, now: Entry) -> Bool {
  now.first_words == was.first_words
    and now.first_waist_garment == was.first_waist_garment
    and now.mirrors == was.mirrors
    and now.earlier == was.earlier + [was.now]
    and undone(now) == was
}

pub proof fn undo_reverses_a_revision(entry: Entry, reading: Reading, waist_garment: Garment?) {
  require reading != entry.now
  claim undone(revised(entry, reading, waist_garment)) == entry
}

// These two let a claim name an entry as it would be afterward.
pub fn revised(take entry: Entry, reading: Reading, waist_garment: Garment?) -> Entry {
  entry.revise(reading, waist_garment: waist_garment)
  entry
}

pub fn undone(take entry: Entry) -> Entry {
  entry.undo()
  entry
}

test "undo steps back through an entry's readings, and last of all strikes it out" {
  var entry = Entry("ease it", :unread("ease it"))
  entry.revise(:note("ease it"))
  entry.revise(:note("ease it"))
  entry.undo()
  expect entry.now == :unread("ease it")
  entry.undo()
  entry.undo()
  expect entry.now == :struck and not entry.can_undo() and entry.first_words == "ease it"
}
