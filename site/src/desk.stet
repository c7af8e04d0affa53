// What the apprentice is looking at.
import locale
import ./book { Job }
import ./lopsided
import ./moves { Move }
import ./seams { Garment }
import ./sharing { Offer }
import ./shop
import ./shortage { Shortage }

// One of the sheets of paper that can lie on the worktable.
pub type Leaf = plate(Garment) | bench | cloth | crib

pub const leaves: List<Leaf> = [
  :plate(:coat), :plate(:waistcoat), :plate(:trousers), :bench, :cloth, :crib,
]

pub var leaf = Leaf.plate(:coat)
pub var message = "Type a seam’s two letters, l or r, o or i for out or in, and the inches."
var recalled: Int? = none
var chosen: Int? = none
var chosen_offer = 0

pub live plate: Garment? = if @leaf is :plate(garment) { garment } else { none }

// The ledger as of the fitting that's on the screen.
pub live shown = shop.job.ledger.as_of(@recalled else shop.job.ledger.past.size)
pub live is_recalling = @shown.past.size < shop.job.ledger.past.size
pub live entries = @shown.current.entries

live date = if @shown.current.day is some(day) { ", {locale.date(day)}" } else { "" }
pub live fitting_name = "Fitting {@shown.past.size + 1}{@date}"

// The newest entry is selected until another is chosen.
pub live selected: Int? = if @entries.is_empty() {
  none
} else {
  min(@chosen else Int.max_value(), @entries.size - 1)
}

pub live unsettled = shortage.unsettled(@shown)

// These three are about the selected entry.
pub live short: Shortage? = if @selected is some(at) { shortage.find(@shown, at) } else { none }

pub live offers: List<Offer> = if @short is some(short) {
  sharing.offers(@shown, short)
} else {
  []
}

pub live offer_index = @chosen_offer.floor_mod(max(1, @offers.size))

pub fn choose_offer(index: Int) { @chosen_offer = index }

pub fn say(text: Str) { @message = text }

pub fn say_out_of_date() {
  say("Nothing was done, since another tab has changed the order book.")
}

pub fn turn_to(leaf: Leaf) { @leaf = leaf }

pub fn turn_by(step: Int) {
  at = leaves.find(@leaf) else panic("every leaf is listed")
  @leaf = leaves[(at + step).floor_mod(leaves.size)]
}

// The plates follow the calling, but someone who's reading another leaf is left on it.
pub fn follow(garment: Garment) {
  if @leaf is :plate(_) { @leaf = :plate(garment) }
}

pub fn recall(fitting: Int) {
  if fitting < 0 { return say("This is the first fitting.") }
  @recalled = if fitting < shop.job.ledger.past.size { fitting } else { none }
  @chosen = none
  say(if @is_recalling { "{@fitting_name}, as it went to the bench." } else { "" })
}

pub fn select(at: Int) {
  @chosen = at
  @chosen_offer = 0
  @message = ""
  if @entries[at].now.moves().first() is some(move) { follow(move.seam.garment) }
}

pub fn move_selection(step: Int) {
  at = @selected else return
  select((at + step).clamp(0, @entries.size - 1))
}

pub fn select_unsettled() {
  // Only the current fitting can be settled.
  if @is_recalling { recall(shop.job.ledger.past.size) }
  after = @selected else -1
  next = @unsettled.first_where(at => at > after) else @unsettled.first()
  select(next else return say("There’s nothing to settle."))
}

// Selects an entry that has just been made or changed, and reads it back.
pub fn report(at: Int) {
  @recalled = none
  select(at)
  say("No. {at + 1}. {@entries[at].now.describe()}")
}

// Reads back an entry of a job that isn't on the screen, where its flags can't be seen.
pub fn report_elsewhere(job: Job, at: Int) {
  say("No. {at + 1} for {job.customer}. {job.ledger.current.entries[at].now.describe()}")
  flags = shortage.flags(job.ledger, at)
  if not flags.is_empty() { say("{@message} It needs settling: {flags.join(", ")}.") }
}

// `was` has the entry's moves before the undo.
pub fn report_undo(at: Int, was: [Move]) {
  report(at)
  for other in lopsided.unmatched_partners(@shown.current, at) {
    say("{@message} It doesn’t match no. {other + 1}, so the sides differ.")
  }

  tell_of_repeats(at, was)
}

fn tell_of_repeats(at: Int, was: [Move]) {
  for repeat in lopsided.repeats(@shown.current, at, was) {
    which = if repeat.sides == :both { "each" } else { "the {repeat.sides.label}" }
    say("{@message} With no. {repeat.at + 1}, {which} side is altered twice.")
  }
}

// `followed` has the positions of the mirrors that the correction changed.
pub fn report_correction(at: Int, was: [Move], followed: [Int]) {
  report(at)
  tell_of_repeats(at, was)
  for other, entry in @entries {
    if followed.has(other) {
      say("{@message} Its mirror, no. {other + 1}, was {how_it_followed(other)}.")
    } else if entry.mirrors == at and entry.now is not :struck {
      say("{@message} Its mirror, no. {other + 1}, was left as it was.")
    }
  }
}

fn how_it_followed(at: Int) -> Text {
  if @entries[at].now is :struck { return "struck out" }
  flags = shortage.flags(@shown, at)
  if flags.is_empty() { return "corrected too" }
  "corrected too, and needs settling: {flags.join(", ")}"
}
