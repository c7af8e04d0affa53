// What the apprentice is looking at.
import locale
import ./seams { Garment }
import ./sharing { Offer }
import ./shop
import ./shortage { Shortage }

// One of the sheets of paper that can lie on the worktable.
pub type Leaf = plate(Garment) | bench | cloth | crib

pub const leaves: List<Leaf> = [
  :plate(:coat), :plate(:waistcoat), :plate(:trousers), :bench, :cloth, :crib,
]

pub var leaf = Leaf.plate(:coat)
pub var message = "Type a seam’s two letters, l or r, o or i for out or in, and the inches."
var recalled: Int? = none
var chosen: Int? = none
var chosen_offer = 0

pub live plate: Garment? = if @leaf is :plate(garment) { garment } else { none }

// The ledger as of the fitting that's on the screen.
pub live shown = shop.job.ledger.as_of(@recalled else shop.job.ledger.past.size)
pub live is_recalling = @shown.past.size < shop.job.ledger.past.size
pub live entries = @shown.current.entries

live date = if @shown.current.day is some(day) { ", {locale.date(day)}" } else { "" }
pub live fitting_name = "Fitting {@shown.past.size + 1}{@date}"

// The newest entry is selected until another is chosen.
pub live selected: Int? = if @entries.is_empty() {
  none
} else {
  min(@chosen else Int.max_value(), @entries.size - 1)
}

pub live unsettled = shortage.unsettled(@shown)

// These three are about the selected entry.
pub live short: Shortage? = if @selected is some(at) { shortage.find(@shown, at) } else { none }

pub live offers: List<Offer> = if @short is some(short) {
  sharing.offers(@shown, short)
} else {
  []
}

pub live offer_index = @chosen_offer.floor_mod(max(1, @offers.size))

pub fn choose_offer(index: Int) { @chosen_offer = index }

pub fn say(text: Str) { @message = text }

pub fn say_out_of_date() {
  say("Nothing was done, since another tab has changed the order book.")
}

pub fn turn_to(leaf: Leaf) { @leaf = leaf }

pub fn turn_by(step: Int) {
  at = leaves.find(@leaf) else panic("every leaf is listed")
  @leaf = leaves[(at + step).floor_mod(leaves.size)]
}

// The plates follow the calling, but someone who's reading another leaf is left on it.
pub fn follow(garment: Garment) {
  if @leaf is :plate(_) { @leaf = :plate(garment) }
}

pub fn recall(fitting: Int) {
  if fitting < 0 { return say("This is the first fitting.") }
  @recalled = if fitting < shop.job.ledger.past.size { fitting } else { none }
  @chosen = none
  say(if @is_recalling { "{@fitting_name}, as it went to the bench." } else { "" })
}

pub fn select(at: Int) {
  @chosen = at
  @chosen_offer = 0
  @message = ""
  if @entries[at].now.moves().first() is some(move) { follow(move.seam.garment) }
}

pub fn move_selection(step: Int) {
  at = @selected else return
  select((at + step).clamp(0, @entries.size - 1))
}

pub fn select_unsettled() {
  // Only the current fitting can be settled.
  if @is_recalling { recall(shop.job.ledger.past.size) }
  after = @selected else -1
  next = @unsettled.first_where(at => at > after) else @unsettled.first()
  select(next else return say("There’s nothing to settle."))
}

// Selects an entry that has just been made or changed, and says these words of it.
pub fn show_changed(at: Int, words: Str) {
  @recalled = none
  select(at)
  say(words)
}
