// What the apprentice is looking at.
import ./seams { Garment }
import ./shop

pub var garment = Garment.coat
pub var message = ""
var chosen: Int? = none

// The ledger that's on the screen.
pub live shown = shop.job.ledger
pub live entries = @shown.current.entries

// The newest entry is selected until another is chosen.
pub live selected: Int? = if @entries.is_empty() {
  none
} else {
  min(@chosen else Int.max_value(), @entries.size - 1)
}

pub fn say(text: Str) { @message = text }

pub fn show_plate(garment: Garment) { @garment = garment }

pub fn select(at: Int) {
  @chosen = at
  @message = ""
  if @entries[at].now.moves().first() is some(move) { show_plate(move.seam.garment) }
}

pub fn move_selection(step: Int) {
  at = @selected else return
  select((at + step).clamp(0, @entries.size - 1))
}

// Selects an entry that has just been made or changed, and reads it back.
pub fn report(at: Int) {
  select(at)
  say("No. {at + 1}. {@entries[at].now.describe()}")
}
