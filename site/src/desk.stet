// What the apprentice is typing and looking at.
import locale
import ./seams { Garment }
import ./shop

pub var line = ""
pub var garment = Garment.coat
var chosen: Int? = none

// The ledger that's on the screen.
pub live shown = shop.job.ledger

// The newest entry is selected until another is chosen.
pub live selected: Int? = if @shown.current.entries.is_empty() {
  none
} else {
  min(@chosen else Int.max_value(), @shown.current.entries.size - 1)
}

pub fn set_line(text: Str) { @line = text }

pub fn show_plate(garment: Garment) { @garment = garment }

pub fn select(at: Int) {
  @chosen = at
  if @shown.current.entries[at].now.moves().first() is some(move) { show_plate(move.seam.garment) }
}

pub fn enter() {
  typed = replace(edit @line, "")
  if typed.is_blank() { return }
  today = locale.local_date(Clock.now())
  select(shop.change_ledger(ledger => ledger.take_down(typed, today)))
}
