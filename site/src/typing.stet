// The line that's being typed. Enter always takes it, whatever it says.
import locale
import ./desk
import ./preview
import ./report
import ./seams { Garment, Place }
import ./shop
import ./shorthand
import ./waist

// What was open when a line or a correction was begun. A correction may also begin with words that
// were saved with a waist garment.
pub data Start { job: Int, plate: Garment?, waist_garment: Garment? = none }

// `set_aside` is whatever was half typed when the correction began, and `offered` took its place.
pub data Correction {
  start: Start,
  sewn_before: Int,
  at: Int,
  first_words: Text,
  set_aside: Text,
  offered: Text,
}

pub var line = ""
pub var correction: Correction? = none

var line_start = Start { job: 0, plate: none }
live start = @correction?.start else @line_start

// The plate that the line's own words have turned to.
var turned_to: Garment? = none

// A line belongs to the job where it was begun, even if another has been opened since.
live job_id = if @correction is none and not @line.is_blank() { @start.job } else { shop.open_id }
pub live job = shop.job_for(@job_id)

live waist_garment = waist.garment_for(
  @line,
  desk.plate,
  kept: @start.waist_garment,
  plate_before: @start.plate,
  turned_to: @turned_to,
)

// The single keys only work while there's nothing that they could be a part of.
pub live is_idle = @line.is_empty() and @correction is none

pub live is_unfinished = not @line.is_blank() or @correction is not none

pub live foreseen =
  preview.of(@job.ledger, @line, waist_garment: @waist_garment, corrected: @correction?.position())

fn sewn_count() -> Int { shop.job.ledger.past.sum(fitting => fitting.entries.size) }

// Where the entry is now, since a reopening puts it after entries that had been sewn. It's none if
// its fitting has been closed meanwhile in another tab, or the whole book replaced.
pub fn Correction.position(self) -> Int? {
  at = @at + @sewn_before - sewn_count()
  is_there = @start.job == shop.job.id
    and shop.job.ledger.current.entries.get(at)?.first_words == @first_words
  if is_there { at } else { none }
}

pub fn Correction.number(self) -> Int { (@position() else @at) + 1 }

pub fn begin_line() {
  @turned_to = none
  if @correction is none { @line_start = Start { job: shop.open_id, plate: desk.plate } }
}

pub fn set_line(text: Str) {
  if @line.is_blank() { begin_line() }
  @line = text
  desk.say("")
  if not waist.lets_plate_turn(text) { return }
  place = @foreseen?.places.last() else return
  @turned_to = place.seam.garment
  desk.follow(place.seam.garment)
}

pub fn delete_last() { _ = @line.pop() }

// Starts the line for someone who points at a seam, unless they've already started one.
pub fn begin_at(place: Place) {
  side = if place.seam.is_center() { "" } else { "{place.side.letter} " }
  if @is_idle { set_line("{place.seam.code} {side}") }
  focus()
}

pub fn focus() {
  Window.focus("line")
  if not @line.is_empty() { Window.place_caret("line", @line) }
}

pub fn enter() {
  if not @line.is_blank() {
    if @correction is some(correction) { correct(correction, @line) } else { take_down(@line) }
  }

  @line = ""
  end_correction()
}

fn take_down(typed: Str) {
  at = shop.take_down(@job_id, typed, locale.local_date(Clock.now()), @waist_garment)
  if @job.id == shop.job.id {
    desk.show_changed(at, report.of_entry(@job.ledger, at))
  } else {
    desk.say(report.of_entry_elsewhere(@job, at))
  }

  turn_back_if_unread(at)
}

// A remark may begin like a seam, and the turn that it made would misplace the next "waist".
fn turn_back_if_unread(at: Int) {
  if @job.ledger.current.entries[at].now is :unread(_) and @start.plate is some(garment) {
    desk.follow(garment)
  }
}

fn correct(correction: Correction, typed: Str) {
  garment = @waist_garment
  if correction.position() is some(at) {
    was = @job.ledger.current.entries[at].now.moves()
    if shop.change_ledger(ledger => ledger.correct(at, typed, waist_garment: garment))
        is some(followed) {
      desk.show_changed(at, report.of_correction(@job.ledger, at, was, followed))
      return turn_back_if_unread(at)
    }
  }

  // The words are kept, in a form that won't be read as a second alteration on top of the first.
  take_down("Late correction to no. {correction.number()}: {typed}")
}

pub fn begin_correction(at: Int) {
  break_off_correction()
  entry = desk.entries[at]
  offered = if entry.now is :struck {
    shorthand.first_line(entry)
  } else {
    shorthand.spell(entry.now)
  }

  @correction = Correction {
    start: Start {
      job: shop.job.id,
      plate: desk.plate,
      waist_garment: waist.garment_to_keep(offered, entry.waist_garment()),
    },
    sewn_before: sewn_count(),
    at,
    first_words: entry.first_words,
    set_aside: @line,
    offered,
  }

  set_line(offered)
}

// Nobody has asked to drop this correction, so whatever was typed for it is kept to settle.
pub fn break_off_correction() {
  if @correction is some(correction) and @line != correction.offered and not @line.is_blank() {
    take_down("Unfinished correction to no. {correction.number()}: {@line}")
  }

  end_correction()
}

pub fn end_correction() {
  if @correction.take() is some(ended) { @line = ended.set_aside }
}
