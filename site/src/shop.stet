// The saved order book, and which of its jobs this tab has open.
import storage
import time
import ./book { Book, Job }
import ./ledger { Ledger }
import ./seams { Garment }

// A fitting can't be called again once the customer has left, so it has to outlast a crash.
live saved = storage.slot("book", book.samples(), area: :unsent)

// Each tab has its own job open, so that one can't send another's typing to the wrong customer.
// It keeps that through a reload, and only a new tab goes by the one that was opened last.
live last_opened = storage.slot("last opened", 1)
live opened_here = storage.slot("opened here", 1, area: :session)
pub var open_id = @opened_here.found else @last_opened.value

task keep_first_job {
  if @opened_here.found is none { open(@open_id) }
}

pub live is_unreadable = @saved.is_unreadable
pub live is_unsaved = @saved.has_failed
pub live jobs = @saved.value.jobs
pub live job = job_for(@open_id)

// The job that was open has been removed, and the first is shown until one is chosen.
pub live is_standing_in = @job.id != @open_id

pub fn job_for(id: Int) -> Job { @jobs[@saved.value.position_of(id)] }

// Every change is made here, to the book that's stored, which may be newer than the one shown.
fn change_book<R: Owned>(change: pure fn(edit Book) -> R) -> R {
  @saved.change(stored => apply(edit stored, change))
}

fn apply<R: Owned>(edit stored: Book, change: pure fn(edit Book) -> R) -> R {
  spec was = stored
  answer = change(edit stored)
  book_changed(proof_only(was), proof_only(stored))
  answer
}

// This does nothing, but lets a claim in app.stet see each change to the book.
fn book_changed(_was: ProofOnly<Book>, _now: ProofOnly<Book>) {}

// Returns none, and changes nothing, unless the open job is still saved as this tab shows it.
pub fn change_ledger<R: Owned>(change: pure fn(edit Ledger) -> R) -> R? {
  (id, seen) = (@open_id, @job.ledger)
  change_book(it => it.change_ledger(id, seen, change))
}

pub fn take_down(id: Int, line: Str, today: time.Date?, waist_garment: Garment?) -> Int {
  change_book(it => it.take_down(id, line, today, waist_garment: waist_garment))
}

pub fn open(id: Int) {
  @open_id = id
  @opened_here.set(id)
  @last_opened.set(id)
}

pub fn add(customer: Str, cloth: Str) -> Int { change_book(it => it.add(customer, cloth)) }

pub fn rename(id: Int, customer: Str, cloth: Str) {
  change_book(it => it.rename(id, customer, cloth))
}

pub fn remove(id: Int) { change_book(it => it.remove(id)) }
