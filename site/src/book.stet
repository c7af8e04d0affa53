// The order book has a job for each customer, and is all that the page saves.
import json { Json }
import time
import ./history
import ./ledger { Ledger }
import ./seams { Garment }

pub data Job { key id: Int, customer: Text, cloth: Text, ledger: Ledger }

// Other files can change a book only through the methods here, whose claims say what each leaves
// alone.
pub type Book { pub readonly jobs: List<Job>, next_id: Int } where not jobs.is_empty()

Job is Json
pub Book is Json

// Another tab may have removed the job, and then the first one stands in.
pub fn Book.position_of(self, id: Int) -> Int {
  claim if @jobs.any(job => job.id == id) { @jobs[result].id == id }

  @jobs.find_where(job => job.id == id) else 0
}

// Returns none if another tab has removed the job, or changed its ledger from the one that was
// seen.
pub fn Book.change_ledger<R: Owned>(
  edit self,
  id: Int,
  seen: Ledger,
  change: pure fn(edit Ledger) -> R,
) -> R? {
  // Nothing is touched but the suit that the apprentice was looking at, as it was shown.
  claim @jobs.size == old @jobs.size
  claim every at, job in old @jobs {
    (job.id == id and job.ledger == seen) or identical(@jobs[at], job)
  }

  claim history.keeps_jobs(old self, self)
  claim (result is none) == every job in old @jobs { job.id != id or job.ledger != seen }

  at = try @jobs.find_where(job => job.id == id and job.ledger == seen)
  apply(edit @jobs[at].ledger, change)
}

// A line always lands. If its job has been removed, it's kept in the first, in a form that won't be
// read as an alteration.
pub fn Book.take_down(
  edit self,
  id: Int,
  line: Str,
  today: time.Date?,
  waist_garment: Garment? = none,
) -> Int {
  spec is_removed = every job in old @jobs { job.id != id }
  claim @jobs.size == old @jobs.size
  claim every at, job in old @jobs {
    job.id == id or (is_removed and at == 0) or identical(@jobs[at], job)
  }

  claim history.keeps_jobs(old self, self)
  claim is_removed or any job in @jobs {
    job.id == id and job.ledger.current.entries.get(result)?.first_words == line
  }

  edit job = @jobs[@position_of(id)]
  words = if job.id == id { Text(line) } else { "For a removed customer: {line}" }
  apply(edit job.ledger, ledger => ledger.take_down(words, today, waist_garment: waist_garment))
}

fn apply<R: Owned>(edit ledger: Ledger, change: pure fn(edit Ledger) -> R) -> R {
  claim history.is_kept(old ledger, ledger)

  spec was = ledger
  answer = change(edit ledger)
  ledger_changed(proof_only(was), proof_only(ledger))
  answer
}

// This does nothing, but lets a claim in app.stet see each change to a ledger.
fn ledger_changed(_was: ProofOnly<Ledger>, _now: ProofOnly<Ledger>) {}

pub fn Book.add(edit self, customer: Str, cloth: Str) -> Int {
  claim @jobs.size == old @jobs.size + 1 and identical(@jobs[..old @jobs.size], old @jobs[..])

  @jobs.push(Job { id: @next_id, customer, cloth, ledger: Ledger() })
  @next_id += 1
  @next_id - 1
}

pub fn Book.rename(edit self, id: Int, customer: Str, cloth: Str) {
  claim @jobs.size == old @jobs.size
  claim every at, job in old @jobs {
    @jobs[at].id == job.id and identical(@jobs[at].ledger, job.ledger)
  }

  edit job = @jobs[@jobs.find_where(it => it.id == id) else return]
  job.customer = customer
  job.cloth = cloth
}

// The last job stays, so that there's always somewhere for a line to land.
pub fn Book.remove(edit self, id: Int) {
  claim identical(@jobs.filter(job => job.id != id), (old @jobs).filter(job => job.id != id))

  at = @jobs.find_where(job => job.id == id) else return
  if @jobs.size > 1 { _ = @jobs.remove(at) }
}

// A first visit opens in the middle of a fitting, so that there's something to try each key on.
pub fn samples() -> Book {
  var suit = Ledger()
  first_day = time.Date.parse("2026-12-11")
  for line in ["ss o 3/8", "sh r i 1/4", "cu i 1/2", "ws o 1/4", "tb o 1/2", "th i 3/4"] {
    _ = suit.take_down(line, first_day)
  }

  if not suit.close_fitting() { panic("the first sample fitting has nothing to settle") }
  for line in [
    "nk i 1/4",
    "ha r o 1/8",
    "st o 1/4",
    "shade off the left lapel",
    "ua i 1/8",
    "ss o 5/8",
  ] {
    _ = suit.take_down(line, none)
  }

  jobs: List<Job> = [
    Job { id: 1, customer: "Mr. Ashworth", cloth: "Gray flannel, 13 oz", ledger: suit },
    Job { id: 2, customer: "Dr. Okafor", cloth: "Navy hopsack, 11 oz", ledger: Ledger() },
  ]

  Book { jobs, next_id: 3 }
}
