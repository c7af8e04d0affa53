// What any key or click may do to the book. These are only for claims, and are never run.
import ./book { Book }
import ./entry { is_moved }
import ./ledger { Ledger }
import ./pairs
import ./shortage

pub spec fn is_kept(was: Ledger, now: Ledger) -> Bool {
  if is_reopened(was, now) { return true }
  keeps_entries(was, now)
    and (changes_one_entry_at_most(was, now)
      or any at in 0..was.current.entries.size { changes_only_entry_and_mirror(was, now, at) })
    and keeps_what_is_sewn(was, now)
    and sews_only_what_is_settled(was, now)
}

pub spec fn keeps_jobs(was: Book, now: Book) -> Bool {
  now.jobs.size >= was.jobs.size and every at, job in was.jobs {
    now.jobs[at].id == job.id
      and (identical(now.jobs[at].ledger, job.ledger) or is_kept(job.ledger, now.jobs[at].ledger))
  }
}

pub spec fn keeps_other_jobs(was: Book, now: Book, removed: Int) -> Bool {
  identical(now.jobs.filter(job => job.id != removed), was.jobs.filter(job => job.id != removed))
}

// No entry is dropped. Each stays in its fitting, under its number, with its first words.
spec fn keeps_entries(was: Ledger, now: Ledger) -> Bool {
  every index, fitting in was.past + [was.current] {
    every at, entry in fitting.entries { first_words(now, index, at) == entry.first_words }
  }
}

spec fn first_words(ledger: Ledger, fitting: Int, at: Int) -> Text? {
  (try (try (ledger.past + [ledger.current]).get(fitting)).entries.get(at)).first_words
}

pub spec fn changes_one_entry_at_most(was: Ledger, now: Ledger) -> Bool {
  if now.past.size != was.past.size { return true }
  every i, first in was.current.entries {
    every j, second in was.current.entries {
      i == j or now.current.entries.get(i) == first or now.current.entries.get(j) == second
    }
  }
}

pub spec fn changes_only_entry_and_mirror(was: Ledger, now: Ledger, at: Int) -> Bool {
  identical(now.past, was.past)
    and now.current.entries.size == was.current.entries.size
    and every other, entry in was.current.entries {
      other == at
        or identical(now.current.entries[other], entry)
        or pairs.matches(was.current, at, other)
    }
}

spec fn keeps_what_is_sewn(was: Ledger, now: Ledger) -> Bool { was.past.is_prefix_of(now.past) }

// The last sewn fitting is open again, with its own date and entries. After those come all of the
// next one's, in order, and each is struck out. Nothing else moves or renumbers an entry.
pub spec fn is_reopened(was: Ledger, now: Ledger) -> Bool {
  sewn = was.past.last() else return false
  count = sewn.entries.size
  now.past + [sewn] == was.past
    and now.current.day == sewn.day
    and now.current.entries.size == count + was.current.entries.size
    and now.current.entries[..count] == sewn.entries
    and every at, entry in was.current.entries {
      entry.now is :struck and is_moved(entry, now.current.entries[count + at], count)
    }
}

// No fitting goes to be sewn with a seam let out too far, or with a line that's still unread.
spec fn sews_only_what_is_settled(was: Ledger, now: Ledger) -> Bool {
  if now.past.size <= was.past.size { return true }
  now.past == was.past + [was.current]
    and shortage.stays_within_cloth(was)
    and every entry in was.current.entries { entry.now is not :unread(_) }
}
