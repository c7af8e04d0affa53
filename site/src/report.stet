// What the page says of an entry that has just been made or changed, and of its mirrors.
import ./book { Job }
import ./ledger { Ledger }
import ./lopsided
import ./moves { Move }
import ./shortage

pub fn of_entry(ledger: Ledger, at: Int) -> Text {
  "No. {at + 1}. {ledger.current.entries[at].now.describe()}"
}

// The job isn't on the screen, so the entry's flags can't be seen.
pub fn of_entry_elsewhere(job: Job, at: Int) -> Text {
  flags = shortage.flags(job.ledger, at)
  warning = if flags.is_empty() { "" } else { " It needs settling: {flags.join(", ")}." }
  "No. {at + 1} for {job.customer}. {job.ledger.current.entries[at].now.describe()}{warning}"
}

// `was` has the entry's moves before the undo.
pub fn of_undo(ledger: Ledger, at: Int, was: [Move]) -> Text {
  var sentences: List<Text> = [of_entry(ledger, at)]
  for other in lopsided.unmatched_partners(ledger.current, at) {
    sentences.push("It doesn’t match no. {other + 1}, so the sides differ.")
  }

  (sentences + of_repeats(ledger, at, was)).join(" ")
}

// `followed` has the positions of the mirrors that the correction changed.
pub fn of_correction(ledger: Ledger, at: Int, was: [Move], followed: [Int]) -> Text {
  var sentences: List<Text> = [of_entry(ledger, at)] + of_repeats(ledger, at, was)
  for other, entry in ledger.current.entries {
    if followed.has(other) {
      sentences.push("Its mirror, no. {other + 1}, was {how_it_followed(ledger, other)}.")
    } else if entry.mirrors == at and entry.now is not :struck {
      sentences.push("Its mirror, no. {other + 1}, was left as it was.")
    }
  }

  sentences.join(" ")
}

fn how_it_followed(ledger: Ledger, at: Int) -> Text {
  if ledger.current.entries[at].now is :struck { return "struck out" }
  flags = shortage.flags(ledger, at)
  if flags.is_empty() { return "corrected too" }
  "corrected too, and needs settling: {flags.join(", ")}"
}

fn of_repeats(ledger: Ledger, at: Int, was: [Move]) -> List<Text> {
  lopsided.repeats(ledger.current, at, was).map(repeat => {
    which = if repeat.sides == :both { "each" } else { "the {repeat.sides.label}" }
    "With no. {repeat.at + 1}, {which} side is altered twice."
  })
}
