// What a line would do if it were entered now, so that a slip or a shortage shows before it lands.
import ./bench
import ./inches
import ./ledger { Ledger }
import ./moves { Move, Sides }
import ./seams { Girth, Place, Seam, Side }
import ./shortage
import ./shorthand

// `places` are those that the line names so far.
pub data Preview { headline: Text, detail: Text, places: List<Place> = [], is_short: Bool = false }

pub fn of(ledger: Ledger, line: Str) -> Preview? {
  if line.is_blank() { return none }
  match ledger.reading_of(line) {
    :alteration(listed) => of_alteration(ledger, line, listed)
    :note(_) => Preview {
      headline: "A note for the bench",
      detail: "It goes on the sheet as it’s typed.",
    }
    else => of_unfinished(ledger, line)
  }
}

fn of_alteration(take ledger: Ledger, line: Str, listed: [Move]) -> Preview {
  at = ledger.take_down(line, none)
  flags = shortage.flags(ledger, at)
  cloth = match listed {
    _ if not flags.is_empty() => flags.join(" · ")
    [only] => "Leaves {ledger.spare_text(only.seam, only.sides)}"
    else => "There’s cloth for it"
  }

  changes =
    Girth.all.flat_map(girth => bench.changes_in(listed, girth)).filter(it => it.amount != 0)
  Preview {
    headline: listed.map(move => move.describe()).join(". "),
    detail: ([cloth] + changes.map(change => change.text())).join(" · "),
    places: listed.flat_map(move => move.sides.places(move.seam)),
    is_short: not flags.is_empty(),
  }
}

fn of_unfinished(ledger: Ledger, line: Str) -> Preview? {
  stumble = try shorthand.stumble_in(line)
  if stumble is :no_direction(:seam(seam), sides) | :no_amount(:seam(seam), sides) {
    next = if stumble is :no_amount(_, _) {
      "how much, such as 3/8"
    } else {
      "o to let out, or i to take in"
    }

    return Preview {
      headline: "{seam.label}, {sides.label}",
      detail: "Has {ledger.spare_text(seam, sides)} · Next: {next}",
      places: sides.places(seam),
    }
  }

  begun = seams_beginning(line.trim().lower_ascii())
  if begun.is_empty() {
    return Preview { headline: stumble.explain(), detail: "Enter keeps it word for word." }
  }

  Preview {
    headline: "Which seam?",
    detail: begun.map(it => "{it.code} {it.label.lower_ascii()}").join(" · "),
  }
}

fn seams_beginning(start: Str) -> List<Seam> {
  Seam.all.filter(
    seam => seam.code.starts_with(start) or seam.label.lower_ascii().starts_with(start)
  )
}
