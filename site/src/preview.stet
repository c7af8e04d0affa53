// What a line would do if it were entered now, so that a slip or a shortage shows before it lands.
import ./bench
import ./calls
import ./ledger { Ledger }
import ./moves { Move, Sides }
import ./seams { Garment, Girth, Place }
import ./shortage
import ./shorthand { Name }

// `places` are those that the line names so far.
pub data Preview {
  headline: Text,
  detail: Text,
  places: List<Place> = [],
  is_short: Bool = false,
  has_girth: Bool = false,
}

// `corrected` is the position of the entry that the line would replace.
pub fn of(
  take ledger: Ledger,
  line: Str,
  waist_garment: Garment? = none,
  corrected: Int? = none,
) -> Preview? {
  if line.is_blank() { return none }

  // The line is entered in this copy of the ledger, just as Enter would do it.
  if corrected is some(at) { _ = ledger.correct(at, line, waist_garment: waist_garment) }
  landed = corrected else ledger.take_down(line, none, waist_garment: waist_garment)
  match ledger.current.entries[landed].now {
    :alteration(listed) => of_alteration(ledger, listed)
    :note(_) => Preview {
      headline: "A note for the bench",
      detail: "It goes on the sheet as it’s typed.",
    }
    else => of_unfinished(ledger, line, waist_garment)
  }
}

// `ledger` already has these moves.
fn of_alteration(ledger: Ledger, listed: [Move]) -> Preview {
  // A correction is warned of here, even if it's a later entry that will get the flag.
  flags = shortage.flags_if_latest(ledger, listed)
  phrases = calls.phrases_in(listed)
  dealt = phrases.filter_map(phrase => phrase.seams_text())
  cloth: List<Text> = match listed {
    _ if not flags.is_empty() => flags + dealt
    [only] => dealt + ["Leaves {ledger.spare_text(only.seam, only.sides)}"]
    else => dealt + ["There’s cloth for it"]
  }

  changes =
    Girth.all.flat_map(girth => bench.changes_in(listed, girth)).filter(it => it.amount != 0)
  Preview {
    headline: phrases.map(phrase => phrase.call.describe()).join(". "),
    detail: (cloth + changes.map(change => change.text())).join(" · "),
    places: listed.flat_map(move => move.sides.places(move.seam)),
    is_short: not flags.is_empty(),
    has_girth: not dealt.is_empty(),
  }
}

fn of_unfinished(ledger: Ledger, line: Str, waist_garment: Garment?) -> Preview? {
  stumble = try shorthand.stumble_in(line, waist_garment: waist_garment)
  typed = line.trim().lower_ascii()
  begun = names_beginning(typed)
  if stumble is :no_direction(name, sides) | :no_amount(name, sides) {
    next = if stumble is :no_amount(_, _) {
      "how much, such as 3/8"
    } else {
      "o to let out, or i to take in"
    }

    match name {
      :seam(seam) => return Preview {
        headline: "{seam.label}, {sides.label}",
        detail: "Has {ledger.spare_text(seam, sides)} · Next: {next}",
        places: sides.places(seam),
      }
      :girth(girth) if begun.is_empty() or is_just(girth, typed) => return Preview {
        headline: if girth.is_limb { "{girth.title}, {sides.label}" } else { girth.title },
        detail: "All round · Next: {next}",
        places: girth.seams().flat_map(seam => sides.places(seam)),
      }

      // "seat s" is on its way to the seat seam.
      :girth(_) => {}
    }
  }

  if begun.is_empty() {
    return Preview { headline: stumble.explain(), detail: "Enter keeps it word for word." }
  }

  Preview {
    headline: "Which seam?",
    detail: begun.map(it => "{it.code()} {it.title().lower_ascii()}").join(" · "),
  }
}

fn names_beginning(start: Str) -> List<Name> {
  shorthand.names.filter(
    name => name.code().starts_with(start) or name.title().lower_ascii().starts_with(start)
  )
}

fn is_just(girth: Girth, typed: Str) -> Bool {
  [girth.code, girth.label, girth.title].any(word => word.lower_ascii() == typed)
}
