// Which garment "waist" means when a line says it alone, and not as in "coat waist". That's the
// line's *waist garment*. Other files only carry it from here to the reader and the book.
import ./seams { Garment }
import ./shorthand

// `showing` is the plate that's showing now, which is none on any other sheet. `kept` is the
// garment that was saved with these words, if they're an entry's. While a line is being typed,
// `plate_before` showed when it was begun, and `turned_to` is where its own words last turned.
pub fn garment_for(
  line: Str,
  showing: Garment?,
  kept: Garment? = none,
  plate_before: Garment? = none,
  turned_to: Garment? = none,
) -> Garment? {
  if kept is not none { return kept }
  if turned_to is none or turned_to != showing { return showing }

  // The line has turned the plate. That counts in "tb o e, waist in 1", which names a seam first.
  // It doesn't in a remark such as "slack at the waist", which only begins like a sleeve.
  is_remark = is_in(line.cut(',').0) and not is_reached_in(line)
  if is_remark { plate_before } else { showing }
}

// A garment is only kept with words that say "waist".
pub fn garment_to_keep(line: Str, waist_garment: Garment?) -> Garment? {
  if is_in(line) { waist_garment } else { none }
}

// Typing turns the plate to the seam that's named, unless that would change which waist is meant.
// "th" is the trouser hem, but it may be the start of "the waist".
pub fn lets_plate_turn(line: Str) -> Bool {
  not is_reached_in(line) and not line.lower_ascii().ends_with("th")
}

// These aren't "waist" alone. The waistcoat's waist comes first, since the coat's is a part of it.
const named_waists = [Garment.waistcoat, :coat, :trousers].map(garment => garment.waist().title)
const longer_names = (named_waists + [Garment.waistcoat.label]).map(name => name.lower_ascii())

// Whether a line says "waist" alone, anywhere.
pub fn is_in(line: Str) -> Bool {
  var rest = line.lower_ascii()
  for name in longer_names { rest = rest.replace(name, " ") }
  rest.contains("waist")
}

// Whether the reader gets as far as that word, with nothing unreadable before it.
fn is_reached_in(line: Str) -> Bool { shorthand.stumble_in(line) == :no_waist_garment }
