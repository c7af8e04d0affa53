// Where the numbered balloons go. They stand in a row above the pieces and a row below, each with
// a leader line to its seam.
import ./curves { Point }
import ./ledger { Ledger }
import ./patterns
import ./seams { Garment, Place, Seam, Side }
import ./shortage

const top_row = 42.0
const bottom_row = 572.0
const divide = 290.0  // A seam that's higher than this has its balloon in the top row.
const first_x = 26.0
const last_x = 594.0
const usual_pitch = 56.0

// `at` is the entry's position. The leader runs from `tip`, out to `elbow`, and on to `balloon`.
pub data Callout {
  at: Int,
  seam: Seam,
  amount: Int,
  is_short: Bool,
  tip: Point,
  elbow: Point,
  balloon: Point,
}

// The points are those for the right half of the plate, whichever side is asked for.
pub fn lay_out(ledger: Ledger, garment: Garment, side: Side) -> List<Callout> {
  wanted = garment.seams().flat_map(seam => at_place(ledger, Place { seam, side }))
  [top_row, bottom_row].flat_map(y => spread(wanted.filter(callout => callout.balloon.y == y)))
}

fn at_place(ledger: Ledger, place: Place) -> List<Callout> {
  curve = patterns.curves_of(place.seam)[0]
  (tip, clear) = (curve.beside(0.5, 0.0), curve.beside(0.5, 24.0))

  // A leader from a center seam keeps to its own half.
  elbow = Point { x: max(clear.x, 6.0), y: clear.y }
  balloon = Point { x: elbow.x, y: if tip.y < divide { top_row } else { bottom_row } }
  var found = List<Callout>()
  for at, entry in ledger.current.entries {
    amount = entry.now.used_at(place)
    if amount == 0 { continue }
    is_short = shortage.short_at(ledger, at, place) > 0
    found.push(Callout { at, seam: place.seam, amount, is_short, tip, elbow, balloon })
  }

  found
}

// Pushes the balloons of a row apart, and then back from the plate's edge. They keep their order,
// so that their leaders fan out.
fn spread(take row: List<Callout>) -> List<Callout> {
  row.sort_with((a, b) => a.balloon.x < b.balloon.x)
  pitch = min(usual_pitch, (last_x - first_x) / F64(max(1, row.size - 1)))
  var least = first_x, most = last_x
  for edit callout in row {
    callout.balloon.x = max(callout.balloon.x, least)
    least = callout.balloon.x + pitch
  }

  for i in reverse 0..row.size {
    row[i].balloon.x = min(row[i].balloon.x, most)
    most = row[i].balloon.x - pitch
  }

  row
}
