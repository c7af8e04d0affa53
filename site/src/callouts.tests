import ./helpers { ledger_of }

const diameter = 30.0

fn are_clear(placed: [Callout]) -> Bool {
  every a in placed {
    first_x - 0.1 <= a.balloon.x <= last_x and every b in placed {
      a.at == b.at or a.balloon.y != b.balloon.y or (a.balloon.x - b.balloon.x).abs() >= diameter
    }
  }
}

test "each entry gets a balloon on its own plate and side, clear of the others" (
  drawn: [Seam; 19],
) {
  var ledger = Ledger()
  for seam in drawn { _ = ledger.take_down("{seam.code} o e", none) }
  for garment in Garment.all {
    placed = lay_out(ledger, garment, :left)
    expect placed.size == drawn.count(seam => seam.garment == garment) and are_clear(placed)
  }
}

test "nineteen balloons fit in a row, even from the seam at the plate's edge" {
  ledger = ledger_of(["haloe"; 19])
  expect are_clear(lay_out(ledger, :coat, :left)) and lay_out(ledger, :coat, :right).is_empty()
}
