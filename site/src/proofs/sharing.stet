// Lemmas for the proofs about offers.
part of sharing

proof fn side_has_enough(ledger: Ledger, short: Shortage, parts: [Move], side: Side, alone: Sides) {
  require has_cloth(ledger, short, parts) and alone != :both and alone.has(side)
  claim given_on(parts, side) <= cloth_in_center(ledger, short) + cloth_for(ledger, short, alone)

  given_by_seams(parts, side)
  prove every seam: Seam {
    if seam.is_center() {
      asked_of(parts, Place { seam, side: :left }) == asked_of(parts, Place { seam, side: :right })
    }
  }

  sum_le(
    Seam.all,
    seam => asked_of(parts, Place { seam, side }),
    seam => (if seam.is_center() { can_move(ledger, short, seam, :both) } else { 0 })
      + can_move(ledger, short, seam, alone),
  )
}

proof fn given_by_seams(parts: [Move], side: Side) {
  claim given_on(parts, side) == Seam.all.sum(seam => asked_of(parts, Place { seam, side }))

  last = parts.last() else return
  rest = parts[..parts.size - 1]
  given_by_seams(rest, side)

  sums.differ_at(
    last.seam,
    seam => asked_of(parts, Place { seam, side }),
    seam => asked_of(rest, Place { seam, side }),
  )
}

proof fn gains_the_same(parts: [Move], move: Move) {
  require gives_the_girth(parts, move)
  claim every girth: Girth {
    every side: Side { girth_from(parts, girth, side) == move.gain(girth, side) }
  }
}
