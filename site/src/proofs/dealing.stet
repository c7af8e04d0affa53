// Lemmas for the proofs about a girth's seams.
part of dealing

proof fn one_to_a_seam(parts: [Move], call: GirthCall, ledger: Ledger, pending: [Move]) {
  spec in_order = call.girth.seams()

  require parts.size == in_order.size
    and every i, part in parts { part.seam == in_order[i] and part.sides == call.sides }

  claim is_covered(parts, ledger, pending)
    == every part in parts { part.amount <= alike(part.seam, call.sides, ledger, pending) }
  claim in_order.sum(seam => alike(seam, call.sides, ledger, pending))
    == parts.sum(part => alike(part.seam, call.sides, ledger, pending))

  prove every place: Place {
    parts.sum(move => move.used_at(place))
      == parts[0].used_at(place)
        + parts[1].used_at(place)
        + if parts.size == 3 { parts[2].used_at(place) } else { 0 }
  }

  prove every part in parts {
    every side: Side {
      if call.sides.has(side) {
        alike(part.seam, call.sides, ledger, pending)
          <= max(0, still_spare(Place { seam: part.seam, side }, ledger, pending))
      }
    }
  }
}

proof fn gives_the_call(parts: [Move], call: GirthCall) {
  require every part in parts { part.seam.girth == call.girth and part.sides == call.sides }
  require parts.sum(part => part.amount) == call.each_side()
  claim gives(parts, [:girth(call)])
}
