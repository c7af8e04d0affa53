// Facts about adding up, which the proofs of several files use.
import ./seams { Seam }

pub proof fn of_pieces<T: Exact, U: Exact>(
  items: [T],
  piece: fn(T) -> List<U>,
  value: fn(U) -> Int,
) {
  claim items.flat_map(piece).sum(value) == items.sum(item => piece(item).sum(value))

  if items.size > 0 { of_pieces(items[..items.size - 1], piece, value) }
}

// If two figures agree at every seam but one, their totals differ by just what they do there.
pub proof fn differ_at(seam: Seam, first: fn(Seam) -> Int, second: fn(Seam) -> Int) {
  require every other: Seam { other == seam or first(other) == second(other) }
  claim Seam.all.sum(first) - first(seam) == Seam.all.sum(second) - second(seam)

  sum_differs_at(Seam.all, Int(seam), first, second)
}
