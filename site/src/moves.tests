const left_side = Move { seam: :side_seam, sides: :left, amount: 4 }

test "a girth counts each side that moves, and only its own seams" {
  moves = [
    left_side,
    Move { seam: :center_back, sides: :both, amount: 3 },
    Move { seam: :front_seam, sides: :right, amount: -1 },
    Move { seam: :underarm, sides: :both, amount: 8 },
    Move { seam: :trouser_side, sides: :both, amount: 16 },
  ]

  expect gain(moves, :coat_waist, :left) == 7 and gain(moves, :coat_waist, :right) == 2
  expect gain_around(moves, :coat_waist) == 9 and gain_around(moves, :coat_chest) == 16
  expect gain_around([], :coat_waist) == 0
}

expect left_side.mirrored().describe() == "Side seam, right: let out ¼"

expect Move { seam: :cuff, sides: :both, amount: -8 }.describe()
  == "Cuff, both sides: take up ½ each"

test "a seam has its own code, and its neighbors are in the same garment" (seam: Seam) {
  expect Seam.all.count(other => other.code == seam.code) == 1
  expect seam.neighbors().all(other => other.garment == seam.garment)
  expect seam.neighbors().is_empty() == (seam.girth is none)
}
