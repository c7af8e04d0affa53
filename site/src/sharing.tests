import ./helpers { ledger_of }
import ./inches { Length }
import ./shorthand

// The offers for the last line. The side seam has 3/4, the center back 1/2 and the front seam 3/8.
fn offered(lines: [Str]) -> List<Text> {
  ledger = ledger_of(lines)
  short = shortage.find(ledger, lines.size - 1) else panic("the last line is short")
  offers(ledger, short).map(offer => shorthand.spell(:alteration(offer.parts)))
}

test "the nearest neighbor is offered first, and an even spread last" {
  expect offered(["ss o 1"])
    == ["ss o 3/4, cb o 1/4", "ss o 3/4, fs o 1/4", "ss o 3/8, cb o 5/16, fs o 5/16"]
}

test "one side isn't shared with a center seam" {
  expect offered(["ss l o 1"]) == ["ss l o 3/4, fs l o 1/4", "ss l o 5/8, fs l o 3/8"]
}

test "a neighbor offers only what other entries have left on its poorer side" {
  expect offered(["cb o 3e", "fs r o q", "ss o 1"]) == ["ss o 3/4, cb o 1/8, fs o 1/8"]
}

expect offered(["ss l o 3q", "ss l o q"]) == ["fs l o 1/4"]
expect offered(["ss o 2"]) == [] and offered(["cu o 2"]) == []
expect offered(["sh l o 5/8"]) == []

// README.md gives this as a limit. Shifting the first entry to the center back would make a share.
expect offered(["ss o 3/4", "ss l o 1/2"]) == []

test "left and right are shared differently if that's the only way" {
  expect offered(["ss l o 3q", "fs r o 3e", "cb o 3q"]) == ["cb o 1/2, fs l o 1/4, ss r o 1/4"]
  expect offered(["cb o 3e", "fs l o 3e", "ss r o 3q", "ss o h"])
    == ["cb o 1/8, ss l o 3/8, fs r o 3/8"]
  expect offered(["cb o 3e", "fs l o 3e", "ss r o 3q", "ss o 9/16"]) == []
}

test "a share is offered whenever the girth has the cloth, and taking it ends the shortage" {
  (seam, amount) = (each(Seam.all), each(1..=32))
  girth = seam.girth else return
  move = Move { seam, sides: :both, amount }
  ledger = ledger_of([shorthand.spell(:alteration([move]))])
  short = shortage.find(ledger, 0) else return
  cloth = Seam.all.sum(other => if other.girth == girth { Int(other.usual) } else { 0 })
  expect offers(ledger, short).is_empty() == (amount > cloth)
  for offer in offers(ledger, short) {
    var shared = copy ledger
    shared.revise(0, :alteration(offer.applied_to([move], short)))
    expect shortage.unsettled(shared) == []
    expect moves.gain_around(shared.current.moves(), girth) == 2 * amount
  }
}

// Sixteenths as cut: the center back, and then the side and front seams of the left and the right.
fn waist_cut_with(center: Length, left: (Length, Length), right: (Length, Length)) -> Ledger {
  var ledger = Ledger()
  for (side, (at_side, at_front)) in [(Side.left, left), (Side.right, right)] {
    ledger.set_cut(Place { seam: :center_back, side }, center)
    ledger.set_cut(Place { seam: :side_seam, side }, at_side)
    ledger.set_cut(Place { seam: :front_seam, side }, at_front)
  }

  ledger
}

test "however a waist's left and right differ, it's shared if each side has the cloth" {
  center: Length = each(0, 1)
  left: (Length, Length) = (each(0, 1, 3), each(0, 2))
  right: (Length, Length) = (each(0, 1, 3), each(0, 2))
  (on_left, on_right) = (left.0 + left.1, right.0 + right.1)
  on_both = center + min(on_left, on_right)
  for (place, cloth) in [("ss l", on_left), ("fs r", on_right), ("ss", on_both), ("cb", on_both)] {
    for amount in 1..=7 {
      var ledger = waist_cut_with(center, left, right)
      at = ledger.take_down("{place} o {amount}/16", none)
      short = shortage.find(ledger, at) else continue
      expect offers(ledger, short).is_empty() == (amount > cloth)
      if amount > cloth { expect most_between_them(ledger, short) == cloth }
      for choice in 0..offers(ledger, short).size {
        var shared = copy ledger
        expect take_offer(edit shared, at, choice)
        expect shortage.unsettled(shared) == []
        expect Side.all.map(side => moves.gain(shared.current.moves(), :coat_waist, side))
          == [if place == "fs r" { 0 } else { amount }, if place == "ss l" { 0 } else { amount }]
      }
    }
  }
}

test "where a girth and a named seam use one seam, it's the girth's part that's shared" {
  var ledger = ledger_of(["ha l o 3/8", "fa r o 1/4", "ha o 1/8, sleeves o 1/4"])
  expect take_offer(edit ledger, 2, 0) and shortage.unsettled(ledger) == []
  expect shorthand.spell(ledger.current.entries[2].now) == "ha o 1/8, sleeve o 1/4"
}

test "a girth with no share can give just the most that it's said to" (used: [u8; 6]) {
  girth = each(Girth.all)
  var suit = Ledger()
  for i, seam in girth.seams() {
    for side in Side.all {
      length = used[2 * i + if seam.is_center() { 0 } else { Int(side) }] % 10
      suit.set_cut(Place { seam, side }, length)
    }
  }

  var ledger = copy suit
  _ = ledger.take_down("{girth.code} o 4", none)
  short = shortage.find(ledger, 0) else panic("no girth has 4 inches")
  most = shortage.most_for(ledger, 0, short.move.origin else panic("it's a girth's")).all_round
  for amount in [most, most + if girth.is_limb { 1 } else { 2 }] {
    ledger = copy suit
    _ = ledger.take_down("{girth.code} o {inches.spell(amount)}", none)
    _ = take_offer(edit ledger, 0, 0)
    expect shortage.short_entries(ledger).is_empty() == (amount == most)
  }
}

test "however the cut is changed after a call, no two offers take the same cloth" (cut: [u8; 6]) {
  girth = each(Girth.all)
  for name in [girth.code] + girth.seams().map(seam => seam.code) {
    for (side, sixteenths) in [("", 4), ("", 8), ("", 14), ("l", 2), ("r", 6)] {
      var ledger = ledger_of(["{name} {side} o {sixteenths}/16"])
      for i, seam in girth.seams() {
        for it in Side.all {
          length = cut[2 * i + if seam.is_center() { 0 } else { Int(it) }] % 6
          ledger.set_cut(Place { seam, side: it }, length)
        }
      }

      short = shortage.find(ledger, 0) else continue
      places = girth.seams().flat_map(seam => Sides.both.places(seam))
      taken = offers(ledger, short).map(it => places.map(place => moves.used_at(it.parts, place)))
      expect taken.all(cloth => taken.count(it => it == cloth) == 1)
    }
  }
}
