import ./helpers { ledger_of }
import ./shorthand

// The offers for the last line. The side seam has 3/4, the center back 1/2 and the front seam 3/8.
fn offered(lines: [Str]) -> List<Text> {
  ledger = ledger_of(lines)
  short = shortage.find(ledger, lines.size - 1) else panic("the last line is short")
  offers(ledger, short).map(offer => shorthand.spell(:alteration(offer.parts)))
}

test "the nearest neighbor is offered first, and an even spread last" {
  expect offered(["ss o 1"])
    == ["ss o 3/4, cb o 1/4", "ss o 3/4, fs o 1/4", "ss o 3/8, cb o 5/16, fs o 5/16"]
}

test "one side isn't shared with a center seam" {
  expect offered(["ss l o 1"]) == ["ss l o 3/4, fs l o 1/4", "ss l o 5/8, fs l o 3/8"]
}

test "a neighbor offers only what other entries have left on its poorer side" {
  expect offered(["cb o 3e", "fs r o q", "ss o 1"]) == ["ss o 3/4, cb o 1/8, fs o 1/8"]
}

expect offered(["ss l o 3q", "ss l o q"]) == ["fs l o 1/4"]
expect offered(["ss o 2"]) == [] and offered(["cu o 2"]) == []
expect offered(["sh l o 5/8"]) == []

test "a share is offered whenever the girth has the cloth, and taking it ends the shortage" {
  (seam, amount) = (each(Seam.all), each(1..=32))
  girth = seam.girth else return
  called = Move { seam, sides: :both, amount }
  ledger = ledger_of([shorthand.spell(:alteration([called]))])
  short = shortage.find(ledger, 0) else return
  cloth = Seam.all.sum(other => if other.girth == girth { Int(other.usual) } else { 0 })
  expect offers(ledger, short).is_empty() == (amount > cloth)
  for offer in offers(ledger, short) {
    var shared = copy ledger
    shared.revise(0, :alteration(offer.applied_to([called], short)))
    expect shortage.unsettled(shared) == []
    expect moves.gain_around(shared.current.moves(), girth) == 2 * amount
  }
}
