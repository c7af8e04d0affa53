import random
import ./helpers { ledger_of }
import ./moves { GirthCall }
import ./seams { Girth }

fn of(girth: Girth, sides: Sides, amount: moves.Amount) -> Call {
  :girth(GirthCall { girth, sides, amount })
}

fn written(listed: [Move]) -> Text {
  listed.map(move => "{move.seam.code} {move.amount}").join(", ")
}

fn from_usual(calls: [Call]) -> Text { written(deal(calls, Ledger(), [])) }

expect from_usual([of(:coat_waist, :both, -16)]) == "ss -8"
expect from_usual([of(:coat_chest, :both, 32)]) == "ua 8, bl 6, fe 2"
expect from_usual([of(:seat, :both, 40)]) == "st 12, hp 8"
expect from_usual([of(:sleeve, :left, 9), of(:sleeve, :both, 4)]) == "ha 8, fa 1, ha 1, fa 3"
expect from_usual([of(:knee, :both, 3), of(:knee, :left, -5)]) == "il 2, ol 1, il -3, ol -2"
expect from_usual([of(:knee, :right, 16)]) == "il 10, ol 6"

test "a named seam takes its cloth before a girth that was called ahead of it" {
  named = Move { seam: :side_seam, sides: :both, amount: 8 }
  expect from_usual([of(:coat_waist, :both, 16), :seam(named)]) == "ss 4, cb 4, ss 8"
}

table codes_in_order(girth: Girth) -> Str {
  :coat_chest      => "ua bl fe"
  :coat_waist      => "ss cb fs"
  :waistcoat_waist => "ws wb wf"
  :trouser_waist   => "tb ts"
  :seat            => "st hp"
  :sleeve          => "ha fa"
  :knee            => "il ol"
}

// The rule for a girth's seams, followed a sixteenth at a time. Each goes to the first seam that
// can give it, but a knee's seams take turns, and one that none can give goes on the first.
fn deal_slowly(call: GirthCall, edit spare: Map<Place, Int>) -> List<Move> {
  var parts = List<Move>(), turn = 0
  for code in codes_in_order(call.girth).split(' ') {
    seam = Seam.all.first_where(it => it.code == code) else panic("it's a seam's code")
    parts.push(Move { seam, sides: call.sides, amount: 0 })
  }

  step = if call.amount > 0 { 1 } else { -1 }
  for _ in 0..call.amount.abs() / if call.girth is :sleeve | :knee { 1 } else { 2 } {
    waiting = List.filled_by(parts.size, i => (turn + i) % parts.size)
    at = waiting.first_where(
      i => step < 0 or call.sides.places(parts[i].seam).all(place => spare[place] > 0)
    ) else 0
    parts[at].amount += step
    for place in call.sides.places(parts[at].seam) { spare[place] -= step }
    if call.girth == :knee { turn = at + 1 }
  }

  parts.filter(part => part.amount != 0)
}

test "whatever cloth there is, a line is dealt as the slow model deals it" (seed: u64) {
  var dice = random.new(seed), spare = Map<Place, Int>(), calls = List<Call>()
  girth = each(Girth.all)
  var ledger = ledger_of([girth.seams().map(seam => "{seam.code} o 3/16").join(", ")])
  for place in girth.seams().flat_map(seam => Sides.both.places(seam)) {
    length = dice.below(16)
    ledger.set_cut(place, length)
    spare[place] = length - 3
  }

  for _ in 0..=dice.below(3) {
    seam = girth.seams()[dice.below(girth.seams().size)]
    sides = Sides.all[dice.below(3)]
    amount = (1 + dice.below(20)) * if dice.below(4) == 0 { -1 } else { 1 }
    calls.push(match dice.below(3) {
      0 => :seam(Move { seam, sides: if seam.is_center() { :both } else { sides }, amount })
      _ if girth.is_limb => of(girth, sides, amount)
      else => of(girth, :both, 2 * amount)
    })
  }

  dealt = deal(calls, ledger, [])
  for call in calls {
    :seam(move) = call else continue
    for place in move.sides.places(move.seam) { spare[place] -= move.amount }
  }

  var expected = List<Move>()
  for call in calls {
    match call {
      :seam(move) => expected.push(move)
      :girth(girth_call) => expected.append(deal_slowly(girth_call, edit spare))
    }
  }

  expect dealt.map(move => Move { ..move, origin: none }) == expected
}
