import ./helpers { ledger_of }

// The side seam is cut with 12 sixteenths on each side.
fn side_seams(ledger: Ledger) -> List<Int> {
  Side.all.map(side => ledger.spare(Place { seam: :side_seam, side }))
}

test "letting out uses spare cloth, and taking in gives it back" {
  expect side_seams(ledger_of([])) == [12, 12]
  expect side_seams(ledger_of(["ss o q", "ss r i h", "cb o e", "ss l oops"])) == [8, 16]
}

test "spare cloth carries over from one fitting to the next" {
  var ledger = ledger_of(["ss l o h"])
  expect ledger.close_fitting()
  expect ledger.take_down("ss o 3e", none) == 0
  expect side_seams(ledger) == [-2, 6] and side_seams(ledger.as_of(0)) == [4, 12]
}

test "undoing an early entry leaves the later ones standing" {
  var ledger = ledger_of(["ss l o q", "ss l o e"])
  _ = ledger.correct(0, "ss r o h")
  expect side_seams(ledger) == [10, 4]
  ledger.undo(0)
  expect side_seams(ledger) == [6, 12]
  ledger.undo(0)
  expect side_seams(ledger) == [10, 12] and ledger.current.entries.size == 2
}

test "a fitting can be reopened only while nothing stands in the next" {
  var ledger = ledger_of(["ss l o q"])
  expect ledger.close_fitting()
  ledger.reopen_fitting()
  expect ledger == ledger_of(["ss l o q"])
  expect ledger.close_fitting()
  line = each("hm", "note hm", "cb o e")
  _ = ledger.take_down(line, none)
  struck = ledger.take_down("cu u h", none)
  ledger.revise(struck, :struck)
  ledger.reopen_fitting()
  expect ledger.past.size == 1 and ledger.current.entries[0].first_words == line
}

test "a reopened fitting is as if it had never been finished, even two fittings back" {
  var finished = Ledger(), unbroken = Ledger()
  for index, day in ["2027-01-08", "2027-01-15", "2027-01-22"] {
    if index > 0 { expect finished.close_fitting() }
    call_a_pair(edit finished, day, is_struck: index > 0)
    call_a_pair(edit unbroken, day, is_struck: index > 0)
  }

  for _ in 0..2 { finished.reopen_fitting() }
  expect finished == unbroken and finished.current.day?.day == 8
  expect finished.close_fitting()
  call_a_pair(edit finished, "2027-01-29")
  expect finished.current.day?.day == 29
}

fn call_a_pair(edit ledger: Ledger, day: Str, is_struck: Bool = false) {
  at = ledger.take_down("ss l o e", time.Date.parse(day))
  its_mirror = ledger.take_down("ss r o e", none, mirrors: at)
  if is_struck {
    ledger.revise(at, :struck)
    ledger.undo(its_mirror)
  }
}

test "a fitting keeps the date of its first entry" {
  var ledger = Ledger()
  for day in ["2027-01-08", "2027-01-09"] { _ = ledger.take_down("hm", time.Date.parse(day)) }
  expect ledger.current.day?.day == 8
}

test "each of three fittings is recalled with the cloth that it came with and left" {
  var ledger = ledger_of(["ss l o q"])
  for line in ["ss o e", "ss r i h"] {
    expect ledger.close_fitting()
    _ = ledger.take_down(line, none)
  }

  expect [0, 1, 2].map(fitting => side_seams(ledger.as_of(fitting))) == [[8, 12], [6, 10], [6, 18]]
  expect ledger.as_of(1).spare_before(Place { seam: :side_seam, side: :left }) == 8
  expect ledger.as_of(each(-1, 2, 3)) == ledger
}

test "the ledger itself won't close a fitting that's short or unread" {
  lines = ["cb o e", each("ss r o 13/16", "hm")]
  var ledger = ledger_of(lines)
  expect not ledger.close_fitting()
  expect ledger == ledger_of(lines)
}

test "two girth calls that are alike stay two, so an unchanged correction changes nothing" {
  line = "chest o 1, chest o 1, ua i 1/8, sleeve l o 3/4"
  var ledger = ledger_of([line])
  ledger.set_cut(Place { seam: :underarm, side: :left }, 0)
  expect shorthand.spell(ledger.current.entries[0].now) == line
  before = ledger
  _ = ledger.correct(0, each(line, "cso1,cso1,uaie, let out the left sleeve 3q "))
  expect ledger == before
}

test "a correction with the same calls in another order is dealt afresh" {
  var ledger = ledger_of(["ha l o 1/4", "sl l o 1/2, cu l u 1/2"])
  ledger.revise(0, :struck)
  forearm = Place { seam: :forearm, side: :left }
  expect ledger.spare(forearm) == 0
  _ = ledger.correct(1, "cu l u 1/2, sl l o 1/2")
  expect ledger.spare(forearm) == 4
}
