import ./helpers { ledger_of }

fn sheet(lines: [Str]) -> List<Text> {
  fitting = ledger_of(lines).current
  Stage.all.flat_map(stage => steps(fitting, stage)).map(step => {
    numbers = step.numbers.map(number => "{number}").join(" ")
    "{step.seam.code} {step.sides.name} {step.amount} from {numbers}"
  })
}

test "the steps are in working order, whatever order they were called in" {
  expect sheet(["thih", "cuih", "shlie", "hm", "ssoq", "cbie"]) == [
    "cb both -2 from 6",
    "ss both 4 from 5",
    "sh left -2 from 3",
    "cu both -8 from 2",
    "th both -8 from 1",
  ]
}

test "a whole suit is worked from the coat's back to the trouser hems" {
  fitting = ledger_of([Seam.all.reversed().map(seam => "{seam.code} i e").join(", ")]).current
  in_turn = Garment.all.flat_map(garment => stages(fitting, garment))
  expect in_turn.map(stage => steps(fitting, stage).map(step => step.seam.code).join(" ")) == [
    "bl cb ss ua fs fe", "sh nk", "ha fa", "cu ch", "wb ws wf", "wt wh", "tb ts st hp", "il ol",
    "th",
  ]
}

expect stages(ledger_of(["cuih", "tboq", "ssoq"]).current, :coat) == [:coat_body, :coat_lengths]

test "entries on one seam are added up, and its sides are joined only if they agree" {
  expect sheet(["ssloq", "ssroq"]) == ["ss both 4 from 1 2"]
  expect sheet(["ssoq", "ssroe"]) == ["ss left 4 from 1", "ss right 6 from 1 2"]
  expect sheet(["ssloq", "ssliq"]) == ["ss both 0 from 1 2"]
  expect sheet([]) == []
}

test "the body's girths add both sides, and each sleeve stands alone" {
  fitting = ledger_of(["ssoq", "cboe", "fslie", "uarih", "haoq", "faloe", "tboh"]).current
  expect girth_changes(fitting, :coat).map(change => change.text())
    == ["Chest −½", "Waist +⅝", "Sleeve, left +⅜", "Sleeve, right +¼"]
}

// The claims take the table of seams on trust, so this says again which seam is in which girth.
test "each seam changes its own girth, and a hem, a shoulder or the neck changes none" {
  (codes, expected) = each(
    ("bl ua fe", "Coat Chest +½"),
    ("cb ss fs", "Coat Waist +½"),
    ("ha fa", "Coat Sleeve, left +¼; Coat Sleeve, right +¼"),
    ("wb ws wf", "Waistcoat Waist +½"),
    ("tb ts", "Trousers Waist +½"),
    ("st hp", "Trousers Seat +½"),
    ("il ol", "Trousers Knee, left +¼; Trousers Knee, right +¼"),
    ("sh nk cu ch wt wh th", ""),
  )

  for code in codes.split(' ') {
    fitting = ledger_of(["{code} o q"]).current
    changes =
      Garment.all.flat_map(garment => girth_changes(fitting, garment)).filter(it => it.amount != 0)
    expect changes.map(it => "{it.girth.garment.label} {it.text()}").join("; ") == expected
  }
}
