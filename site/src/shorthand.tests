import test_tabs { css }
import ./driving { call, entries, girths, open_fresh }
import ./first_reader
import ./helpers { named_moves }

fn one(seam: Seam, sides: Sides, amount: moves.Amount) -> Heard {
  :alteration([:seam(Move { seam, sides, amount })])
}

fn round(girth: Girth, sides: Sides, amount: moves.Amount) -> Heard {
  :alteration([:girth(GirthCall { girth, sides, amount })])
}

test "an alteration can be typed tersely or as it's spoken" {
  line = each(
    "ssloq",
    "ss l o 1/4",
    " SS L+.25 ",
    "side seam left let out 1/4",
    "Left side seam out ¼\"",
  )
  expect read(line) == one(:side_seam, :left, 4)
}

test "with no side, both are meant" {
  expect read(each("ss i 3e", "ss b i 3/8", "ss take in 3/8", "ss-3/8"))
    == one(:side_seam, :both, -6)
  expect read("ss let out h") == one(:side_seam, :both, 8)
  expect read("shoulder o e") == one(:shoulder, :both, 2)
}

test "only a hem goes up and down" {
  expect read("th r u 1 1/2") == one(:trouser_hem, :right, -24)
  expect read("cuff let down h") == one(:cuff, :both, 8)
  expect stumble_in("ss u h") == :no_direction(:seam(:side_seam), :both)
}

test "a line in spoken order reads as its shorthand does" {
  (spoken, short) = each(
    ("let out the side seams 1/4", "ss o 1/4"),
    ("centre back in 1/8", "cb i 1/8"),
    ("Take in the left side seam 3e", "ss l i 3/8"),
    ("take in both the hips e", "hp i 1/8"),
    ("let down cuff the right 1 1/2", "cu r d 1 1/2"),
    ("take up the trouser hems 1", "th u 1"),
    ("take up the th l e, the blades out q", "th l u 1/8, bl o 1/4"),
    ("let out ssq", "ss o 1/4"),
    ("take up the right sleeve 1/2", "cu r u 1/2"),
    ("sleeves down q", "cu d 1/4"),
    ("seat seam out 1/4", "st o 1/4"),
    ("let out the seat seams 1/4", "st o 1/4"),
    ("let out the left knee 3/16", "kn l o 3/16"),
  )
  expect read(spoken) == read(short) and read(short) is :alteration(_)
}

test "a line with anything doubtful in it is kept whole, and isn't half obeyed" {
  line = each(
    "  A touch off the Blade  ",
    "ss l o 1/4 maybe",
    "ss l o 1/4, and the rest",
    "ss l o 1/4,",
    "cb l o 1/4",
    "left ss r o 1/4",
    "ss l o 0",
    "ss l o an inch",
    "left side seam out a quarter",
    "ss l o quarter",
    "let out the chest half an inch",
    "ss l o half",
    "ss l o eighth",
    "ss l 1/4",
    "note",
    "notes on ss",
    "ss 1/4 in",
    "take up the",
    "let out the e",
    "let out she",
    "take up the side seams 1/4",
    "take in the side seams out 1/4",
    "let out 1/4 the side seams",
    "sss o 1/4",
    "ss the o 1/4",
    "chest out 3/16",
    "left chest out 1/2",
    "chest out 4 1/8",
    "knee up 1",
    "these out 1/4",
  )
  expect read(line) == :unread(line)
}

test "a line in spoken order lands on its seam, and a doubtful one is kept word for word"
    with test_tabs {
  tab = open_fresh()
  call(tab, ["let out the side seams 1/4", "centre back in 1/8", "take up the right sleeve 1/2"])
  call(tab, ["seat seam out 1/4"])
  expect entries(tab) == [
    "Side seam, both sides: let out ¼ each",
    "Center back, both sides: take in ⅛ each",
    "Cuff, right: take up ½",
    "Seat seam, both sides: let out ¼ each",
  ]
  expect girths(tab) == ["Seat +½"]
  doubtful: List<Text> = ["chest out 3/16", "left chest out 1/2", "waist up 1", "ss 1/4 in"]
  for line in doubtful { call(tab, [line]) }
  expect tab.texts(css(".entry.unread q")) == doubtful
}

expect read("Note  Drop the right shoulder ") == :note("Drop the right shoulder")
expect read("NOTE: press it, ss l o 1/4  later") == :note("press it, ss l o 1/4  later")
expect stumble_in("zz") == :no_seam and stumble_in("ssloq") is none
expect stumble_in("ss r o") == :no_amount(:seam(:side_seam), :right)
expect stumble_in("cb l") == :one_sided_center(:center_back)

test "every seam, side and direction reads back from its shorthand" {
  (seam, sides) = (each(Seam.all), each(Sides.all))
  if seam.is_center() and sides != :both { return }
  amount = each(-19, 4)
  expect read(spell(:alteration([Move { seam, sides, amount }]))) == one(seam, sides, amount)
}

test "several moves read back from one line" (generated: List<Move>) {
  listed = named_moves(generated)
  if not listed.is_empty() {
    expect read(spell(:alteration(listed))) == :alteration(listed.map(move => Call.seam(move)))
  }
}

test "no typing can stop the reader" (start: Seam, rest: Text) {
  for line in ["{start.code} o {rest}", "let out the {rest}", rest] {
    expect Ledger().reading_of(line) is not :struck
  }
}

test "a line that could be read before girths and spoken order reads as it did" {
  set_time_limit(120s)
  seam = each(Seam.all)
  (gap, name) = (each("", " "), each(Text(seam.code), Text(seam.label)))
  sides = [("", ""), ("left", ""), ("both", ""), ("", "l"), ("", "r"), ("", "b"), ("", "right")]
  var count = 0
  for (before, after) in sides {
    for way in [
      "let out", "out", "o", "+", "take in", "in", "i", "-", "let down", "d", "take up", "u",
    ] {
      for amount in ["e", "h", "1 1/2"] {
        line = [before, name, after, way, amount].join(gap)
        move = first_reader.read_move(line) else continue
        expect read(line, waist_garment: :coat) == :alteration([:seam(move)])
        count += 1
      }
    }
  }

  expect count > 40
}

test "a girth is called by its name, its plural or its code" {
  (girth, name, code) = each(
    (Girth.coat_chest, "chest", "cs"),
    (Girth.coat_waist, "coat waist", "cw"),
    (Girth.waistcoat_waist, "waistcoat waist", "ww"),
    (Girth.trouser_waist, "trouser waist", "tw"),
    (Girth.seat, "seat", "se"),
    (Girth.sleeve, "sleeve", "sl"),
    (Girth.knee, "knee", "kn"),
  )
  for line in ["{name} in 3/8", "take in the {name}s 3/8", "{code}i3e", "{code} b - .375"] {
    expect read(line) == round(girth, :both, -6)
  }

  expect spell(Ledger().reading_of("{code}o4")) == "{name} o 4"
}

expect read("sleeve r o 1/16") == round(:sleeve, :right, 1)
expect stumble_in("seat r o 1") == :one_sided_body(:seat)
expect stumble_in("take in the chest 1/16") == :odd_amount(:coat_chest)
expect names.all(name => names.count(other => other.code() == name.code()) == 1)

test "the waist alone is that of the garment that's given, and is unread with none" {
  line = each("waist in 1", "take in the waists 1", "waisti1")
  expect Garment.all.map(garment => read(line, waist_garment: garment)) == [
    round(:coat_waist, :both, -16),
    round(:waistcoat_waist, :both, -16),
    round(:trouser_waist, :both, -16),
  ]
  expect read(line) == :unread(line) and stumble_in("ssoq, {line}") == :no_waist_garment
}

expect stumble_in("waistcoat in 1", waist_garment: :coat) == :no_seam

// README.md gives these as limits.
expect read("take in the cuffs 1/2") == read("cu up 1/2")
expect Ledger().reading_of("shoe") == Ledger().reading_of("sh o 1/8")
expect moves.gain_around(Ledger().reading_of("take in the hips 1").moves(), :seat) == -32
