// The shorthand is a seam, a side, a direction and an amount, as in "ss l o 1/4" or "ssloq".
// The direction may come first, as it's spoken: "let out the left side seam 1/4".
// A girth may stand in place of the seam, as in "chest o 1".
// Commas join several calls into one entry, and a line that starts with "note" is for the bench.
import ./calls { Call, calls_in }
import ./entry { Entry, Reading }
import ./inches
import ./ledger { Ledger }
import ./moves { GirthCall, Move, Sides }
import ./seams { Garment, Girth, Seam }

part proofs/shorthand

// What a line says. Its girths have no seams until it's dealt.
pub type Heard = alteration(List<Call>) | note(Text) | unread(Text)

pub type Name = seam(Seam) | girth(Girth)

pub fn Name.title(self) -> Text {
  match self {
    :seam(seam) => seam.label
    :girth(girth) => girth.title
  }
}

pub fn Name.code(self) -> Text {
  match self {
    :seam(seam) => seam.code
    :girth(girth) => girth.code
  }
}

// How far a phrase could be read.
pub type Stumble =
  | no_seam
  | no_waist_garment
  | no_direction(Name, Sides)
  | no_amount(Name, Sides)
  | one_sided_center(Seam)
  | one_sided_body(Girth)
  | odd_amount(Girth)

// In each of these lists, a word comes before any shorter one that it starts with.
const side_words: List<(Text, Sides)> = [("left", :left), ("right", :right), ("both", :both)]
const side_letters: List<(Text, Sides)> = [("l", :left), ("r", :right), ("b", :both)]

// Only a hem goes lengthwise.
table Way | sign: Int | is_lengthwise: Bool {
  outward | 1         | false
  inward  | -1        | false
  down    | 1         | true
  up      | -1        | true
}

const spoken_ways: List<(Text, Way)> = [
  ("let out", :outward), ("take in", :inward), ("let down", :down), ("take up", :up),
]

const short_ways: List<(Text, Way)> = [
  ("out", :outward), ("o", :outward), ("+", :outward), ("in", :inward), ("i", :inward),
  ("-", :inward), ("down", :down), ("d", :down), ("up", :up), ("u", :up),
]

pub const names = Seam.all.map(seam => Name.seam(seam)) + Girth.all.map(girth => Name.girth(girth))

const whole_names = names.map(name => (name.title().lower_ascii(), name))
  + [(Text("centre back"), Name.seam(:center_back))]

const codes = names.map(name => (name.code(), name))

// "waist" alone is read as the waist of `waist_garment`, which waist.stet chooses.
pub fn read(line: Str, waist_garment: Garment? = none) -> Heard {
  // No line is refused or dropped, and one that can't be read is kept word for word.
  claim if result is :unread(words) { words == line }

  // A note keeps all that follows its first word, but for the blanks at each end.
  claim (result is :note(_)) == is_note(line)
  claim if result is :note(words) { words == line.trim().bytes[5..].trim() }

  // Any calls that are written out in the shorthand are read as just those calls.
  claim every listed: List<Call> {
    if can_be_called(listed) and spells(line, listed) and not is_note(line) {
      result == :alteration(listed)
    }
  }

  claim if result is :alteration(listed) { can_be_called(listed) }

  if note_in(line) is some(words) { return :note(words) }
  :alteration(read_calls(line, waist_garment) catch _ { return :unread(line) })
}

spec fn is_note(line: Str) -> Bool {
  start = line.trim().lower_ascii()
  start.starts_with("note ") or start.starts_with("note: ")
}

// Why a line isn't an alteration, if it isn't.
pub fn stumble_in(line: Str, waist_garment: Garment? = none) -> Stumble? {
  _ = read_calls(line, waist_garment) catch stumble { return stumble }
  none
}

fn note_in(line: Str) -> Str? {
  (first, some(rest)) = line.trim().cut(' ') else return none
  if first.lower_ascii() is "note" | "note:" { rest.trim() } else { none }
}

fn read_calls(line: Str, waist_garment: Garment?) -> List<Call> {
  claim every listed: List<Call> {
    if can_be_called(listed) and spells(line, listed) { succeeds and result == listed }
  }

  claim if succeeds { can_be_called(result) }

  var found = List<Call>()
  for phrase in line.lower_ascii().split(',') {
    invariant found.size <= line.lower_ascii().parts(',').size
      and _rest.remaining() == line.lower_ascii().parts(',')[found.size..]
    invariant every listed: List<Call> {
      if can_be_called(listed) and spells(line, listed) { found == listed[..found.size] }
    }

    found.push(read_call(phrase, waist_garment))
  }

  found
}

fn read_call(phrase: Str, waist_garment: Garment?) -> Call {
  claim every call: Call {
    if is_callable(call) and phrase.trim() == spelled_call(call) { succeeds and result == call }
  }

  claim if succeeds { is_callable(result) }

  var rest = phrase.trim()
  leading_way = eat(edit rest, spoken_ways)

  // A cutter says "left side seam" as readily as "side seam, left".
  leading_side = eat_side_word(edit rest)
  var name = eat_name(edit rest) else eat_waist(edit rest, waist_garment)
  sides = leading_side else eat_side(edit rest) else Sides.both
  if sides != :both {
    if name is :seam(seam) and seam.is_center() { fail Stumble.one_sided_center(seam) }
    if name is :girth(girth) and not girth.is_limb { fail Stumble.one_sided_body(girth) }
  }

  way = leading_way else eat_way(edit rest) else fail Stumble.no_direction(name, sides)
  if way.is_lengthwise {
    if name == :girth(:sleeve) { name = :seam(:cuff) }
    if not (name is :seam(seam) and seam.is_hem()) { fail Stumble.no_direction(name, sides) }
  }

  length = inches.read(rest) else fail Stumble.no_amount(name, sides)

  // "let out she" is a word that was broken off, and not an eighth on the shoulders.
  is_broken_off = leading_way is not none and rest == "e" and not phrase.trim().ends_with(" e")
  if length == 0 or is_broken_off { fail Stumble.no_amount(name, sides) }
  amount = way.sign * length
  match name {
    :seam(seam) => :seam(Move { seam, sides, amount })
    :girth(girth) if not girth.is_limb and length % 2 != 0 => fail Stumble.odd_amount(girth)
    :girth(girth) => :girth(GirthCall { girth, sides, amount })
  }
}

fn eat_side_word(edit rest: Str) -> Sides? {
  claim every call: Call {
    if old rest == spelled_call(call) { result is none and rest == old rest }
  }

  var after = without_the(rest)
  sides = try eat(edit after, side_words)
  rest = after
  sides
}

fn without_the(text: Str) -> Str {
  if text == "the" { "" } else { (text.strip_prefix("the ") else return text).trim() }
}

fn eat_name(edit rest: Str) -> Name? {
  claim every call: Call {
    if old rest == spelled_call(call) { result == name_in(call) and rest == from_side(call) }
  } by {
    only_its_name_fits(old rest, call)
    what_follows_the_name(old rest, call)
  }

  rest = without_the(rest)
  (word, name) =
    whole_names.first_where(((word, _)) => rest.starts_with(word)) else return eat(edit rest, codes)

  rest = without_plural(try rest.strip_prefix(word))
  name
}

fn eat_waist(edit rest: Str, waist_garment: Garment?) -> Name {
  after = rest.strip_prefix("waist") else fail Stumble.no_seam

  // "waistcoat" isn't the waist.
  if after.starts_with("c") { fail Stumble.no_seam }
  garment = waist_garment else fail Stumble.no_waist_garment
  rest = without_plural(after)
  :girth(garment.waist())
}

fn without_plural(after_name: Str) -> Str { (after_name.strip_prefix("s") else after_name).trim() }

fn eat_side(edit rest: Str) -> Sides? {
  claim every call: Call {
    if old rest == from_side(call) {
      (result else Sides.both) == call.sides() and rest == from_direction(call)
    }
  }

  // The "l" of "let out" isn't the left.
  if rest.starts_with("let ") { return none }
  eat_side_word(edit rest) else eat(edit rest, side_letters)
}

fn eat_way(edit rest: Str) -> Way? {
  claim every call: Call {
    if old rest == from_direction(call) {
      result == (if call.amount() > 0 { Way.outward } else { Way.inward })
        and rest == inches.spelled(call.amount().abs())
    }
  }

  eat(edit rest, spoken_ways) else eat(edit rest, short_ways)
}

// Takes the first of the words that fits off the front of `rest`, and returns its meaning.
fn eat<T: Copy>(edit rest: Str, words: [(Text, T)]) -> T? {
  (word, meaning) = try words.first_where(((word, _)) => rest.starts_with(word))
  rest = (try rest.strip_prefix(word)).trim()
  meaning
}

// Writes a reading as a line that makes the same calls.
pub fn spell(reading: Reading) -> Text {
  claim if reading is :alteration(listed) and can_be_called(calls_in(listed)) {
    every waist_garment: Garment? {
      read(result, waist_garment: waist_garment) == :alteration(calls_in(listed))
    }
  }

  claim if reading is :note(words) and not words.trim().is_empty() {
    read(result) is :note(again) and again == words.trim()
  }

  claim if reading is :unread(words) { result == words }

  match reading {
    :alteration(listed) => spell_calls(calls_in(listed))
    :note(words) => "note {words}"
    :unread(words) => words
    :struck => ""
  }
}

// An entry's first words, with the garment named if they said "waist" alone.
pub fn first_line(entry: Entry) -> Text {
  if entry.first_waist_garment is not none
      and read(entry.first_words, waist_garment: entry.first_waist_garment) is :alteration(listed) {
    return spell_calls(listed)
  }

  entry.first_words
}

// Correcting an entry, and pressing Enter on what comes up, leaves its meaning as it was.
pub proof fn respelling_changes_nothing(ledger: Ledger, line: Str, waist_garment: Garment?) {
  claim read(
    spell(ledger.reading_of(line, waist_garment: waist_garment)),
    waist_garment: waist_garment,
  ) == read(line, waist_garment: waist_garment)
}

pub fn spell_calls(listed: [Call]) -> Text {
  claim if not listed.is_empty() { spells(result, listed) and not is_note(result) }

  phrases = listed.map(spell_call)
  proof joined_phrases_spell(phrases, listed)
  phrases.join(", ")
}

// A girth has its whole name, since nobody learns its code from the plates.
fn spell_call(call: Call) -> Text {
  claim result == spelled_call(call)

  name: Text = match call {
    :seam(move) => move.seam.code
    :girth(round) => round.girth.title.lower_ascii()
  }

  side = match call.sides() {
    :left => "l "
    :right => "r "
    :both => ""
  }

  direction = if call.amount() > 0 { "o" } else { "i" }
  "{name} {side}{direction} {inches.spell(call.amount().abs())}"
}

pub fn Stumble.explain(self) -> Text {
  match self {
    :no_seam => "No seam could be made out."
    :no_waist_garment => "Which waist? Name its garment, or enter it while that plate is showing."
    :no_direction(name, _) => "{name.title()}, but out or in?"
    :no_amount(name, _) => "{name.title()}, but by how much? It takes from 1/16 to 4 inches."
    :one_sided_center(seam) => "{seam.label} is on the center, so it has no left or right."
    :one_sided_body(girth) => "{girth.title} goes all round the body, so it has no left or right."
    :odd_amount(girth) =>
      "{girth.title} is halved between the sides, so it can’t take an odd number of sixteenths."
  }
}

pub spec fn can_be_called(listed: [Call]) -> Bool {
  not listed.is_empty() and every call in listed { is_callable(call) }
}

spec fn is_callable(call: Call) -> Bool {
  if call is :seam(move) { move.amount != 0 and move.origin is none } else { true }
}

spec fn spells(line: [u8], listed: [Call]) -> Bool {
  phrases = line.lower_ascii().parts(',')
  phrases.size == listed.size
    and every i, call in listed { phrases[i].trim() == spelled_call(call) }
}

spec fn name_in(call: Call) -> Name {
  match call {
    :seam(move) => :seam(move.seam)
    :girth(round) => :girth(round.girth)
  }
}

spec fn spelled_name(name: Name) -> [u8] {
  match name {
    :seam(seam) => seam.code.bytes
    :girth(girth) => girth.title.lower_ascii().bytes
  }
}

spec fn spelled_call(call: Call) -> [u8] { spelled_name(name_in(call)) + " " + from_side(call) }

// These two are the end of that, from the side on and from the direction on.
spec fn from_side(call: Call) -> [u8] {
  match call.sides() {
    :left => "l ".bytes + from_direction(call)
    :right => "r ".bytes + from_direction(call)
    :both => from_direction(call)
  }
}

spec fn from_direction(call: Call) -> [u8] {
  (if call.amount() > 0 { "o " } else { "i " }).bytes + inches.spelled(call.amount().abs())
}
