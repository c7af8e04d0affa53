// The shorthand is a seam, a side, a direction and an amount, as in "ss l o 1/4" or "ssloq".
// The direction may come first, as it's spoken: "let out the left side seam 1/4".
// Commas join several moves into one entry, and a line that starts with "note" is for the bench.
import ./entry { Reading }
import ./inches
import ./moves { Move, Sides }
import ./seams { Seam }

part proofs/shorthand

// How far a phrase could be read.
pub type Stumble =
  | no_seam
  | no_direction(Seam, Sides)
  | no_amount(Seam, Sides)
  | one_sided_center(Seam)

// In each of these lists, a word comes before any shorter one that it starts with.
const side_words: List<(Text, Sides)> = [("left", :left), ("right", :right), ("both", :both)]
const side_letters: List<(Text, Sides)> = [("l", :left), ("r", :right), ("b", :both)]

// Only a hem goes lengthwise.
table Way | sign: Int | is_lengthwise: Bool {
  outward | 1         | false
  inward  | -1        | false
  down    | 1         | true
  up      | -1        | true
}

const spoken_ways: List<(Text, Way)> = [
  ("let out", :outward), ("take in", :inward), ("let down", :down), ("take up", :up),
]

const short_ways: List<(Text, Way)> = [
  ("out", :outward), ("o", :outward), ("+", :outward), ("in", :inward), ("i", :inward),
  ("-", :inward), ("down", :down), ("d", :down), ("up", :up), ("u", :up),
]

const whole_names =
  Seam.all.map(seam => (seam.label.lower_ascii(), seam)) + [(Text("centre back"), Seam.center_back)]

const codes = Seam.all.map(seam => (Text(seam.code), seam))

pub fn read(line: Str) -> Reading {
  // No line is refused or dropped, and one that can't be read is kept word for word.
  claim result is not :struck
  claim if result is :unread(words) { words == line }

  // A note keeps all that follows its first word, but for the blanks at each end.
  claim (result is :note(_)) == is_note(line)
  claim if result is :note(words) { words == line.trim().bytes[5..].trim() }

  // Any moves that are written out in the shorthand are read as just those moves.
  claim every listed: List<Move> {
    if can_be_called(listed) and spells(line, listed) and not is_note(line) {
      result == :alteration(listed)
    }
  }

  claim if result is :alteration(listed) { can_be_called(listed) }

  if note_in(line) is some(words) { return :note(words) }
  :alteration(read_moves(line) catch _ { return :unread(line) })
}

spec fn is_note(line: Str) -> Bool {
  start = line.trim().lower_ascii()
  start.starts_with("note ") or start.starts_with("note: ")
}

// Why a line isn't an alteration, if it isn't.
pub fn stumble_in(line: Str) -> Stumble? {
  _ = read_moves(line) catch stumble { return stumble }
  none
}

fn note_in(line: Str) -> Str? {
  (first, some(rest)) = line.trim().cut(' ') else return none
  if first.lower_ascii() is "note" | "note:" { rest.trim() } else { none }
}

fn read_moves(line: Str) -> List<Move> {
  claim every listed: List<Move> {
    if can_be_called(listed) and spells(line, listed) { succeeds and result == listed }
  }

  claim if succeeds { can_be_called(result) }

  var found = List<Move>()
  for phrase in line.lower_ascii().split(',') {
    invariant found.size <= line.lower_ascii().parts(',').size
      and _rest.remaining() == line.lower_ascii().parts(',')[found.size..]
    invariant every listed: List<Move> {
      if can_be_called(listed) and spells(line, listed) { found == listed[..found.size] }
    }

    found.push(read_move(phrase))
  }

  found
}

fn read_move(phrase: Str) -> Move {
  claim every move: Move {
    if move.amount != 0 and phrase.trim() == spelled_move(move) { succeeds and result == move }
  }

  claim if succeeds { result.amount != 0 }

  var rest = phrase.trim()
  leading_way = eat(edit rest, spoken_ways)

  // A cutter says "left side seam" as readily as "side seam, left".
  leading_side = eat_side_word(edit rest)
  seam = eat_seam(edit rest) else fail Stumble.no_seam
  sides = leading_side else eat_side(edit rest) else Sides.both
  if seam.is_center() and sides != :both { fail Stumble.one_sided_center(seam) }
  way = leading_way else eat_way(edit rest) else fail Stumble.no_direction(seam, sides)
  if way.is_lengthwise and not seam.is_hem() { fail Stumble.no_direction(seam, sides) }
  length = inches.read(rest) else fail Stumble.no_amount(seam, sides)

  // "let out she" is a word that was broken off, and not an eighth on the shoulders.
  is_broken_off = leading_way is not none and rest == "e" and not phrase.trim().ends_with(" e")
  if length == 0 or is_broken_off { fail Stumble.no_amount(seam, sides) }
  Move { seam, sides, amount: way.sign * length }
}

fn eat_side_word(edit rest: Str) -> Sides? {
  claim every move: Move {
    if old rest == spelled_move(move) { result is none and rest == old rest }
  }

  var after = without_the(rest)
  sides = try eat(edit after, side_words)
  rest = after
  sides
}

fn without_the(text: Str) -> Str {
  if text == "the" { "" } else { (text.strip_prefix("the ") else return text).trim() }
}

fn eat_seam(edit rest: Str) -> Seam? {
  claim every move: Move {
    if old rest == spelled_move(move) { result == move.seam and rest == from_side(move) }
  } by {
    only_its_code_fits(old rest, move.seam)
  }

  rest = without_the(rest)
  (word, seam) =
    whole_names.first_where(((word, _)) => rest.starts_with(word)) else return eat(edit rest, codes)

  // A whole name may be plural.
  after = try rest.strip_prefix(word)
  rest = (after.strip_prefix("s") else after).trim()
  seam
}

fn eat_side(edit rest: Str) -> Sides? {
  claim every move: Move {
    if old rest == from_side(move) {
      (result else Sides.both) == move.sides and rest == from_direction(move)
    }
  }

  // The "l" of "let out" isn't the left.
  if rest.starts_with("let ") { return none }
  eat_side_word(edit rest) else eat(edit rest, side_letters)
}

fn eat_way(edit rest: Str) -> Way? {
  claim every move: Move {
    if old rest == from_direction(move) {
      result == (if move.amount > 0 { Way.outward } else { Way.inward })
        and rest == inches.spelled(move.amount.abs())
    }
  }

  eat(edit rest, spoken_ways) else eat(edit rest, short_ways)
}

// Takes the first of the words that fits off the front of `rest`, and returns its meaning.
fn eat<T: Copy>(edit rest: Str, words: [(Text, T)]) -> T? {
  (word, meaning) = try words.first_where(((word, _)) => rest.starts_with(word))
  rest = (try rest.strip_prefix(word)).trim()
  meaning
}

// Writes a reading as a line that reads back the same.
pub fn spell(reading: Reading) -> Text {
  claim if reading is :alteration(listed) and can_be_called(listed) { read(result) == reading }
  claim if reading is :note(words) and not words.trim().is_empty() {
    read(result) is :note(again) and again == words.trim()
  }

  claim if reading is :unread(words) { result == words }

  match reading {
    :alteration(listed) => spell_moves(listed)
    :note(words) => "note {words}"
    :unread(words) => words
    :struck => ""
  }
}

// Correcting an entry, and pressing Enter on what comes up, leaves its meaning as it was.
pub proof fn respelling_changes_nothing(line: Str) { claim read(spell(read(line))) == read(line) }

fn spell_moves(listed: [Move]) -> Text {
  claim if not listed.is_empty() { spells(result, listed) and not is_note(result) }

  phrases = listed.map(spell_move)
  proof joined_phrases_spell(phrases, listed)
  phrases.join(", ")
}

fn spell_move(move: Move) -> Text {
  claim result == spelled_move(move)

  direction = if move.amount > 0 { "o" } else { "i" }
  "{spell_place(move.seam, move.sides)} {direction} {inches.spell(move.amount.abs())}"
}

fn spell_place(seam: Seam, sides: Sides) -> Text {
  match sides {
    :left => "{seam.code} l"
    :right => "{seam.code} r"
    :both => seam.code
  }
}

pub fn Stumble.explain(self) -> Text {
  match self {
    :no_seam => "No seam could be made out."
    :no_direction(seam, _) => "{seam.label}, but out or in?"
    :no_amount(seam, _) => "{seam.label}, but by how much? It takes from 1/16 to 4 inches."
    :one_sided_center(seam) => "{seam.label} is on the center, so it has no left or right."
  }
}

pub spec fn can_be_called(listed: [Move]) -> Bool {
  not listed.is_empty() and every move in listed { move.amount != 0 }
}

spec fn spells(line: [u8], listed: [Move]) -> Bool {
  phrases = line.lower_ascii().parts(',')
  phrases.size == listed.size
    and every i, move in listed { phrases[i].trim() == spelled_move(move) }
}

spec fn spelled_move(move: Move) -> [u8] { move.seam.code.bytes + " " + from_side(move) }

// These two are the end of that, from the side on and from the direction on.
spec fn from_side(move: Move) -> [u8] {
  match move.sides {
    :left => "l ".bytes + from_direction(move)
    :right => "r ".bytes + from_direction(move)
    :both => from_direction(move)
  }
}

spec fn from_direction(move: Move) -> [u8] {
  (if move.amount > 0 { "o " } else { "i " }).bytes + inches.spelled(move.amount.abs())
}
