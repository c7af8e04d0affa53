// The shorthand is a seam, a side, a direction and an amount, as in "ss l o 1/4" or "ssloq".
// Commas join several moves into one entry, and a line that starts with "note" is for the bench.
import ./entry { Reading }
import ./inches
import ./moves { Move, Sides }
import ./seams { Seam }

// How far a phrase could be read.
pub type Stumble =
  | no_seam
  | no_direction(Seam, Sides)
  | no_amount(Seam, Sides)
  | one_sided_center(Seam)

// In each of these lists, a word comes before any shorter one that it starts with.
const side_words: List<(Text, Sides)> = [("left", :left), ("right", :right), ("both", :both)]
const side_letters: List<(Text, Sides)> = [("l", :left), ("r", :right), ("b", :both)]

const directions: List<(Text, Int)> = [
  ("let out", 1), ("out", 1), ("o", 1), ("+", 1), ("take in", -1), ("in", -1), ("i", -1), ("-", -1),
]

const hem_directions: List<(Text, Int)> = [
  ("let down", 1), ("down", 1), ("d", 1), ("take up", -1), ("up", -1), ("u", -1),
]

const seam_names = Seam.all.map(seam => (seam.label.lower_ascii(), seam))
  + Seam.all.map(seam => (Text(seam.code), seam))

pub fn read(line: Str) -> Reading {
  // No line is refused or dropped, and one that can't be read is kept word for word.
  claim result is not :struck
  claim if result is :unread(words) { words == line }

  // A note keeps all that follows its first word, but for the blanks at each end.
  claim (result is :note(_)) == is_note(line)
  claim if result is :note(words) { words == line.trim().bytes[5..].trim() }

  if note_in(line) is some(words) { return :note(words) }
  :alteration(read_moves(line) catch _ { return :unread(line) })
}

spec fn is_note(line: Str) -> Bool {
  start = line.trim().lower_ascii()
  start.starts_with("note ") or start.starts_with("note: ")
}

// Why a line isn't an alteration, if it isn't.
pub fn stumble_in(line: Str) -> Stumble? {
  _ = read_moves(line) catch stumble { return stumble }
  none
}

fn note_in(line: Str) -> Str? {
  (first, some(rest)) = line.trim().cut(' ') else return none
  if first.lower_ascii() is "note" | "note:" { rest.trim() } else { none }
}

fn read_moves(line: Str) -> List<Move> {
  var found = List<Move>()
  for phrase in line.lower_ascii().split(',') { found.push(read_move(phrase)) }
  found
}

fn read_move(phrase: Str) -> Move {
  var rest = phrase.trim()

  // A cutter says "left side seam" as readily as "side seam, left".
  leading_side = eat(edit rest, side_words)
  seam = eat(edit rest, seam_names) else fail Stumble.no_seam
  sides = leading_side else eat_side(edit rest) else Sides.both
  if seam.is_center() and sides != :both { fail Stumble.one_sided_center(seam) }
  sign = eat_direction(edit rest, seam) else fail Stumble.no_direction(seam, sides)
  length = inches.read(rest) else fail Stumble.no_amount(seam, sides)
  if length == 0 { fail Stumble.no_amount(seam, sides) }
  Move { seam, sides, amount: sign * length }
}

fn eat_side(edit rest: Str) -> Sides? {
  // The "l" of "let out" isn't the left.
  if rest.starts_with("let ") { return none }
  eat(edit rest, side_words) else eat(edit rest, side_letters)
}

fn eat_direction(edit rest: Str, seam: Seam) -> Int? {
  if seam.is_hem() and eat(edit rest, hem_directions) is some(sign) { return sign }
  eat(edit rest, directions)
}

// Takes the first of the words that fits off the front of `rest`, and returns its meaning.
fn eat<T: Copy>(edit rest: Str, words: [(Text, T)]) -> T? {
  (word, meaning) = try words.first_where(((word, _)) => rest.starts_with(word))
  rest = (try rest.strip_prefix(word)).trim()
  meaning
}

// Writes a reading as a line that reads back the same.
pub fn spell(reading: Reading) -> Text {
  match reading {
    :alteration(listed) => listed.map(spell_move).join(", ")
    :note(words) => "note {words}"
    :unread(words) => words
    :struck => ""
  }
}

fn spell_move(move: Move) -> Text {
  direction = if move.amount > 0 { "o" } else { "i" }
  "{spell_place(move.seam, move.sides)} {direction} {inches.spell(move.amount.abs())}"
}

fn spell_place(seam: Seam, sides: Sides) -> Text {
  match sides {
    :left => "{seam.code} l"
    :right => "{seam.code} r"
    :both => seam.code
  }
}

pub fn Stumble.explain(self) -> Text {
  match self {
    :no_seam => "No seam could be made out."
    :no_direction(seam, _) => "{seam.label}, but out or in?"
    :no_amount(seam, _) => "{seam.label}, but by how much? It takes from 1/16 to 4 inches."
    :one_sided_center(seam) => "{seam.label} is on the center, so it has no left or right."
  }
}
