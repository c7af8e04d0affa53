// The reader as it was before girths and spoken order, kept to compare today's with.
import ./inches
import ./moves { Move, Sides }
import ./seams { Seam }

const side_words: List<(Text, Sides)> = [("left", :left), ("right", :right), ("both", :both)]
const side_letters: List<(Text, Sides)> = [("l", :left), ("r", :right), ("b", :both)]

const directions: List<(Text, Int)> = [
  ("let out", 1), ("out", 1), ("o", 1), ("+", 1), ("take in", -1), ("in", -1), ("i", -1), ("-", -1),
]

const hem_directions: List<(Text, Int)> = [
  ("let down", 1), ("down", 1), ("d", 1), ("take up", -1), ("up", -1), ("u", -1),
]

const seam_names = Seam.all.map(seam => (seam.label.lower_ascii(), seam))
  + Seam.all.map(seam => (Text(seam.code), seam))

pub fn read_move(phrase: Str) -> Move? {
  lowered = phrase.lower_ascii()
  var rest = lowered.trim()
  leading_side = eat(edit rest, side_words)
  seam = try eat(edit rest, seam_names)
  sides = leading_side else eat_side(edit rest) else Sides.both
  if seam.is_center() and sides != :both { return none }
  lengthwise = if seam.is_hem() { eat(edit rest, hem_directions) } else { none }
  sign = try (lengthwise else eat(edit rest, directions))
  length = try inches.read(rest)
  if length == 0 { none } else { Move { seam, sides, amount: sign * length } }
}

fn eat_side(edit rest: Str) -> Sides? {
  if rest.starts_with("let ") { return none }
  eat(edit rest, side_words) else eat(edit rest, side_letters)
}

fn eat<T: Copy>(edit rest: Str, words: [(Text, T)]) -> T? {
  (word, meaning) = try words.first_where(((word, _)) => rest.starts_with(word))
  rest = (try rest.strip_prefix(word)).trim()
  meaning
}
