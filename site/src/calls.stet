// A call is what the cutter asks for in one breath. A line may have several, between commas.
import ./moves { Amount, GirthCall, Move, Sides }
import ./seams { Girth }

pub type Call = seam(Move) | girth(GirthCall)

pub fn Call.sides(self) -> Sides {
  match self {
    :seam(move) => move.sides
    :girth(call) => call.sides
  }
}

pub fn Call.amount(self) -> Amount {
  match self {
    :seam(move) => move.amount
    :girth(call) => call.amount
  }
}

pub fn Call.girth_altered(self) -> Girth? {
  match self {
    :seam(move) => move.seam.girth
    :girth(call) => call.girth
  }
}

pub fn Call.mirrored(self) -> Call {
  match self {
    :seam(move) => :seam(move.mirrored())
    :girth(call) => :girth(GirthCall { ..call, sides: call.sides.mirrored() })
  }
}

// A call, with the moves that now carry it out.
pub data Phrase { call: Call, moves: List<Move> }

// A girth call's moves always stand together in their entry.
pub fn phrases_in(listed: [Move]) -> List<Phrase> {
  var found = List<Phrase>()
  for i, move in listed {
    match move.origin {
      none => found.push(Phrase { call: :seam(move), moves: [move] })
      some(origin) if i > 0 and listed[i - 1].origin == origin =>
        found[found.size - 1].moves.push(move)
      some(origin) => found.push(Phrase { call: :girth(origin.call), moves: [move] })
    }
  }

  found
}

pub fn calls_in(listed: [Move]) -> List<Call> { phrases_in(listed).map(phrase => phrase.call) }

pub fn Call.describe(self) -> Text {
  match self {
    :seam(move) => move.describe()
    :girth(call) => "{call.girth.title}{call.sides_text()}: {call.what_text()}"
  }
}

pub fn Phrase.describe(self) -> Text {
  if @seams_text() is some(seams) { "{@call.describe()} ({seams})" } else { @call.describe() }
}

// The seams that a girth call has, such as "¾ seat seam + ½ hip, each side".
pub fn Phrase.seams_text(self) -> Text? {
  :girth(call) = @call else return none
  is_alike = @moves.all(move => move.sides == :both)
  moves.parts_text(@moves, call.sides) + if is_alike { ", each side" } else { "" }
}
