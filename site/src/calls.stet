// A call is what the cutter asks for in one breath. A line may have several, between commas.
import ./moves { Amount, GirthCall, Move, Origin, Sides }
import ./seams { Girth }

pub type Call = seam(Move) | girth(GirthCall)

pub fn Call.sides(self) -> Sides {
  match self {
    :seam(move) => move.sides
    :girth(call) => call.sides
  }
}

pub fn Call.amount(self) -> Amount {
  match self {
    :seam(move) => move.amount
    :girth(call) => call.amount
  }
}

pub fn Call.girth_altered(self) -> Girth? {
  match self {
    :seam(move) => move.seam.girth
    :girth(call) => call.girth
  }
}

pub fn Call.mirrored(self) -> Call {
  claim result.amount() == @amount() and result.girth_altered() == @girth_altered()
  claim (result is :girth(_)) == (self is :girth(_))
  claim result.sides().has(:left) == @sides().has(:right)
    and result.sides().has(:right) == @sides().has(:left)

  match self {
    :seam(move) => :seam(move.mirrored())
    :girth(call) => :girth(GirthCall { ..call, sides: call.sides.mirrored() })
  }
}

// A call, with the moves that now carry it out.
pub data Phrase { call: Call, moves: List<Move> }

// A girth call's moves always stand together in their entry.
pub fn phrases_in(listed: [Move]) -> List<Phrase> {
  claim result.map(phrase => phrase.call) == calls_of(listed)

  var found = List<Phrase>()
  for i, move in listed {
    match move.origin {
      none => found.push(Phrase { call: :seam(move), moves: [move] })
      some(origin) if i > 0 and listed[i - 1].origin == origin =>
        found[found.size - 1].moves.push(move)
      some(origin) => found.push(Phrase { call: :girth(origin.call), moves: [move] })
    }
  }

  found
}

pub fn calls_in(listed: [Move]) -> List<Call> {
  claim result == calls_of(listed)

  phrases_in(listed).map(phrase => phrase.call)
}

// A named move is a call of its own, and a run of moves from one origin is its girth call.
pub spec fn calls_of(listed: [Move]) -> [Call] {
  last = listed.last() else return []
  rest = listed[..listed.size - 1]
  origin = last.origin else return calls_of(rest) + [Call.seam(last)]
  if rest.last()?.origin == origin {
    calls_of(rest)
  } else {
    calls_of(rest) + [Call.girth(origin.call)]
  }
}

pub proof fn a_run_is_one_call(before: [Move], run: [Move], origin: Origin) {
  require not run.is_empty() and before.last()?.origin != origin
  require every move in run { move.origin == origin }
  claim calls_of(before + run) == calls_of(before) + [Call.girth(origin.call)]

  if run.size > 1 { a_run_is_one_call(before, run[..run.size - 1], origin) }
}

pub fn Call.describe(self) -> Text {
  match self {
    :seam(move) => move.describe()
    :girth(call) => "{call.girth.title}{call.sides_text()}: {call.what_text()}"
  }
}

pub fn Phrase.describe(self) -> Text {
  if @seams_text() is some(seams) { "{@call.describe()} ({seams})" } else { @call.describe() }
}

// The seams that a girth call has, such as "¾ seat seam + ½ hip, each side".
pub fn Phrase.seams_text(self) -> Text? {
  :girth(call) = @call else return none
  is_alike = @moves.all(move => move.sides == :both)
  moves.parts_text(@moves, call.sides) + if is_alike { ", each side" } else { "" }
}
