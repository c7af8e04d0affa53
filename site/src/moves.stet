// A move shifts one sewing line. Every figure on the page is added up from moves.
import json { Json }
import ./inches
import ./seams { Girth, Place, Seam, Side }
import ./sums

pub table Sides | label: Str {
  left          | "left"
  right         | "right"
  both          | "both sides"
}

pub table Sides.has(self, side: Side) -> Bool {
  :both  | _      => true
  :left  | :left  => true
  :right | :right => true
  _      | _      => false
}

pub table Sides.mirrored(self) -> Sides {
  :left  => :right
  :right => :left
  :both  => :both
}

pub fn Sides.places(self, seam: Seam) -> List<Place> {
  Side.all.filter(side => @has(side)).map(side => Place { seam, side })
}

// A positive amount lets out, and a negative one takes in.
pub type Amount = Int where -inches.longest <= it <= inches.longest

// The amount is all the way round the body, or round each limb that's called.
pub data GirthCall { girth: Girth, sides: Sides, amount: Amount }
  where amount != 0 and (girth.is_limb or (sides == :both and amount % 2 == 0))

pub fn GirthCall.each_side(self) -> Amount {
  if @girth.is_limb { @amount } else { @amount / 2 }
}

// The girth call that a move was dealt for. `position` tells apart two that are alike in one line.
pub data Origin { call: GirthCall, position: Int }

// The amount applies in full to each of the sides.
pub data Move { seam: Seam, sides: Sides, amount: Amount, origin: Origin? = none }
  where sides == :both or not seam.is_center()

Sides is Json
GirthCall is Json
Origin is Json
Move is Json

// How much spare cloth this uses at a place. Taking in gives cloth back, so that's negative.
pub fn Move.used_at(self, place: Place) -> Int {
  if @seam == place.seam and @sides.has(place.side) { @amount } else { 0 }
}

pub fn used_at(moves: [Move], place: Place) -> Int { moves.sum(move => move.used_at(place)) }

pub fn Move.gain(self, girth: Girth, side: Side) -> Int {
  // The garment gains exactly the cloth that comes out of the seam.
  claim result == if @seam.girth == girth { @used_at(Place { seam: @seam, side }) } else { 0 }

  if @seam.girth == girth and @sides.has(side) { @amount } else { 0 }
}

// The change in one half of a girth of the body, or in the whole girth of one limb.
pub fn gain(moves: [Move], girth: Girth, side: Side) -> Int {
  claim result == used_in(moves, girth, side)

  proof gains_add_up(moves, girth, side)
  moves.sum(move => move.gain(girth, side))
}

// The cloth that comes out of all of a girth's seams, on one side.
pub spec fn used_in(moves: [Move], girth: Girth, side: Side) -> Int {
  Seam.all.sum(seam => if seam.girth == girth { used_at(moves, Place { seam, side }) } else { 0 })
}

proof fn gains_add_up(moves: [Move], girth: Girth, side: Side) {
  claim moves.sum(move => move.gain(girth, side)) == used_in(moves, girth, side)

  last = moves.last() else return
  rest = moves[..moves.size - 1]
  gains_add_up(rest, girth, side)

  sums.differ_at(
    last.seam,
    seam => if seam.girth == girth { used_at(moves, Place { seam, side }) } else { 0 },
    seam => if seam.girth == girth { used_at(rest, Place { seam, side }) } else { 0 },
  )
}

// The change all the way around the body.
pub fn gain_around(moves: [Move], girth: Girth) -> Int {
  // A move on both sides counts twice, and a move on one side counts once.
  claim result == moves.sum(move => counted_around(move, girth))
  claim result == used_in(moves, girth, :left) + used_in(moves, girth, :right)

  // Each half gains what its own seams give.
  proof gains_add_up(moves, girth, :left)
  proof gains_add_up(moves, girth, :right)
  moves.sum(move => move.gain(girth, :left) + move.gain(girth, :right))
}

spec fn counted_around(move: Move, girth: Girth) -> Int {
  if move.seam.girth != girth { return 0 }
  if move.sides == :both or move.seam.is_center() { 2 * move.amount } else { move.amount }
}

pub fn Move.mirrored(self) -> Move {
  claim every seam: Seam {
    result.used_at(Place { seam, side: :left }) == @used_at(Place { seam, side: :right })
      and result.used_at(Place { seam, side: :right }) == @used_at(Place { seam, side: :left })
  }

  Move { ..self, sides: @sides.mirrored() }
}

pub fn Move.shares_seam_or_girth(self, other: Move) -> Bool {
  other.seam == @seam or @seam.neighbors().has(other.seam)
}

// Such as "let out ¼ each".
pub fn what_text(seam: Seam, sides: Sides, amount: Int) -> Text {
  each_side = if sides == :both { " each" } else { "" }
  "{verb(seam.is_hem(), amount > 0)} {inches.show(amount.abs())}{each_side}"
}

pub fn Move.what_text(self) -> Text { what_text(@seam, @sides, @amount) }

pub fn Move.describe(self) -> Text { "{@seam.label}, {@sides.label}: {@what_text()}" }

// Such as "¼ hindarm + ⅛ left forearm", with a side named where it isn't the one that was called.
pub fn parts_text(parts: [Move], sides_called: Sides) -> Text {
  texts = parts.map(part => {
    side = if part.sides == sides_called { "" } else { "{part.sides.label} " }
    "{inches.show(part.amount.abs())} {side}{part.seam.label.lower_ascii()}"
  })

  texts.join(" + ")
}

pub fn GirthCall.sides_text(self) -> Text {
  if @girth.is_limb { ", {@sides.label}" } else { "" }
}

pub fn GirthCall.what_text(self) -> Text {
  each_limb = if @girth.is_limb and @sides == :both { " each" } else { "" }
  "{verb(false, @amount > 0)} {inches.show(@amount.abs())} all round{each_limb}"
}

table verb(is_hem: Bool, is_out: Bool) -> Str {
  false | true  => "let out"
  false | false => "take in"
  true  | true  => "let down"
  true  | false => "take up"
}
