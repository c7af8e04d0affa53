// The bench sheet has each seam once, with all that was called for it added up, in the order that
// a tailor would work.
import ./inches
import ./ledger { Fitting, let_out }
import ./moves { Sides }
import ./seams { Garment, Girth, Place, Seam, Side }

// The body sets the shoulders, the shoulders set the sleeves, and lengths are only true at the end.
pub table Stage     | garment: Garment | label: Str           | advice: Str {
  coat_body         | :coat            | "Body"               | "Work from the back to the front."
  coat_top          | :coat            | "Shoulders and neck" | "Take off the collar and the sleeves first."
  sleeves           | :coat            | "Sleeves"            | "Alter them flat, then baste them in."
  coat_lengths      | :coat            | "Lengths"            | "Mark these last, with the coat on the stand."
  waistcoat_body    | :waistcoat       | "Body"               | "Work from the back to the front."
  waistcoat_lengths | :waistcoat       | "Top and hem"        | "Set the shoulders before the hem."
  trouser_top       | :trousers        | "Waist and seat"     | "Free the waistband first."
  legs              | :trousers        | "Legs"               | "Run the new line out to nothing at the fork."
  trouser_lengths   | :trousers        | "Lengths"            | "Mark these last, with the waist finished."
}

table stage_of(seam: Seam) -> Stage {
  :blades or :center_back or :side_seam   => :coat_body
  :underarm or :front_seam or :front_edge => :coat_body
  :shoulder or :neck                      => :coat_top
  :hindarm or :forearm                    => :sleeves
  :cuff or :coat_hem                      => :coat_lengths
  :waistcoat_back or :waistcoat_side      => :waistcoat_body
  :waistcoat_front                        => :waistcoat_body
  :waistcoat_top or :waistcoat_hem        => :waistcoat_lengths
  :trouser_back or :trouser_side          => :trouser_top
  :seat_seam or :hip                      => :trouser_top
  :inside_leg or :outside_leg             => :legs
  :trouser_hem                            => :trouser_lengths
}

claim every seam: Seam { stage_of(seam).garment == seam.garment }

// Going through the stages in turn never takes a seam out of its working order.
claim every first: Seam {
  every second: Seam {
    if Int(first) <= Int(second) { Int(stage_of(first)) <= Int(stage_of(second)) }
  }
}

// No length is marked while another seam of its garment is still to be moved.
claim every hem: Seam {
  every other: Seam {
    if hem.is_hem() and not other.is_hem() and hem.garment == other.garment {
      Int(other) < Int(hem)
    }
  }
}

// `numbers` are those of the entries that it comes from. If they cancel out, the amount is 0.
pub data Step { seam: Seam, sides: Sides, amount: Int, numbers: List<Int> }

pub fn Step.what_text(self) -> Text {
  if @amount == 0 { "leave as it is" } else { moves.what_text(@seam, @sides, @amount) }
}

// The stages of a garment that have work in them.
pub fn stages(fitting: Fitting, garment: Garment) -> List<Stage> {
  claim every stage in result { stage.garment == garment }
  claim every i in 1..result.size { Int(result[i - 1]) < Int(result[i]) }
  claim every place: Place {
    if place.seam.garment == garment and let_out(fitting, place) != 0 {
      result.has(stage_of(place.seam))
    }
  }

  var found = List<Stage>()
  for at, stage in Stage.all {
    invariant every place: Place {
      if Int(stage_of(place.seam)) < at
          and place.seam.garment == garment
          and let_out(fitting, place) != 0 {
        found.has(stage_of(place.seam))
      }
    }

    if stage.garment == garment and not steps(fitting, stage).is_empty() { found.push(stage) }
  }

  found
}

pub fn steps(fitting: Fitting, stage: Stage) -> List<Step> {
  // All that was called for the stage's seams is there once, and no other seam is moved.
  claim every place: Place {
    moved_at(result, place)
      == if stage_of(place.seam) == stage { let_out(fitting, place) } else { 0 }
  }

  claim every i in 1..result.size { Int(result[i - 1].seam) <= Int(result[i].seam) }

  var found = List<Step>()
  for at, seam in Seam.all {
    invariant every step in found { Int(step.seam) < at }
    invariant every place: Place {
      moved_at(found, place)
        == if Int(place.seam) < at and stage_of(place.seam) == stage {
          let_out(fitting, place)
        } else {
          0
        }
    }

    if stage_of(seam) == stage { found.append(steps_at(fitting, seam)) }
  }

  found
}

spec fn moved_at(listed: [Step], place: Place) -> Int {
  listed.sum(step => if step.seam == place.seam and step.sides.has(place.side) {
    step.amount
  } else {
    0
  })
}

fn steps_at(fitting: Fitting, seam: Seam) -> List<Step> {
  claim every step in result { step.seam == seam }

  // The bench moves each side of the seam by just what was called.
  claim every place: Place {
    moved_at(result, place) == if place.seam == seam { let_out(fitting, place) } else { 0 }
  }

  left = fitting.used_at(Place { seam, side: :left })
  right = fitting.used_at(Place { seam, side: :right })
  if left == right { return step_if_called(fitting, seam, :both, left) }
  step_if_called(fitting, seam, :left, left) + step_if_called(fitting, seam, :right, right)
}

fn step_if_called(fitting: Fitting, seam: Seam, sides: Sides, amount: Int) -> List<Step> {
  numbers = numbers_at(fitting, seam, sides)
  if amount == 0 and numbers.is_empty() { [] } else { [Step { seam, sides, amount, numbers }] }
}

fn numbers_at(fitting: Fitting, seam: Seam, sides: Sides) -> List<Int> {
  places = sides.places(seam)
  var numbers = List<Int>()
  for at, entry in fitting.entries {
    if places.any(place => entry.now.used_at(place) != 0) { numbers.push(at + 1) }
  }

  numbers
}

pub data GirthChange { girth: Girth, sides: Sides, amount: Int }

// What a fitting does to each of a garment's girths.
pub fn girth_changes(fitting: Fitting, garment: Garment) -> List<GirthChange> {
  // A girth grows by exactly the cloth that leaves its seams.
  claim every change in result { is_from_cloth(change, fitting) }

  // The two sides of the body are always added up, and two sleeves or two legs never are.
  claim every change in result {
    change.girth.garment == garment and change.girth.is_limb == (change.sides != :both)
  }

  // Neither side of any girth is left out.
  claim every girth in Girth.all {
    every side in Side.all {
      if girth.garment == garment {
        any change in result { change.girth == girth and change.sides.has(side) }
      }
    }
  }

  moved = fitting.moves()
  var changes = List<GirthChange>()
  for girth in Girth.all {
    if girth.garment == garment { changes.append(changes_in(moved, girth)) }
  }

  changes
}

spec fn is_from_cloth(change: GirthChange, fitting: Fitting) -> Bool {
  (left, right) =
    (cloth_out(fitting, change.girth, :left), cloth_out(fitting, change.girth, :right))
  change.amount == match change.sides {
    :left => left
    :right => right
    :both => left + right
  }
}

spec fn cloth_out(fitting: Fitting, girth: Girth, side: Side) -> Int {
  Seam.all.sum(seam => if seam.girth == girth { let_out(fitting, Place { seam, side }) } else { 0 })
}

pub fn changes_in(moved: [moves.Move], girth: Girth) -> List<GirthChange> {
  if not girth.is_limb {
    return [GirthChange { girth, sides: :both, amount: moves.gain_around(moved, girth) }]
  }

  [
    GirthChange { girth, sides: :left, amount: moves.gain(moved, girth, :left) },
    GirthChange { girth, sides: :right, amount: moves.gain(moved, girth, :right) },
  ]
}

pub fn GirthChange.label(self) -> Text {
  if @sides == :both { @girth.label } else { "{@girth.label}, {@sides.label}" }
}

pub fn GirthChange.text(self) -> Text { "{@label()} {inches.show_signed(@amount)}" }
