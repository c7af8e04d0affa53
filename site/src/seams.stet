// The seams of a three-piece suit, and the girths that they run through.
import json { Json }
import ./inches { Length }

pub table Garment | label: Str  | plate: Str {
  coat            | "Coat"      | "I"
  waistcoat       | "Waistcoat" | "II"
  trousers        | "Trousers"  | "III"
}

// These are the wearer's left and right.
pub table Side | letter: Str {
  left         | "l"
  right        | "r"
}

// A girth of the body goes around both sides together, while each limb has a girth of its own.
// `title` is the name that it's called by, and `label` is enough beside its garment.
pub table Girth   | code: Str | title: Str        | garment: Garment | label: Str | is_limb: Bool {
  coat_chest      | "cs"      | "Chest"           | :coat            | "Chest"    | false
  coat_waist      | "cw"      | "Coat waist"      | :coat            | "Waist"    | false
  sleeve          | "sl"      | "Sleeve"          | :coat            | "Sleeve"   | true
  waistcoat_waist | "ww"      | "Waistcoat waist" | :waistcoat       | "Waist"    | false
  trouser_waist   | "tw"      | "Trouser waist"   | :trousers        | "Waist"    | false
  seat            | "se"      | "Seat"            | :trousers        | "Seat"     | false
  knee            | "kn"      | "Knee"            | :trousers        | "Knee"     | true
}

// The rows are in working order. `usual` is the spare cloth that the house leaves, in sixteenths.
pub table Seam    | code: Str | label: Str        | garment: Garment | girth: Girth?    | usual: Length {
  blades          | "bl"      | "Blades"          | :coat            | :coat_chest      | 6
  center_back     | "cb"      | "Center back"     | :coat            | :coat_waist      | 8
  side_seam       | "ss"      | "Side seam"       | :coat            | :coat_waist      | 12
  underarm        | "ua"      | "Underarm"        | :coat            | :coat_chest      | 8
  front_seam      | "fs"      | "Front seam"      | :coat            | :coat_waist      | 6
  front_edge      | "fe"      | "Front edge"      | :coat            | :coat_chest      | 6
  shoulder        | "sh"      | "Shoulder"        | :coat            | none             | 8
  neck            | "nk"      | "Neck"            | :coat            | none             | 8
  hindarm         | "ha"      | "Hindarm"         | :coat            | :sleeve          | 8
  forearm         | "fa"      | "Forearm"         | :coat            | :sleeve          | 4
  cuff            | "cu"      | "Cuff"            | :coat            | none             | 24
  coat_hem        | "ch"      | "Coat hem"        | :coat            | none             | 20
  waistcoat_back  | "wb"      | "Waistcoat back"  | :waistcoat       | :waistcoat_waist | 6
  waistcoat_side  | "ws"      | "Waistcoat side"  | :waistcoat       | :waistcoat_waist | 10
  waistcoat_front | "wf"      | "Waistcoat front" | :waistcoat       | :waistcoat_waist | 4
  waistcoat_top   | "wt"      | "Waistcoat top"   | :waistcoat       | none             | 8
  waistcoat_hem   | "wh"      | "Waistcoat hem"   | :waistcoat       | none             | 12
  trouser_back    | "tb"      | "Trouser back"    | :trousers        | :trouser_waist   | 16
  trouser_side    | "ts"      | "Trouser side"    | :trousers        | :trouser_waist   | 6
  seat_seam       | "st"      | "Seat seam"       | :trousers        | :seat            | 10
  hip             | "hp"      | "Hip"             | :trousers        | :seat            | 8
  inside_leg      | "il"      | "Inside leg"      | :trousers        | :knee            | 8
  outside_leg     | "ol"      | "Outside leg"     | :trousers        | :knee            | 6
  trouser_hem     | "th"      | "Trouser hem"     | :trousers        | none             | 32
}

pub fn Garment.seams(self) -> List<Seam> { Seam.all.filter(seam => seam.garment == self) }

pub table Garment.waist(self) -> Girth {
  :coat      => :coat_waist
  :waistcoat => :waistcoat_waist
  :trousers  => :trouser_waist
}

// These are in the order that a girth call uses them.
pub table Girth.seams(self) -> List<Seam> {
  :coat_chest      => [:underarm, :blades, :front_edge]
  :coat_waist      => [:side_seam, :center_back, :front_seam]
  :sleeve          => [:hindarm, :forearm]
  :waistcoat_waist => [:waistcoat_side, :waistcoat_back, :waistcoat_front]
  :trouser_waist   => [:trouser_back, :trouser_side]
  :seat            => [:seat_seam, :hip]
  :knee            => [:inside_leg, :outside_leg]
}

claim every girth: Girth {
  every seam: Seam { girth.seams().has(seam) == (seam.girth == girth) }
}

// A center seam joins the two halves of a garment, so it only ever moves on both sides at once.
pub fn Seam.is_center(self) -> Bool {
  self is :blades | :center_back | :neck | :waistcoat_back | :trouser_back | :seat_seam
}

pub fn Seam.is_hem(self) -> Bool { self is :cuff | :coat_hem | :waistcoat_hem | :trouser_hem }

// The other seams that run through the same girth, and so can stand in for this one.
pub fn Seam.neighbors(self) -> List<Seam> {
  Seam.all.filter(other => other != self and @girth is not none and other.girth == @girth)
}

// Each side of a seam has its own spare cloth.
pub data Place { seam: Seam, side: Side }

Garment is Json
Girth is Json
Seam is Json
Side is Json
Place is Json
