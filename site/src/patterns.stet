// The pattern pieces for the right half of each garment, laid out from the center back at x = 0.
// The left half is their reflection.
import ./curves { Curve, Point }
import ./seams { Garment, Seam }

// `curve` has the two control points and the end of a stretch of outline, which starts where the
// one before it ends.
data Edge { curve: [Int; 6], seam: Seam? }

// `marks` is an SVG path for the pockets, darts and creases.
pub type Piece { pub name: Text, pub name_at: (Int, Int), pub marks: Text, edges: List<Edge> }

fn edge(curve: [Int; 6], seam: Seam? = none) -> Edge { Edge { curve, seam } }

const coat: List<Piece> = [
  Piece {
    name: "Back",
    name_at: (74, 440),
    marks: "M30,392 L44,404 L42,500",
    edges: [
      edge([34, 104, 52, 102, 64, 90], seam: :neck),
      edge([86, 101, 110, 110, 134, 116], seam: :shoulder),
      edge([122, 148, 122, 186, 138, 204]),
      edge([118, 290, 112, 340, 130, 500], seam: :side_seam),
      edge([96, 502, 60, 502, 26, 500], seam: :coat_hem),
      edge([27, 464, 29, 428, 30, 392]),
      edge([32, 350, 29, 310, 24, 270], seam: :center_back),
      edge([20, 236, 17, 200, 17, 160], seam: :blades),
      edge([17, 140, 17, 122, 18, 103]),
    ],
  },
  Piece {
    name: "Side body",
    name_at: (211, 440),
    marks: "M246,384 L218,383 L218,405 L247,406",
    edges: [
      edge([186, 228, 222, 234, 252, 222]),
      edge([249, 248, 246, 274, 245, 300], seam: :underarm),
      edge([243, 360, 248, 440, 254, 503]),
      edge([224, 503, 196, 502, 166, 500], seam: :coat_hem),
      edge([186, 340, 186, 296, 172, 202]),
    ],
  },
  Piece {
    name: "Forepart",
    name_at: (350, 440),
    marks: "M376,98 L428,322 M336,226 L380,234 L379,246 L335,238 Z M352,266 L348,330 L351,385 L355,330 Z M289,383 L376,386 L376,402 Q376,409 368,409 L288,406 M408,328 h13 M406,372 h13",
    edges: [
      edge([328, 220, 326, 166, 308, 114]),
      edge([330, 107, 352, 97, 372, 86]),
      edge([376, 108, 386, 126, 408, 134]),
      edge([420, 141, 432, 148, 444, 156]),
      edge([446, 210, 438, 270, 428, 322], seam: :front_edge),
      edge([428, 410, 428, 504, 372, 507]),
      edge([342, 507, 312, 505, 282, 503], seam: :coat_hem),
      edge([284, 462, 287, 422, 289, 382]),
      edge([291, 354, 291, 328, 291, 300], seam: :front_seam),
      edge([290, 274, 288, 248, 285, 222]),
    ],
  },
  Piece {
    name: "Sleeve",
    name_at: (528, 268),
    marks: "M474,210 C504,232 548,226 578,172 M548,452 a2.5,2.5 0 1 0 .1,0 M550,441 a2.5,2.5 0 1 0 .1,0 M552,430 a2.5,2.5 0 1 0 .1,0",
    edges: [
      edge([484, 190, 486, 122, 530, 122]),
      edge([554, 122, 570, 146, 578, 172]),
      edge([590, 270, 588, 354, 558, 472], seam: :hindarm),
      edge([534, 468, 510, 463, 486, 458], seam: :cuff),
      edge([500, 356, 496, 296, 474, 210], seam: :forearm),
    ],
  },
]

const waistcoat: List<Piece> = [
  Piece {
    name: "Back",
    name_at: (116, 240),
    marks: "M140,286 L134,376 L141,414 L148,376 Z",
    edges: [
      edge([66, 116, 92, 110, 104, 92]),
      edge([128, 104, 152, 114, 176, 122], seam: :waistcoat_top),
      edge([156, 204, 170, 290, 250, 290]),
      edge([238, 350, 236, 410, 244, 462], seam: :waistcoat_side),
      edge([180, 462, 114, 470, 48, 470], seam: :waistcoat_hem),
      edge([54, 410, 50, 350, 45, 290], seam: :waistcoat_back),
      edge([41, 232, 39, 172, 40, 114]),
    ],
  },
  Piece {
    name: "Forepart",
    name_at: (432, 262),
    marks: "M386,306 L446,314 L445,326 L385,318 Z M366,398 L446,410 L444,424 L364,412 Z M410,334 L406,404 M410,334 L413,405 M506,318 h13 M506,346 h13 M506,430 h13 M506,456 h13",
    edges: [
      edge([400, 296, 404, 204, 378, 120]),
      edge([400, 112, 422, 102, 444, 90]),
      edge([450, 180, 490, 260, 526, 310]),
      edge([528, 360, 528, 412, 526, 462], seam: :waistcoat_front),
      edge([514, 480, 502, 498, 490, 516]),
      edge([430, 480, 370, 466, 316, 462], seam: :waistcoat_hem),
      edge([324, 410, 322, 350, 310, 290]),
    ],
  },
]

const trousers: List<Piece> = [
  Piece {
    name: "Underside",
    name_at: (178, 280),
    marks: "M190,89 L190,126 L197,90 M166,124 L212,130 M183,300 V460",
    edges: [
      edge([168, 86, 210, 92, 250, 98]),
      edge([253, 118, 256, 140, 259, 160], seam: :trouser_side),
      edge([262, 188, 263, 214, 261, 244], seam: :hip),
      edge([255, 320, 240, 380, 238, 500], seam: :outside_leg),
      edge([202, 503, 164, 503, 128, 500], seam: :trouser_hem),
      edge([126, 380, 112, 290, 62, 234], seam: :inside_leg),
      edge([100, 232, 110, 196, 117, 150], seam: :seat_seam),
      edge([121, 126, 124, 102, 128, 78], seam: :trouser_back),
    ],
  },
  Piece {
    name: "Topside",
    name_at: (422, 280),
    marks: "M380,98 L349,178 M418,97 L421,160 L428,97 M421,160 V256 M420,300 V500 M466,96 L468,186 Q470,200 484,204",
    edges: [
      edge([400, 98, 440, 97, 480, 96]),
      edge([482, 170, 478, 228, 510, 234]),
      edge([482, 300, 472, 390, 470, 500]),
      edge([436, 498, 404, 498, 370, 500], seam: :trouser_hem),
      edge([368, 390, 350, 310, 347, 234]),
      edge([344, 174, 351, 132, 362, 98]),
    ],
  },
]

pub fn pieces(garment: Garment) -> [Piece] {
  match garment {
    :coat => coat
    :waistcoat => waistcoat
    :trousers => trousers
  }
}

// The heights at which a garment's girths are ruled across its plate.
pub fn levels(garment: Garment) -> List<Int> {
  match garment {
    :coat => [240, 330]
    :waistcoat => [380]
    :trousers => [112, 204, 360]
  }
}

fn Edge.point(self, index: Int) -> Point {
  Point { x: F64(@curve[2 * index]), y: F64(@curve[2 * index + 1]) }
}

fn Piece.curve(self, index: Int) -> Curve {
  (before, own) = (@edges[(index - 1).floor_mod(@edges.size)], @edges[index])
  Curve { start: before.point(2), pull: own.point(0), push: own.point(1), end: own.point(2) }
}

pub fn Piece.outline(self) -> Text {
  stretches = @edges.map(it => "C{it.point(0).text()} {it.point(1).text()} {it.point(2).text()}")
  "M{@curve(0).start.text()} {stretches.join(" ")} Z"
}

// A hem runs along several pieces. The first of a seam's curves is the one that gets its label.
pub fn curves_of(seam: Seam) -> List<Curve> {
  var found = List<Curve>()
  for piece in pieces(seam.garment) {
    for index, stretch in piece.edges {
      if stretch.seam == seam { found.push(piece.curve(index)) }
    }
  }

  found
}

test "every seam is drawn on its garment" { expect not curves_of(each(Seam.all)).is_empty() }

test "spare cloth is drawn outside its piece" {
  hem = curves_of(:coat_hem)[0]
  expect hem.beside(0.5, 10.0).y > hem.beside(0.5, 0.0).y + 9.0
}
