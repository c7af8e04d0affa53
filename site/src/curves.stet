// The little geometry that the plates need. As in SVG, y runs down the page.
import ./seams { Side }

pub data Point { x: F64, y: F64 }

pub fn Point.text(self) -> Text { "{@x.to_fixed(1)},{@y.to_fixed(1)}" }

// Everything is drafted for the right half, and reflected for the left.
pub fn Point.on(self, side: Side) -> Point {
  if side == :left { Point { x: -@x, y: @y } } else { self }
}

// A cubic Bézier curve, which runs clockwise around its piece.
pub data Curve { start: Point, pull: Point, push: Point, end: Point }

fn Curve.at(self, t: F64) -> Point {
  s = 1.0 - t
  (a, b, c, d) = (s * s * s, 3.0 * s * s * t, 3.0 * s * t * t, t * t * t)
  Point {
    x: a * @start.x + b * @pull.x + c * @push.x + d * @end.x,
    y: a * @start.y + b * @pull.y + c * @push.y + d * @end.y,
  }
}

// The point that's `distance` outside the piece, or inside it if that's negative.
pub fn Curve.beside(self, t: F64, distance: F64) -> Point {
  (here, behind, ahead) = (@at(t), @at(t - 0.01), @at(t + 0.01))
  (dx, dy) = (ahead.x - behind.x, ahead.y - behind.y)
  length = (dx * dx + dy * dy).sqrt()
  Point { x: here.x + distance * dy / length, y: here.y - distance * dx / length }
}

const segments = 16

fn Curve.alongside(self, distance: F64) -> List<Text> {
  List.filled_by(segments + 1, i => @beside(F64(i) / F64(segments), distance).text())
}

// The points of a polyline that follows the curve at a distance.
pub fn Curve.line(self, distance: F64) -> Text { @alongside(distance).join(" ") }

// The points of a polygon that fills the space between two such lines.
pub fn Curve.band(self, from: F64, to: F64) -> Text {
  (@alongside(from) + @alongside(to).reversed()).join(" ")
}
