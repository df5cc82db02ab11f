// Turns a design about its own origin, and puts that origin somewhere in the hoop.
import ./geometry { is_nearest, nearest, Offset, Point }

pub type Hundredths = Decimal(2)

// Counterclockwise.
pub type Degrees = Hundredths where -360 <= it <= 360

// Sines and cosines are counted in parts of this. Their rounding moves the farthest possible stitch
// by less than a thousandth of a unit.
pub const one = 1 << 30

pub type Ratio = Int where -one <= it <= one

pub data Placement { origin: Offset, cos: Ratio, sin: Ratio }

pub const centered = Placement { origin: Offset { x: 0, y: 0 }, cos: one, sin: 0 }

pub fn Placement.new(origin: Offset, angle: Degrees) -> Placement {
  radians = (F64(angle.units) / 100.0).to_radians()
  Placement { origin, cos: to_ratio(radians.cos()), sin: to_ratio(radians.sin()) }
}

fn to_ratio(value: F64) -> Ratio {
  (value * F64(one)).round().to_int(-one, one) else panic("a sine or a cosine is from -1 to 1")
}

// Each stitch is placed from its own coordinates and rounded once, so no error carries to the next.
pub fn Placement.locate(self, at: Offset) -> Point {
  claim is_nearest(result.x - @origin.x, at.x * @cos - at.y * @sin, one)
  claim is_nearest(result.y - @origin.y, at.x * @sin + at.y * @cos, one)

  Point {
    x: @origin.x + nearest(at.x * @cos - at.y * @sin, one),
    y: @origin.y + nearest(at.x * @sin + at.y * @cos, one),
  }
}
