// Lengths are whole tenths of a millimeter, as in most stitch files. The origin is the center of
// the hoop, x goes right and y goes up.

pub type Coordinate = Int where -300_000 <= it <= 300_000

pub data Point { x: Coordinate, y: Coordinate }

// How far a caller may put a stitch from its design's origin, or that origin from the hoop's
// center.
pub const max_reach = 100_000

pub type Reach = Int where -max_reach <= it <= max_reach

pub data Offset { x: Reach, y: Reach }

// Whether `whole` is within a half of the fraction. A tie goes up.
pub spec fn is_nearest(whole: Int, numerator: Int, denominator: Int) -> Bool {
  -denominator < 2 * (whole * denominator - numerator) <= denominator
}

pub fn nearest(numerator: Int, denominator: Int) -> Int {
  require denominator > 0
  claim is_nearest(result, numerator, denominator)

  (2 * numerator + denominator).floor_div(2 * denominator)
}

// Whether two points are no more than `limit` apart.
pub spec fn is_within(a: Point, b: Point, limit: Int) -> Bool {
  (b.x - a.x) * (b.x - a.x) + (b.y - a.y) * (b.y - a.y) <= limit * limit
}
