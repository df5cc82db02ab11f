// Lengths are whole tenths of a millimeter, as in most stitch files. The origin is the center of
// the hoop, x goes right and y goes up.

pub type Coordinate = Int where -300_000 <= it <= 300_000

pub data Point { x: Coordinate, y: Coordinate }

// How far a caller may put a stitch from its design's origin, or that origin from the hoop's
// center.
pub const max_reach = 100_000

pub type Reach = Int where -max_reach <= it <= max_reach

pub data Offset { x: Reach, y: Reach }
