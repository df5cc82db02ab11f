// Lengths are whole tenths of a millimeter, as in most stitch files. The origin is the center of
// the hoop, x goes right and y goes up.

pub type Coordinate = Int where -300_000 <= it <= 300_000

pub data Point { x: Coordinate, y: Coordinate }
