// Splits a long stitch into even pieces.
import ./geometry { is_nearest, is_within, nearest, Point }

// Below 2, not even the shortest diagonal stitch would fit.
pub const min_stitch_limit = 2

pub type StitchLimit = Int where min_stitch_limit <= it <= geometry.max_reach

// Whether `end` is the nearest point to `piece / pieces` of the way along the line.
pub spec fn is_along(end: Point, from: Point, to: Point, piece: Int, pieces: Int) -> Bool {
  is_nearest(end.x - from.x, (to.x - from.x) * piece, pieces)
    and is_nearest(end.y - from.y, (to.y - from.y) * piece, pieces)
}

// Returns where each piece ends.
pub fn split(from: Point, to: Point, limit: StitchLimit) -> List<Point> {
  claim result.size > 0 and result[result.size - 1] == to

  // Each piece ends within half a unit of its true place, however many come before it.
  claim every index, end in result { is_along(end, from, to, index + 1, result.size) }

  // No piece is too long, even after rounding, and a stitch that's short enough stays whole.
  claim is_within(from, result[0], limit)
  claim every index in 1..result.size { is_within(result[index - 1], result[index], limit) }
  claim if is_within(from, to, limit) { result.size == 1 }

  pieces = count_pieces((to.x - from.x).abs(), (to.y - from.y).abs(), limit)
  var ends = List<Point>()
  for piece in 1..pieces + 1 {
    invariant ends.size == piece - 1
    invariant every index, end in ends { is_along(end, from, to, index + 1, pieces) }
    invariant if ends.size > 0 { is_within(from, ends[0], limit) }

    end = along(from, to, piece, pieces)
    proof piece_fits(ends.last() else from, end, from, to, piece, pieces, limit)
    ends.push(end)
  }

  ends
}

// Rounding can make one piece a unit longer than another along each axis, so it's the longest that
// has to fit.
fn count_pieces(width: Size, height: Size, limit: StitchLimit) -> Size {
  claim result > 0
  claim fits(width.ceil_div(result), height.ceil_div(result), limit)
  claim if fits(width, height, limit) { result == 1 }

  var pieces = max(max(width, height).ceil_div(limit), 1)
  loop {
    x = width.ceil_div(pieces)
    y = height.ceil_div(pieces)
    if x * x + y * y <= limit * limit { return pieces }
    pieces += 1
  }
}

fn along(from: Point, to: Point, piece: Size, pieces: Size) -> Point {
  claim is_along(result, from, to, piece, pieces)

  Point {
    x: from.x + nearest((to.x - from.x) * piece, pieces),
    y: from.y + nearest((to.y - from.y) * piece, pieces),
  }
}

// ## Proofs

spec fn fits(x: Int, y: Int, limit: Int) -> Bool { x * x + y * y <= limit * limit }

proof fn piece_fits(
  start: Point,
  end: Point,
  from: Point,
  to: Point,
  piece: Int,
  pieces: Size,
  limit: Int,
) {
  require pieces > 0,
    is_along(start, from, to, piece - 1, pieces),
    is_along(end, from, to, piece, pieces)
  require fits(
    (to.x - from.x).abs().ceil_div(pieces),
    (to.y - from.y).abs().ceil_div(pieces),
    limit,
  )
  claim is_within(start, end, limit)

  step_is_short(
    start.x - from.x,
    end.x - from.x,
    to.x - from.x,
    piece,
    pieces,
    (to.x - from.x).abs().ceil_div(pieces),
  )
  step_is_short(
    start.y - from.y,
    end.y - from.y,
    to.y - from.y,
    piece,
    pieces,
    (to.y - from.y).abs().ceil_div(pieces),
  )
}

proof fn step_is_short(start: Int, end: Int, length: Int, piece: Int, pieces: Int, longest: Int) {
  require pieces > 0, -longest * pieces <= length <= longest * pieces
  require is_nearest(start, length * (piece - 1), pieces), is_nearest(end, length * piece, pieces)
  claim (end - start) * (end - start) <= longest * longest

  prove -longest <= end - start <= longest
}
