import math { pi }

test "quarter turns are exact, and go counterclockwise" (origin: Offset, at: Offset) {
  Offset { x, y } = at
  turns: List<(Degrees, Int, Int)> = [
    (0, x, y),
    (90, -y, x),
    (180, -x, -y),
    (-90, y, -x),
    (360, x, y),
  ]
  for (angle, turned_x, turned_y) in turns {
    expect Placement(origin, angle).locate(at)
      == Point { x: origin.x + turned_x, y: origin.y + turned_y }
  }
}

expect Placement(Offset { x: 5, y: -5 }, 30).locate(Offset { x: 1000, y: 0 })
  == Point { x: 871, y: 495 }

test "at every angle, a far stitch lands within half a unit of its true place" {
  at = Offset { x: 100_000, y: -99_999 }
  radius = F64(at.x).hypot(F64(at.y))
  for hundredths in -36_000..=36_000 {
    bearing = F64(at.y).atan2(F64(at.x)) + F64(hundredths) * pi / 18_000.0
    placed = Placement(Offset { x: 0, y: 0 }, Hundredths.units(hundredths)).locate(at)
    expect F64(placed.x).is_near(radius * bearing.cos(), 0.501)
    expect F64(placed.y).is_near(radius * bearing.sin(), 0.501)
  }
}
