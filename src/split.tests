fn split_from_origin(x: Int, y: Int, limit: StitchLimit) -> List<(Int, Int)> {
  split(Point { x: 0, y: 0 }, Point { x, y }, limit).map(end => (Int(end.x), Int(end.y)))
}

expect split_from_origin(0, 0, 70) == [(0, 0)]
expect split_from_origin(42, -56, 70) == [(42, -56)]
expect split_from_origin(71, 0, 70) == [(36, 0), (71, 0)]
expect split_from_origin(-100, 10, 40) == [(-33, 3), (-67, 7), (-100, 10)]

// Two pieces would be 4.95 long before rounding, but one of them 5.66 after it.
expect split_from_origin(7, 7, 5) == [(2, 2), (5, 5), (7, 7)]

test "the longest stitch at the shortest limit stays on its line" {
  ends = split_from_origin(20_000, -19_997, 2)
  expect ends.size == 20_000
  expect ends.last() == (20_000, -19_997)
  expect ends.all(((x, y)) => F64(y).is_near(F64(x) * -19_997.0 / 20_000.0, 0.5001))
}

test "a stitch has no more pieces than it would need for a limit that's 1.5 units shorter" {
  for x in 0..300 by 7 {
    for y in 0..300 by 11 {
      for limit in [2, 3, 10, 70] {
        enough = (F64(x).hypot(F64(y)) / (F64(limit) - 1.5)).ceil()
        expect F64(split_from_origin(x, y, limit).size) <= max(enough, 1.0)
      }
    }
  }
}
