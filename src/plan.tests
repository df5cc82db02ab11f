import ./geometry { Offset }
import ./hoop { Oval }
import ./samples { design_of, square_hoop }

test "it's the placed design that has to fit, down to its last stitch" {
  diagonal = design_of("COLOR red; STITCH 400 380; STITCH 400 400")
  expect Plan(diagonal, placement.centered, square_hoop).drops.size == 2

  moved = Placement(Offset { x: 0, y: 90 }, 0)
  expect Plan(diagonal, moved, square_hoop) fails :hits_hoop(2, Point { x: 400, y: 490 })

  turned = Placement(Offset { x: 0, y: 0 }, 45)
  expect Plan(diagonal, turned, square_hoop) fails :hits_hoop(1, Point { x: 14, y: 552 })
}

test "a stitch is split after it's placed, and a jump isn't split" {
  line = design_of("COLOR red; STITCH 0 0; STITCH 200 0; JUMP; STITCH 0 0")
  plan = Plan(line, Placement(Offset { x: 10, y: 0 }, 90), square_hoop)
  expect plan.drops.map(drop => drop.at.y) == [0, 67, 133, 200, 0]
  expect plan.drops.all(drop => drop.at.x == 10)
}

test "a piece that rounds toward the hoop is refused, though both ends of its stitch are safe" {
  hoop = Hoop.oval(Oval { width: 1000, height: 1000 })
  edge = design_of("COLOR red; STITCH 342 345; STITCH 345 342")
  expect Plan(edge, placement.centered, hoop).drops.size == 2
  expect Plan(edge, placement.centered, hoop, Limits { max_stitch: 3 }) fails :hits_hoop(2, Point {
    x: 344,
    y: 344,
  })
}

fn links(lines: Str) -> List<Link> {
  Plan(design_of(lines), placement.centered, square_hoop).drops.map(drop => drop.link)
}

expect links("COLOR red; STITCH 0 0; JUMP; STITCH 18 24") == [:trim, :jump]
expect links("COLOR red; STITCH 0 0; JUMP; STITCH 18 25; STITCH 0 0") == [:trim, :trim, :sew]
expect links("COLOR red; STITCH 0 0; TRIM; STITCH 0 0") == [:trim, :trim]

test "a new color begins with a trim, and isn't sewn from where the last one ended" {
  expect links("COLOR red; STITCH 0 0; COLOR blue; STITCH 400 0") == [:trim, :trim]
  expect links("COLOR red; STITCH 0 0; COLOR blue; JUMP; STITCH 1 0") == [:trim, :trim]
}
