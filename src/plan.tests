import ./geometry { Offset }
import ./samples { design_of, square_hoop }

test "it's the placed design that has to fit, down to its last stitch" {
  diagonal = design_of("COLOR red; STITCH 400 380; STITCH 400 400")
  expect Plan(diagonal, placement.centered, square_hoop).drops.size == 2

  moved = Placement(Offset { x: 0, y: 90 }, 0)
  expect Plan(diagonal, moved, square_hoop) fails :hits_hoop(2, Point { x: 400, y: 490 })

  turned = Placement(Offset { x: 0, y: 0 }, 45)
  expect Plan(diagonal, turned, square_hoop) fails :hits_hoop(1, Point { x: 14, y: 552 })
}
