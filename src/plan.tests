import math { pi }
import ./geometry { Offset }
import ./hoop { Oval }
import ./samples { design_of, square_hoop }

test "it's the placed design that has to fit, down to its last stitch" {
  diagonal = design_of("COLOR red; STITCH 400 380; STITCH 400 400")
  expect Plan(diagonal, placement.centered, square_hoop).drops.size == 2

  moved = Placement(Offset { x: 0, y: 90 }, 0)
  expect Plan(diagonal, moved, square_hoop) fails :hits_hoop(2, Point { x: 400, y: 490 })

  turned = Placement(Offset { x: 0, y: 0 }, 45)
  expect Plan(diagonal, turned, square_hoop) fails :hits_hoop(1, Point { x: 14, y: 552 })
}

test "a stitch is split after it's placed, and a jump isn't split" {
  line = design_of("COLOR red; STITCH 0 0; STITCH 200 0; JUMP; STITCH 0 0")
  plan = Plan(line, Placement(Offset { x: 10, y: 0 }, 90), square_hoop)
  expect plan.drops.map(drop => drop.at.y) == [0, 67, 133, 200, 0]
  expect plan.drops.all(drop => drop.at.x == 10)
}

test "a piece that rounds toward the hoop is refused, though both ends of its stitch are safe" {
  hoop = Hoop.oval(Oval { width: 1000, height: 1000 })
  edge = design_of("COLOR red; STITCH 342 345; STITCH 345 342")
  expect Plan(edge, placement.centered, hoop).drops.size == 2
  expect Plan(edge, placement.centered, hoop, Limits { max_stitch: 3 }) fails :hits_hoop(2, Point {
    x: 344,
    y: 344,
  })
}

fn links(lines: Str) -> List<Link> {
  Plan(design_of(lines), placement.centered, square_hoop).drops.map(drop => drop.link)
}

expect links("COLOR red; STITCH 0 0; JUMP; STITCH 18 24") == [:trim, :jump]
expect links("COLOR red; STITCH 0 0; JUMP; STITCH 18 25; STITCH 0 0") == [:trim, :trim, :sew]
expect links("COLOR red; STITCH 0 0; TRIM; STITCH 0 0") == [:trim, :trim]

test "a new color begins with a trim, and isn't sewn from where the last one ended" {
  expect links("COLOR red; STITCH 0 0; COLOR blue; STITCH 400 0") == [:trim, :trim]
  expect links("COLOR red; STITCH 0 0; COLOR blue; JUMP; STITCH 1 0") == [:trim, :trim]
}

// ## Generated designs, judged by true trigonometry

type Near = Int where -600 <= it <= 600
type Short = Int where 2 <= it <= 200
type Turn = Int where -36_000 <= it <= 36_000
type Prefix = nothing | jump | trim | recolor

data Mark { prefix: Prefix, x: Near, y: Near }

fn lines_of(marks: [Mark]) -> Text {
  var lines = "COLOR c0"
  for index, mark in marks {
    lines.add(match mark.prefix {
      :nothing => ""
      :jump => "; JUMP"
      :trim => "; TRIM"
      :recolor => "; COLOR c{index + 1}"
    })

    lines.add("; STITCH {mark.x} {mark.y}")
  }

  lines
}

fn true_place(mark: Mark, shift: Near, turn: Turn) -> (F64, F64) {
  radius = F64(mark.x).hypot(F64(mark.y))
  bearing = F64(mark.y).atan2(F64(mark.x)) + F64(turn) * pi / 18_000.0
  (radius * bearing.cos() + F64(shift), radius * bearing.sin())
}

fn distance(a: Point, b: Point) -> F64 { F64(b.x - a.x).hypot(F64(b.y - a.y)) }

test "a plan follows its design in order, and is only refused near the hoop" (
  marks: List<Mark>,
  shift: Near,
  turn: Turn,
  max_stitch: Short,
  max_jump: Short,
) {
  if marks.is_empty() { return }
  placed = Placement(Offset { x: shift, y: 0 }, placement.Hundredths.units(turn))
  hoop = Hoop.oval(Oval { width: 1800, height: 1800 })
  plan = Plan(design_of(lines_of(marks)), placed, hoop, Limits { max_stitch, max_jump }) catch e {
    :hits_hoop(number, _) = e else fail e
    expect marks[max(number - 2, 0)..number].any(mark => {
      (x, y) = true_place(mark, shift, turn)
      (x.abs() + 11.01).hypot(y.abs() + 11.01) >= 900.0
    })

    return
  }

  var next = 0, color = "c0"
  for index, mark in marks {
    (x, y) = true_place(mark, shift, turn)
    if mark.prefix is :recolor { color = "c{index + 1}" }
    goal = placed.locate(Offset { x: mark.x, y: mark.y })
    expect F64(goal.x).is_near(x, 0.501) and F64(goal.y).is_near(y, 0.501)

    link: Link = match mark.prefix {
      _ if index == 0 => :trim
      :nothing => :sew
      :jump if distance(plan.drops[next - 1].at, goal) <= F64(max_jump) => :jump
      :jump | :trim | :recolor => :trim
    }

    // A split stitch takes several drops.
    loop {
      drop = plan.drops[next]
      next += 1
      expect drop.link == link and plan.colors[drop.block] == color
      if drop.at == goal { break }
      expect link is :sew
    }
  }

  expect next == plan.drops.size
}
