const origin = Offset { x: 0, y: 0 }

fn build(instructions: [Instruction]) -> Design {
  var draft = Draft()
  for instruction in instructions { draft.add(instruction) }
  draft.finish()
}

test "only a stitch in a new color begins a block" {
  stitch = Instruction.stitch(origin)
  built = build([
    :color("red"),
    stitch,
    :color("blue"),
    :color("red"),
    stitch,
    :color("blue"),
    stitch,
    :color("tan"),
  ])
  expect built.colors == ["red", "blue"]
  expect built.stitches.map(each => each.block) == [0, 0, 1]
}

test "a jump or a trim applies to one stitch, and a trim wins" {
  stitch = Instruction.stitch(origin)
  built = build([
    :color("red"),
    stitch,
    :jump,
    stitch,
    stitch,
    :trim,
    :jump,
    stitch,
    :jump,
    :trim,
    stitch,
  ])
  expect built.stitches.map(each => each.link) == [:sew, :jump, :sew, :trim, :trim]
}

test "a jump or a trim outlasts a COLOR line, even one that changes nothing" {
  stitch = Instruction.stitch(origin)
  built = build([:color("red"), stitch, :trim, :color("red"), stitch, :jump, :color("red"), stitch])
  expect built.stitches.map(each => each.link) == [:sew, :trim, :jump]
}

expect build([:stitch(origin)]) fails :no_color
expect build([:color("red"), :jump]) fails :empty

test "a design may have 1,000 blocks and no more" {
  var draft = Draft()
  for block in 0..1_000 {
    draft.add(:color("shade-{block % 2}"))
    draft.add(:stitch(origin))
  }

  draft.add(:color("red"))
  expect draft.add(:stitch(origin)) fails :too_many("color blocks", 1_000)
}
