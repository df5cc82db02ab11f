// A stitch list as the caller sent it, before it's placed in a hoop.
import ./geometry { Offset }
import ./refusal { Refusal }

pub const max_stitches = 500_000
pub const max_blocks = 1_000
pub const max_color_size = 64

// A thread's name or catalog number. A dash stands for no thread.
pub type Color = Text
  where 1 <= it.size <= max_color_size
    and it != "-"
    and not it.char_list().any(c => c.is_unsafe_to_print())

// How the needle gets to a stitch from the one before.
pub type Link =
  | sew   // It lays thread that's part of the design.
  | jump  // It drags a loose thread along.
  | trim  // The thread is cut first.

// A block is a run of stitches in one color, and `block` is a position in the list of their colors.
pub data Stitch { at: Offset, link: Link, block: Size }

pub type Design { pub readonly stitches: List<Stitch>, pub readonly colors: List<Color> }
  claim @stitches.size > 0
  claim every stitch in @stitches { stitch.block < @colors.size }

pub type Instruction = color(Color) | stitch(Offset) | jump | trim

// A design that's still arriving. `color` and `link` apply to the next stitch.
pub type Draft {
  stitches: List<Stitch> = [],
  colors: List<Color> = [],
  color: Color? = none,
  link: Link = :sew,
}
  claim every stitch in @stitches { stitch.block < @colors.size }

pub fn Draft.new() -> Draft { Draft {} }

pub fn Draft.add(edit self, instruction: Instruction) {
  // A JUMP or a TRIM waits for the next stitch, whatever comes between them, and a TRIM wins.
  claim if succeeds {
    match instruction {
      :color(color) => identical(self, Draft { ..old self, color })
      :stitch(at) => adds_stitch(old self, self, at)
      :jump =>
        identical(self, Draft { ..old self, link: if old @link is :trim { :trim } else { :jump } })
      :trim => identical(self, Draft { ..old self, link: :trim })
    }
  }

  match instruction {
    :color(color) => @color = color
    :stitch(at) => @add_stitch(at)
    :jump => if @link is :sew { @link = :jump }
    :trim => @link = :trim
  }
}

// The stitch goes at the end, with the color and the link that were waiting. Only a change of color
// begins a block.
spec fn adds_stitch(before: Draft, after: Draft, at: Offset) -> Bool {
  color = before.color else return false
  after.colors
      == (if before.colors.last() == color { before.colors } else { before.colors + [color] })
    and after.stitches
      == before.stitches + [Stitch { at, link: before.link, block: after.colors.size - 1 }]
    and after.color == color
    and after.link is :sew
}

fn Draft.add_stitch(edit self, at: Offset) {
  color = @color else fail Refusal.no_color
  if @stitches.size >= max_stitches { fail Refusal.too_many("stitches", max_stitches) }
  if @colors.last() != color {
    if @colors.size >= max_blocks { fail Refusal.too_many("color blocks", max_blocks) }
    @colors.push(color)
  }

  @stitches.push(Stitch { at, link: @link, block: @colors.size - 1 })
  @link = :sew
}

pub fn Draft.finish(take self) -> Design {
  claim succeeds == (old @stitches.size > 0)
  claim if succeeds {
    result.stitches == old @stitches and result.colors == old @colors
  }

  Draft { stitches, colors, .. } = take self
  if stitches.is_empty() { fail Refusal.empty }
  Design { stitches, colors }
}
