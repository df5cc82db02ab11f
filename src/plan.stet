// Works out every place where the needle will go down. A Plan can only be made here, and the
// machine sews nothing else.
import ./design { Color, Design, Link, max_stitches, Stitch }
import ./geometry { is_within, Point }
import ./hoop { Hoop, is_safe }
import ./placement { Placement }
import ./refusal { Refusal }
import ./split { is_along, StitchLimit }

pub type JumpLimit = Int where 0 <= it <= geometry.max_reach

pub data Limits { max_stitch: StitchLimit = 70, max_jump: JumpLimit = 30 }

// One stroke of the needle, which callers know as a stitch.
pub data Drop { at: Point, link: Link, block: Size }

pub type Plan {
  pub readonly hoop: Hoop,
  pub readonly limits: Limits,
  pub readonly drops: List<Drop>,
  pub readonly colors: List<Color>,
  pub readonly legs: ProofOnly<List<List<Drop>>>,  // the drops for each stitch of the design
}
  claim @drops == @legs.flat_map(leg => leg)

  // The needle never goes into the hoop.
  claim every drop in @drops { is_safe(@hoop, drop.at) }
  claim every drop in @drops { drop.block < @colors.size }
  claim 0 < @drops.size <= max_stitches
  claim every index in 1..@drops.size { may_follow(@drops[index - 1], @drops[index], @limits) }

// No stitch is too long, and no thread is left across a long jump or between two colors.
pub spec fn may_follow(before: Drop, drop: Drop, limits: Limits) -> Bool {
  match drop.link {
    :sew => drop.block == before.block and is_within(before.at, drop.at, limits.max_stitch)
    :jump => drop.block == before.block and is_within(before.at, drop.at, limits.max_jump)
    :trim => true
  }
}

// Whether these are the drops for `goal`, a placed stitch that comes after `previous`. Only a
// stitch that's sewn and too long takes more than one.
pub spec fn is_leg(leg: [Drop], previous: Drop?, goal: Drop, limits: Limits) -> Bool {
  before = previous else return leg == [Drop { ..goal, link: :trim }]
  is_long_jump = goal.link is :jump and not is_within(before.at, goal.at, limits.max_jump)
  if goal.block != before.block or is_long_jump { return leg == [Drop { ..goal, link: :trim }] }
  if goal.link is not :sew or is_within(before.at, goal.at, limits.max_stitch) {
    return leg == [goal]
  }

  leg.size > 0 and every index, drop in leg {
    drop.link is :sew
      and drop.block == goal.block
      and is_along(drop.at, before.at, goal.at, index + 1, leg.size)
  }
}

pub spec fn placed(stitch: Stitch, placement: Placement) -> Drop {
  Drop { at: placement.locate(stitch.at), link: stitch.link, block: stitch.block }
}

// Whether there's a leg for each stitch, in the design's order.
pub spec fn follows(
  legs: [List<Drop>],
  stitches: [Stitch],
  placement: Placement,
  limits: Limits,
) -> Bool {
  legs.size == stitches.size and every index, stitch in stitches {
    previous = if index > 0 { some(placed(stitches[index - 1], placement)) } else { none }
    is_leg(legs[index], previous, placed(stitch, placement), limits)
  }
}

// Whether `at` is where a stitch is placed, or on the line that's sewn to it.
pub spec fn needs_needle_at(
  stitches: [Stitch],
  index: Size,
  placement: Placement,
  at: Point,
) -> Bool {
  stitch = stitches.get(index) else return false
  to = placement.locate(stitch.at)
  if at == to { return true }
  before = stitches.get(index - 1) else return false
  stitch.link is :sew and stitch.block == before.block and any pieces: Size {
    any piece in 1..=pieces { is_along(at, placement.locate(before.at), to, piece, pieces) }
  }
}

pub fn Plan.new(
  design: Design,
  placement: Placement,
  hoop: Hoop,
  limits: Limits = Limits {},
) -> Plan {
  claim if succeeds {
    result.hoop == hoop and result.limits == limits and result.colors == design.colors
  }

  // Every stitch of the design is sewn in its own color, and where it would be if it were the only
  // one.
  claim if succeeds {
    every stitch in design.stitches {
      any drop in result.drops {
        drop.at == placement.locate(stitch.at) and drop.block == stitch.block
      }
    }
  }

  // The plan has the design's stitches in order, with nothing between them but even pieces.
  claim if succeeds { follows(result.legs, design.stitches, placement, limits) }

  // The needle crosses the design's own JUMP or TRIM in one move without sewing, and a TRIM is cut.
  claim if succeeds {
    every index, stitch in design.stitches {
      if stitch.link is not :sew {
        result.legs[index] is [drop] and (drop.link is :trim or drop.link == stitch.link)
      }
    }
  }

  // A design is only refused for the hoop if the stitch that's named does come too close to it.
  claim if fails Refusal.hits_hoop(number, at) {
    0 < number <= design.stitches.size
      and not is_safe(hoop, at)
      and needs_needle_at(design.stitches, number - 1, placement, at)
  }

  var drops = List<Drop>()
  spec var legs = List<List<Drop>>()
  for index, stitch in design.stitches {
    // Each stitch adds its own leg, and leaves the needle on that stitch.
    invariant follows(legs, design.stitches[..index], placement, limits)
    invariant (index == 0) == (drops.size == 0)
    invariant if index > 0 {
      drops[drops.size - 1].at == placement.locate(design.stitches[index - 1].at)
        and drops[drops.size - 1].block == design.stitches[index - 1].block
    }

    goal = Drop { at: placement.locate(stitch.at), link: stitch.link, block: stitch.block }
    check_room(hoop, goal.at, index)

    // Rounding can put a piece's end just outside the line between two safe stitches.
    steps = route(drops.last(), goal, limits)
    for step in steps { check_room(hoop, step.at, index) }

    if drops.size + steps.size > max_stitches { fail Refusal.too_many("stitches", max_stitches) }
    spec legs = legs + [steps]
    drops.append(steps)
  }

  Plan { hoop, limits, drops, colors: design.colors, legs: proof_only(legs) }
}

fn check_room(hoop: Hoop, at: Point, stitch_index: Size) {
  if not hoop.has_room_at(at) { fail Refusal.hits_hoop(stitch_index + 1, at) }
}

// The drops that take the needle from `previous` to `goal`.
fn route(previous: Drop?, goal: Drop, limits: Limits) -> List<Drop> {
  claim is_leg(result, previous, goal, limits)
  claim result.size > 0 and result[result.size - 1].at == goal.at
  claim every drop in result { drop.block == goal.block }
  claim if previous is some(before) { may_follow(before, result[0], limits) }
  claim every index in 1..result.size { may_follow(result[index - 1], result[index], limits) }

  before = previous else return [Drop { ..goal, link: :trim }]
  if needs_trim(before, goal, limits) { return [Drop { ..goal, link: :trim }] }
  if goal.link is not :sew { return [goal] }
  split.split(before.at, goal.at, limits.max_stitch).map(at => Drop { ..goal, at })
}

fn needs_trim(before: Drop, goal: Drop, limits: Limits) -> Bool {
  x = goal.at.x - before.at.x
  y = goal.at.y - before.at.y
  is_long = x * x + y * y > limits.max_jump * limits.max_jump
  goal.block != before.block or (goal.link is :jump and is_long)
}

// The first drop's link stands for the trim that ends the job.
pub fn Plan.trims(self) -> Size { @drops.count(drop => drop.link is :trim) }
