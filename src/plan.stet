// Works out every place where the needle will go down. A Plan can only be made here, and the
// machine sews nothing else.
import ./design { Color, Design, Link }
import ./geometry { Point }
import ./hoop { Hoop, is_safe }
import ./placement { Placement }
import ./refusal { Refusal }

// One stroke of the needle, which callers know as a stitch.
pub data Drop { at: Point, link: Link, block: Size }

pub type Plan {
  pub readonly hoop: Hoop,
  pub readonly drops: List<Drop>,
  pub readonly colors: List<Color>,
}
  // The needle never goes into the hoop.
  claim every drop in @drops { is_safe(@hoop, drop.at) }
  claim every drop in @drops { drop.block < @colors.size }
  claim @drops.size > 0

pub fn Plan.new(design: Design, placement: Placement, hoop: Hoop) -> Plan {
  claim if succeeds { result.hoop == hoop and result.colors == design.colors }

  // Every stitch of the design is sewn in its own color, and where it would be if it were the only
  // one.
  claim if succeeds {
    every stitch in design.stitches {
      any drop in result.drops {
        drop.at == placement.locate(stitch.at) and drop.block == stitch.block
      }
    }
  }

  var drops = List<Drop>()
  for index, stitch in design.stitches {
    at = placement.locate(stitch.at)
    if not hoop.has_room_at(at) { fail Refusal.hits_hoop(index + 1, at) }
    drops.push(Drop { at, link: stitch.link, block: stitch.block })
  }

  Plan { hoop, drops, colors: design.colors }
}
