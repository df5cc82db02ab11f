// Sews a plan, one stroke at a time, and keeps a log of what the needle did.
import ./design { Color, Link }
import ./plan { Plan }
import ./rack { Rack, Swap }

// `stitch` is a position in the plan's drops, and `color` is the spool that was on the needle.
pub data Stroke { stitch: Size, needle: Size, color: Color, link: Link }

pub type State = ready(needle: Size) | needs_swap(Swap) | done | canceled

pub type Job {
  pub readonly plan: Plan,
  pub readonly log: List<Stroke> = [],
  pub readonly next: Size = 0,  // the stitch that the needle makes next
  pub readonly is_canceled: Bool = false,
}
  claim @next <= @plan.drops.size

  // The needle only goes down where the plan says, and never with the wrong color.
  claim every stroke in @log {
    stroke.stitch < @plan.drops.size
      and stroke.color == @plan.colors[@plan.drops[stroke.stitch].block]
  }

pub fn Job.new(take plan: Plan) -> Job { Job { plan } }

pub fn Job.is_under_way(self) -> Bool { not @is_canceled and @next < @plan.drops.size }

// The needle is chosen from the spools that are on the machine now, so it doesn't matter whether
// the operator made the swaps that were planned.
pub fn Job.state(self, rack: Rack) -> State {
  if @is_canceled { return :canceled }
  block = @plan.drops.get(@next)?.block else return :done
  color = @plan.colors[block]
  if rack.needle_with(color) is some(needle) { return :ready(needle) }
  :needs_swap(rack.swap_for(color, @plan.colors[block + 1..]))
}

// Whether a thread runs from a needle into the cloth, and the next stitch carries on with it.
pub fn Job.is_mid_thread(self) -> Bool { @is_under_way() and @next_link() is not :trim }

fn Job.next_link(self) -> Link { @plan.drops[@next].link }

// Makes `count` strokes, or fewer if the job ends or needs the operator.
pub fn Job.sew(edit self, rack: Rack, count: Size) {
  claim identical(@plan, old @plan)

  for _ in 0..count {
    :ready(needle) = @state(rack) else return
    color = rack.spools[needle] else panic("a needle that's ready has a spool")
    @log.push(Stroke { stitch: @next, needle, color, link: @next_link() })
    @next += 1
  }
}

pub fn Job.cancel(edit self) { @is_canceled = true }
