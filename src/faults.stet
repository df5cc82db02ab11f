// The thread breaks that a caller has asked for.
import ./refusal { Refusal }

const max_breaks = 10_000

// The thread sensor notices a break within this many stitches of the first one that's missed.
pub const max_delay = 5

pub const usual_delay = 3

pub type Delay = Int where 0 <= it <= max_delay

// Each stitch's breaks happen in the order they were asked for, one each time that it's sewn.
pub type Faults { waiting: Map<Size, Deque<Delay>> = Map(), asked_for: Size = 0 }

pub fn Faults.new() -> Faults { Faults {} }

pub fn Faults.add(edit self, stitch: Size, delay: Delay) {
  if @asked_for >= max_breaks { fail Refusal.too_many("breaks in a job", max_breaks) }
  @waiting.get_or_insert(stitch, Deque()).push_back(delay)
  @asked_for += 1
}

pub fn Faults.take_break(edit self, stitch: Size) -> Delay? {
  edit delays = @waiting.get(stitch) else return none
  delays.pop_front()
}
