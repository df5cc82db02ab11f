// Sews a plan, one stroke at a time, and keeps a log of what the needle did.
import ./design { Color, Link }
import ./faults { Delay, Faults, max_delay }
import ./plan { Plan }
import ./rack { Rack, Swap }
import ./refusal { Refusal }

pub const max_backup = 20

// This covers a break however late it's noticed, and the stitch that the first missed one needs
// thread from.
pub const usual_backup = max_delay + 1

// How many stitches the machine goes back from the one where it notices a break.
pub type Backup = Int where 1 <= it <= max_backup

// `stitch` is a position in the plan's drops, and `color` is the spool that was on the needle. With
// a broken thread, the needle still goes down but catches nothing.
pub data Stroke { stitch: Size, needle: Size, color: Color, link: Link, is_caught: Bool }

// What the machine knows of a break.
pub data Alarm { needle: Size, noticed_at: Size }

// A break that the machine hasn't noticed yet. Other needles still sew meanwhile, and may break
// too.
data Gap { first_missed: Size, alarm: Alarm, broken_needles: List<Size> }

pub type State = ready(needle: Size) | needs_swap(Swap) | needs_thread(Alarm) | done | canceled

// A break opens a `gap`, and the machine sews on. When it notices, it backs up, and the gap becomes
// an `alarm`. That stops the job until the operator rethreads.
pub type Job {
  pub readonly plan: Plan,
  pub readonly backup: Backup,
  pub readonly log: List<Stroke> = [],
  pub readonly next: Size = 0,  // the stitch that the needle makes next
  pub readonly is_canceled: Bool = false,
  pub readonly breaks: Size = 0,
  // For each stitch, whether thread has been sewn to it from the one before. The log knows that
  // too, but every break asks, and searching a long log for each of them would be too slow.
  is_joined: List<Bool>,
  faults: Faults = Faults(),
  gap: Gap? = none,
  alarm: Alarm? = none,
}
  // ## The job follows the plan
  claim @next <= @plan.drops.size

  // The needle only goes down where the plan says, and never with the wrong color.
  claim every stroke in @log {
    stroke.stitch < @plan.drops.size
      and stroke.color == @plan.colors[@plan.drops[stroke.stitch].block]
  }

  // Thread only runs from one stitch to the next, and as the plan says. So it's cut at each of the
  // plan's trims, and whenever the machine backs up.
  claim every index, stroke in @log {
    if index > 0 and @log[index - 1].stitch == stroke.stitch - 1 {
      @plan.drops.get(stroke.stitch)?.link == stroke.link
    } else {
      stroke.link is :trim
    }
  }

  // ## No stitch is left out

  // Nothing is missing behind the needle, apart from a gap that's about to be noticed.
  claim every stitch in 0..(@gap?.first_missed else @next) { is_sewn(@log, @plan, stitch) }

  // The machine goes back to every stitch that it misses, or to one before it.
  claim every index, stroke in @log {
    stroke.is_caught
      or (@gap?.first_missed else @next) <= stroke.stitch
      or any later in index + 1..@log.size { @log[later].stitch <= stroke.stitch }
  }

  // The next stitch continues the thread, unless the machine has backed up to one that's sewn, or
  // that no thread is sewn to.
  claim if @gap is none and @next > 0 {
    is_sewn(@log, @plan, @next)
      or ends_with_caught(@log, @log.size, @next - 1)
      or restarts_line(@log, @log.size, @plan, @next)
  }

  // ## Before a break is noticed

  // It will be noticed within a few stitches, and before the job ends.
  claim if @gap is some(gap) {
    gap.first_missed < @next <= gap.alarm.noticed_at <= gap.first_missed + max_delay
      and gap.alarm.noticed_at < @plan.drops.size
      and @alarm is none
  }

  // The gap began on the needle's latest pass, and the needle that will be named did miss a stitch.
  claim if @gap is some(gap) {
    was_just_missed(@log, gap.first_missed) and @log.last()?.stitch == @next - 1
  }
  claim if @gap is some(gap) { has_missed(@log, gap.alarm) }

  // ## At the stop for a break

  // The machine has backed up by the count, and only gone further if it had to.
  claim if @alarm is some(alarm) {
    @next == max(alarm.noticed_at - @backup, 0)
      or (@next < alarm.noticed_at - @backup and must_go_back_to(@log, @plan, @next))
  }

  // It never stops for a needle that hasn't missed a stitch.
  claim if @alarm is some(alarm) { has_missed(@log, alarm) }

  // The job still has stitches to go, so it can't pass for finished.
  claim if @alarm is not none { @next < @plan.drops.size }

  // ## `is_joined` agrees with the log

  claim @is_joined.size == @plan.drops.size
  claim every stitch, is_joined in @is_joined {
    if stitch > 0 and @plan.drops[stitch].link is :sew { is_joined == is_sewn(@log, @plan, stitch) }
  }

// Whether the alarm's needle had no thread at the stitch where it's noticed, or a few before.
pub spec fn has_missed(log: [Stroke], alarm: Alarm) -> Bool {
  any stroke in log {
    stroke.needle == alarm.needle
      and not stroke.is_caught
      and stroke.stitch <= alarm.noticed_at <= stroke.stitch + max_delay
  }
}

// Whether the stitch was missed on the needle's latest pass.
spec fn was_just_missed(log: [Stroke], stitch: Int) -> Bool {
  last = log.last() else return false
  stitch <= last.stitch
    and log.get(log.size - 1 - (last.stitch - stitch)) is some(stroke)
    and stroke.stitch == stitch
    and not stroke.is_caught
}

// Whether resuming after this stitch would skip one that was just missed, or the thread to one.
spec fn must_go_back_to(log: [Stroke], plan: Plan, stitch: Int) -> Bool {
  was_just_missed(log, stitch)
    or (was_just_missed(log, stitch + 1)
      and plan.drops.get(stitch + 1)?.link is some(:sew)
      and not is_sewn(log, plan, stitch + 1))
}

// Whether the stitch is in the cloth, and joined to the one before it as the plan says. Backing up
// may have put a trim in place of a jump.
pub spec fn is_sewn(log: [Stroke], plan: Plan, stitch: Int) -> Bool {
  any index, stroke in log {
    stroke.stitch == stitch
      and stroke.is_caught
      and (stitch == 0
        or restarts_line(log, index, plan, stitch)
        or (ends_with_caught(log, index, stitch - 1)
          and plan.drops.get(stitch)?.link == stroke.link))
  }
}

// Whether the machine backs up to this stitch after `count` strokes, and the plan sews no thread to
// it.
spec fn restarts_line(log: [Stroke], count: Int, plan: Plan, stitch: Int) -> Bool {
  0 < count <= log.size
    and log[count - 1].stitch >= stitch
    and plan.drops.get(stitch)?.link is some(:jump | :trim)
}

// Whether the last of the first `count` strokes made this stitch.
spec fn ends_with_caught(log: [Stroke], count: Int, stitch: Int) -> Bool {
  0 < count <= log.size and log[count - 1].stitch == stitch and log[count - 1].is_caught
}

pub fn Job.new(take plan: Plan, backup: Backup) -> Job {
  is_joined = List.filled(plan.drops.size, false)
  Job { plan, backup, is_joined }
}

pub fn Job.is_under_way(self) -> Bool { not @is_canceled and @next < @plan.drops.size }

// The needle is chosen from the spools that are on the machine now. So it doesn't matter whether
// the operator made the swaps that were planned, or the machine has backed up over one.
// `napkins_after` only affects which spool a swap gives up.
pub fn Job.state(self, rack: Rack, napkins_after: Size) -> State {
  // After a break, sewing resumes at or before the first stitch that's missing.
  claim if result is :needs_thread(_) {
    every stitch in 0..@next { is_sewn(@log, @plan, stitch) }
  }

  claim if result is :needs_thread(alarm) { has_missed(@log, alarm) }

  claim (result is :done) == not (@is_under_way() or @is_canceled)

  // A finished napkin has no gap.
  claim if result is :done {
    every stitch in 0..@plan.drops.size { is_sewn(@log, @plan, stitch) }
  }

  // A swap is only asked for when no needle has the next stitch's color, and it loads that color.
  claim if result is :needs_swap(swap) {
    @next < @plan.drops.size
      and swap.load == @plan.colors[@plan.drops[@next].block]
      and not rack.spools.has(swap.load)
  }

  if @is_canceled { return :canceled }
  if @alarm is some(alarm) { return :needs_thread(alarm) }
  block = @plan.drops.get(@next)?.block else return :done
  color = @plan.colors[block]
  if rack.needle_with(color) is some(needle) { return :ready(needle) }
  :needs_swap(rack.swap_at(@plan.colors, block, napkins_after))
}

// Whether a thread runs from a needle into the cloth, and the next stitch carries on with it.
pub fn Job.is_mid_thread(self) -> Bool { @is_under_way() and @next_link() is not :trim }

// The machine trims the thread whenever it backs up.
fn Job.next_link(self) -> Link {
  if @log.last()?.stitch == @next - 1 { @plan.drops[@next].link } else { :trim }
}

// Makes `count` strokes, or fewer if the job ends or needs the operator.
pub fn Job.sew(edit self, rack: Rack, count: Size) {
  claim identical(@plan, old @plan) and @backup == old @backup
  claim if not (old self).is_under_way() { identical(self, old self) }
  claim @log.size <= old @log.size + count
  claim @log.size == old @log.size + count or @state(rack, napkins_after: 0) is not :ready(_)

  // The log only grows, and has the spool that was really on each needle.
  claim (old @log).is_prefix_of(@log)
  claim every index in old @log.size..@log.size {
    @log[index].needle < rack.spools.size and rack.spools[@log[index].needle] == @log[index].color
  }

  for _ in 0..count {
    // The swap that a stop asks for is dropped here, so the napkins after this one don't matter.
    :ready(needle) = @state(rack, napkins_after: 0) else return
    @make_stroke(needle, rack.spools[needle] else panic("a needle that's ready has a spool"))
  }
}

fn Job.make_stroke(edit self, needle: Size, color: Color) {
  proved require @next < @plan.drops.size and @alarm is none
  proved require color == @plan.colors[@plan.drops[@next].block]
  claim identical(@plan, old @plan) and @backup == old @backup
  claim @log.last() is some(made)
    and @log == old @log + [made]
    and made.needle == needle
    and made.color == color

  // Job's claims don't hold between these steps, so each is given just the fields that it needs.
  stitch = @next
  link = @next_link()
  if break_thread(edit @gap, edit @faults, @plan, stitch, needle) { @breaks += 1 }

  is_caught = not is_broken(@gap, needle)
  if is_caught and joins_last(@log, link) { @is_joined[stitch] = true }
  @log.push(Stroke { stitch, needle, color, link, is_caught })

  if @gap is some(gap) and gap.alarm.noticed_at == stitch {
    @next = back_up(gap, @backup, @plan, @is_joined)
    @alarm = gap.alarm
    @gap = none
  } else {
    @next += 1
  }
}

fn is_broken(gap: Gap?, needle: Size) -> Bool { gap?.broken_needles.has(needle) else false }

// Returns whether the needle's thread breaks at this stitch. If it's broken already, a break that
// was asked for here waits for the next pass.
fn break_thread(
  edit gap: Gap?,
  edit faults: Faults,
  plan: Plan,
  stitch: Size,
  needle: Size,
) -> Bool {
  if is_broken(gap, needle) { return false }
  delay = faults.take_break(stitch) else return false

  // The machine checks its threads after the last stitch, so a late break can't slip by.
  gap = widen(gap, stitch, Alarm { needle, noticed_at: min(stitch + delay, plan.drops.size - 1) })
  true
}

// Adds a break at `stitch` to the gap. The alarm is raised when the first of its breaks is noticed.
fn widen(take gap: Gap?, stitch: Size, alarm: Alarm) -> Gap {
  // The stop names the needle of that same break. In a tie, it's the one that broke first.
  claim match old gap {
    some(earlier) if earlier.alarm.noticed_at <= alarm.noticed_at => result.alarm == earlier.alarm
    else => result.alarm == alarm
  }

  earlier = gap else return Gap { first_missed: stitch, alarm, broken_needles: [alarm.needle] }
  Gap {
    first_missed: earlier.first_missed,
    alarm: if alarm.noticed_at < earlier.alarm.noticed_at { alarm } else { earlier.alarm },
    broken_needles: earlier.broken_needles + [alarm.needle],
  }
}

// Whether a stroke that catches would sew thread to its stitch from the log's last one.
fn joins_last(log: [Stroke], link: Link) -> Bool { link is :sew and log.last()?.is_caught == true }

// Goes back by the count, or further if that wouldn't cover the gap. The thread is trimmed first,
// so if the first missed stitch needs thread from the one before it, the gap begins with that one.
fn back_up(gap: Gap, count: Backup, plan: Plan, is_joined: [Bool]) -> Size {
  first = gap.first_missed
  needs_joining = plan.drops[first].link is :sew and not is_joined[first]
  start_of_gap = if needs_joining { first - 1 } else { first }
  max(min(gap.alarm.noticed_at - count, start_of_gap), 0)
}

// `number` counts from 1.
pub fn Job.add_break(edit self, number: Int, delay: Delay) {
  proved require @is_under_way()

  if not (@next < number <= @plan.drops.size) {
    fail Refusal.range("the stitch", @next + 1, @plan.drops.size)
  }

  @faults.add(number - 1, delay)
}

// The operator rethreads every needle whose thread has broken.
pub fn Job.rethread(edit self) {
  if @alarm is none or @is_canceled { fail Refusal.no_alarm }
  @alarm = none
}

// A new spool comes with a whole thread, though the sensor will still report the old one's break.
pub fn Job.note_new_spool(edit self, needle: Size) {
  if edit @gap is some(gap) { gap.broken_needles.retain(broken => broken != needle) }
}

pub fn Job.cancel(edit self) { @is_canceled = true }

// The counts in a job's REPORT.
pub data Counts {
  sewn: Size,    // different stitches that are in the cloth
  resewn: Size,  // strokes that went over one of those again
  missed: Size,  // strokes that had no thread
  breaks: Size,  // threads that broke
}

pub spec fn was_caught(log: [Stroke], stitch: Int) -> Bool {
  any stroke in log { stroke.stitch == stitch and stroke.is_caught }
}

pub fn Job.counts(self) -> Counts {
  // A stitch only counts as sewn if some stroke at it caught the thread.
  claim result.sewn == range_list(0, @plan.drops.size).count(stitch => was_caught(@log, stitch))
  claim result.missed == @log.count(stroke => not stroke.is_caught)
  claim result.sewn + result.resewn + result.missed == @log.size
  claim result.breaks == @breaks

  var is_in_cloth = List.filled(@plan.drops.size, false)
  var counts = Counts { sewn: 0, resewn: 0, missed: 0, breaks: @breaks }
  for index, stroke in @log {
    invariant every stitch, is_in in is_in_cloth { is_in == was_caught(@log[..index], stitch) }
    invariant counts.sewn == is_in_cloth.count(is_in => is_in)
    invariant counts.missed == @log[..index].count(each => not each.is_caught)

    if not stroke.is_caught {
      counts.missed += 1
    } else if is_in_cloth[stroke.stitch] {
      counts.resewn += 1
    } else {
      counts.sewn += 1
      is_in_cloth[stroke.stitch] = true
    }
  }

  counts
}
