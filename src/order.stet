// An order for a number of good napkins, and what it has taken so far.
import ./job { is_sewn, Job, Counts, was_caught }
import ./refusal { Refusal }

pub const max_ordered = 1_000
const max_napkins = 2_000  // This counts the spoiled ones too.

pub type Quantity = Int where 1 <= it <= max_ordered

pub table Grade | word: Str {
  good          | "GOOD"
  spoiled       | "SPOILED"
}

// A napkin whose job has ended, with the counts from its report.
pub data Napkin { grade: Grade, counts: Counts }

pub type Order {
  pub readonly ordered: Quantity,
  pub readonly napkins: List<Napkin> = [],  // One that's under way isn't here yet.
  pub readonly swaps: Size = 0,             // every LOAD, whether or not the machine asked for it
}
  // An order never has more good napkins than were ordered.
  claim good_in(@napkins) <= @ordered
  claim @napkins.size <= 2_000

pub spec fn good_in(napkins: [Napkin]) -> Int { napkins.count(napkin => napkin.grade is :good) }

// Whether the order can take another napkin, whichever way it turns out.
pub spec fn has_room(order: Order) -> Bool {
  good_in(order.napkins) < order.ordered and order.napkins.size < 2_000
}

// Whether the napkin has the job's counts, and is good just if the job wasn't canceled. Then it has
// every stitch in the cloth.
pub spec fn is_napkin_of(napkin: Napkin, job: Job) -> Bool {
  napkin.counts.sewn
      == range_list(0, job.plan.drops.size).count(stitch => was_caught(job.log, stitch))
    and napkin.counts.missed == job.log.count(stroke => not stroke.is_caught)
    and napkin.counts.sewn + napkin.counts.resewn + napkin.counts.missed == job.log.size
    and napkin.counts.breaks == job.breaks
    and (napkin.grade is :good) == not job.is_canceled
    and (napkin.grade is :spoiled
      or every stitch in 0..job.plan.drops.size { is_sewn(job.log, job.plan, stitch) })
}

// Whether the job's napkin has been added to the others, or left out if the needle never went down.
pub spec fn adds_napkin(before: [Napkin], after: [Napkin], job: Job) -> Bool {
  if job.log.is_empty() { return after == before }
  after.last() is some(napkin) and after == before + [napkin] and is_napkin_of(napkin, job)
}

pub fn Order.new(ordered: Quantity) -> Order { Order { ordered } }

pub fn Order.count(self, grade: Grade) -> Size { @napkins.count(napkin => napkin.grade == grade) }

// A napkin that's under way is still one of these.
pub fn Order.left(self) -> Size {
  claim result == @ordered - good_in(@napkins)

  @ordered - @count(:good)
}

pub fn Order.check_not_complete(self) {
  if @left() == 0 { fail Refusal.complete }
}

pub fn Order.check_room(self) {
  @check_not_complete()
  if @napkins.size >= max_napkins { fail Refusal.too_many("napkins in an order", max_napkins) }
}

// Counts the napkin of a job that has just ended.
pub fn Order.record(edit self, job: Job) {
  proved require has_room(self) and not job.is_under_way()
  claim adds_napkin(old @napkins, @napkins, job)
  claim @ordered == old @ordered and @swaps == old @swaps

  if job.is_canceled and job.log.is_empty() { return }  // The linen is unmarked.
  grade: Grade = if job.is_canceled { :spoiled } else { :good }
  @napkins.push(Napkin { grade, counts: job.counts() })
}

// `number` counts from 1.
pub fn Order.spoil(edit self, number: Int) {
  if not (1 <= number <= @napkins.size) { fail Refusal.no_napkin }
  @napkins[number - 1].grade = :spoiled
}

pub fn Order.note_swap(edit self) { @swaps += 1 }
