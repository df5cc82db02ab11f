// An order for a number of good napkins, and what it has taken so far.
import ./job { Job, Tally }
import ./refusal { Refusal }

pub const max_ordered = 1_000
const max_napkins = 2_000  // This counts the spoiled ones too.

pub type Quantity = Int where 1 <= it <= max_ordered

pub table Grade | word: Str {
  good          | "GOOD"
  spoiled       | "SPOILED"
}

// A napkin whose job has ended, with the counts from its report.
pub data Napkin { grade: Grade, tally: Tally, breaks: Size }

pub type Order {
  pub readonly ordered: Quantity,
  pub readonly napkins: List<Napkin> = [],  // One that's under way isn't here yet.
  pub readonly swaps: Size = 0,             // every LOAD, whether or not the machine asked for it
}

pub fn Order.new(ordered: Quantity) -> Order { Order { ordered } }

pub fn Order.count(self, grade: Grade) -> Size { @napkins.count(napkin => napkin.grade == grade) }

// A napkin that's under way is still one of these.
pub fn Order.left(self) -> Size { @ordered - @count(:good) }

pub fn Order.check_not_complete(self) {
  if @left() == 0 { fail Refusal.complete }
}

pub fn Order.check_room(self) {
  @check_not_complete()
  if @napkins.size >= max_napkins { fail Refusal.too_many("napkins in an order", max_napkins) }
}

// Counts the napkin of a job that has just ended.
pub fn Order.record(edit self, job: Job) {
  if job.is_canceled and job.log.is_empty() { return }  // The linen is unmarked.
  grade: Grade = if job.is_canceled { :spoiled } else { :good }
  @napkins.push(Napkin { grade, tally: job.tally(), breaks: job.breaks })
}

// `number` counts from 1.
pub fn Order.spoil(edit self, number: Int) {
  if not (1 <= number <= @napkins.size) { fail Refusal.no_napkin }
  @napkins[number - 1].grade = :spoiled
}

pub fn Order.note_swap(edit self) { @swaps += 1 }
