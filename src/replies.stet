// Words the replies. Callers count stitches and needles from 1.
import ./design { Color, Link }
import ./geometry { Point }
import ./job { Alarm, Job, Stroke, Counts }
import ./machine { Machine }
import ./plan { Plan }
import ./rack { Swap }

pub fn status(machine: Machine) -> Text {
  job = machine.last_job()
  match machine.state() {
    :ready(_) => "OK READY next={job.next + 1}"
    :needs_swap(swap) => "OK {describe_swap(swap)} next={job.next + 1}"
    :needs_thread(Alarm { needle, noticed_at }) =>
      "OK BREAK needle={needle + 1} noticed={noticed_at + 1} next={job.next + 1}"
    :done => "OK DONE"
    :canceled => "OK CANCELED"
  }
}

pub fn plan_listing(plan: Plan, machine: Machine) -> Text {
  rack = machine.needles()
  assignments = rack.assign(plan.colors, machine.napkins_after())
  swaps = assignments.count(assignment => assignment.swap is not none)
  var out = "OK stitches={plan.drops.size} trims={plan.trims()} swaps={swaps}"
  if machine.order is some(order) {
    out.add(" left={order.left()} order-swaps={rack.count_swaps(plan.colors, order.left())}")
  }

  out.push('\n')
  for index, drop in plan.drops {
    if index > 0 { out.add(link_line(drop.link)) }
    if index == 0 or drop.block != plan.drops[index - 1].block {
      assignment = assignments[drop.block]
      if assignment.swap is some(swap) { out.add("{describe_swap(swap)}\n") }
      add_needle(edit out, assignment.needle, plan.colors[drop.block])
    }

    add_stitch(edit out, "STITCH", index, drop.at)
  }

  out.add("TRIM\nEND")
  out
}

// Lists what the needle did, in the words of the plan's listing.
pub fn report(job: Job) -> Text {
  var out = "OK stitches={job.plan.drops.size} {describe_counts(job.counts())}\n"
  for index, stroke in job.log {
    if index > 0 { out.add(link_line(stroke.link)) }
    if index == 0 or is_new_thread(job.log[index - 1], stroke) {
      add_needle(edit out, stroke.needle, stroke.color)
    }

    verb = if stroke.is_caught { "STITCH" } else { "MISSED" }
    add_stitch(edit out, verb, stroke.stitch, job.plan.drops[stroke.stitch].at)
  }

  if not job.log.is_empty() and not job.is_mid_thread() { out.add("TRIM\n") }
  out.add("END")
  out
}

pub fn tally(machine: Machine) -> Text {
  order = machine.current_order()
  var out = "OK ordered={order.ordered} good={order.count(:good)} spoiled={order.count(:spoiled)}"
  out.add(" left={order.left()} swaps={order.swaps}\n")
  for index, napkin in order.napkins {
    out.add("NAPKIN {index + 1} {napkin.grade.word} {describe_counts(napkin.counts)}\n")
  }

  if machine.is_busy() {
    job = machine.last_job()
    out.add("NAPKIN {order.napkins.size + 1} SEWING {describe_counts(job.counts())}\n")
  }

  out.add("END")
  out
}

fn describe_counts(counts: Counts) -> Text {
  "sewn={counts.sewn} resewn={counts.resewn} missed={counts.missed} breaks={counts.breaks}"
}

fn is_new_thread(before: Stroke, stroke: Stroke) -> Bool {
  stroke.needle != before.needle or stroke.color != before.color
}

fn describe_swap(swap: Swap) -> Text {
  "SWAP needle={swap.needle + 1} remove={swap.remove else "-"} load={swap.load}"
}

table link_line(link: Link) -> Str {
  :sew  => ""
  :jump => "JUMP\n"
  :trim => "TRIM\n"
}

fn add_needle(edit out: Text, needle: Size, color: Color) {
  out.add("NEEDLE {needle + 1} {color}\n")
}

fn add_stitch(edit out: Text, verb: Str, index: Size, at: Point) {
  out.add("{verb} {index + 1} {at.x} {at.y}\n")
}
