// Runs one command on a machine, and returns its reply.
import tasks
import server/listener { Connection }
import ./machine {
  is_canceled, keeps_settings_but_rack_and_order, loads_spool, Machine, spoils_napkin,
  takes_setting,
}
import ./protocol { Command }
import ./reading { read_design }
import ./refusal { Refusal }
import ./replies

const listing_bytes_per_stitch = 64  // This leaves room for the text to grow.
const strokes_per_turn = 2_000       // These take under a millisecond.

pub fn run(edit machine: Machine, take command: Command, edit connection: Connection) -> Text {
  // A command that's refused changes nothing here.
  claim if fails { identical(machine, old machine) }

  // No command gets OK for working on a job that has ended, or was never begun.
  claim if succeeds and works_on_job(old command) { (old machine).is_busy() }

  // SEW and CANCEL are refused for nothing else, and an OK to CANCEL means that it was in time.
  claim if old command is :sew(_) | :cancel {
    if (old machine).is_busy() { succeeds } else { fails Refusal.missing(_) }
  }

  claim if succeeds and old command is :cancel { is_canceled(machine) }

  // However long a job is, no command sews more at once than other callers can wait for.
  claim before Machine.sew(_, count) { count <= strokes_per_turn }

  // The setup is just what the caller has sent.
  claim if succeeds {
    match old command {
      :set(setting) => takes_setting(old machine, machine, setting)
      :design =>
        machine.design is some(design) and takes_setting(old machine, machine, :design(design))
      :load(needle, color) => keeps_settings_but_rack_and_order(old machine, machine)
        and loads_spool(old machine, machine, needle, color)
      else =>
        keeps_settings_but_rack_and_order(old machine, machine) and machine.rack == old machine.rack
    }
  }

  // An order's swaps are the LOADs that were taken.
  claim if succeeds and old command is not :set(_) and old machine.order is some(earlier) {
    machine.order is some(order) and order.swaps == earlier.swaps + Int(old command is :load(..))
  }

  claim if succeeds and old command is :spoil(napkin) {
    spoils_napkin(old machine, machine, napkin)
  }

  match take command {
    :set(setting) => machine.set(setting)
    :design => machine.set(:design(read_design(edit connection)))
    :load(needle, color) => machine.load(needle, color)
    :break_thread(stitch, delay) => machine.add_break(stitch, delay)
    :rethread => machine.rethread()
    :cancel => machine.cancel()
    :spoil(napkin) => machine.spoil(napkin)
    :plan => {
      plan = machine.plan()
      connection.reserve_memory(plan.drops.size * listing_bytes_per_stitch)
      return replies.plan_listing(plan, machine)
    }
    :start => {
      machine.start()
      return replies.status(machine)
    }
    :sew(count) => {
      sew_in_turns(edit machine, count)
      return replies.status(machine)
    }
    :status => return replies.status(machine)
    :report => {
      job = machine.last_job()
      connection.reserve_memory(job.log.size * listing_bytes_per_stitch)
      return replies.report(job)
    }
    :tally => return replies.tally(machine)
  }

  "OK"
}

spec fn works_on_job(command: Command) -> Bool {
  match command {
    :sew(_) | :break_thread(..) | :rethread | :cancel => true
    :set(_) | :design | :plan | :start | :load(..) | :status | :report | :spoil(_) | :tally => false
  }
}

fn sew_in_turns(edit machine: Machine, count: Size) {
  var left = count
  loop {
    strokes = min(left, strokes_per_turn)
    machine.sew(strokes)
    left -= strokes
    if left == 0 or machine.state() is not :ready(_) { return }

    // Even in a shutdown the rest is sewn, so that the reply is never for just part of the count.
    _ = tasks.yield_now()
  }
}
