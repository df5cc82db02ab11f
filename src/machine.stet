// One caller's machine: how it's set up, and what it's sewing.
import ./design { Color, Design }
import ./faults { Delay }
import ./hoop { Hoop }
import ./job { Backup, Job, State, usual_backup }
import ./order { adds_napkin, good_in, has_room, Napkin, Order }
import ./placement { Placement }
import ./plan { follows, JumpLimit, Limits, Plan }
import ./rack { Rack }
import ./refusal { Refusal }
import ./split { StitchLimit }

const no_job = Refusal.missing("START")

pub type Setting =
  | hoop(Hoop)
  | needles(Rack)
  | design(Design)
  | placement(Placement)  // This replaces the last placement, and doesn't add to it.
  | max_stitch(StitchLimit)
  | max_jump(JumpLimit)
  | order(Order?)
  | backup(Backup)

// Refusals list the settings in this order.
pub table SettingName | word: Str {
  hoop                | "HOOP"
  needles             | "NEEDLES"
  design              | "DESIGN"
  placement           | "PLACE"
  max_stitch          | "MAX-STITCH"
  max_jump            | "MAX-JUMP"
  order               | "ORDER"
  backup              | "BACKUP"
}

table name_of(setting: Setting) -> SettingName {
  :hoop(_)       => :hoop
  :needles(_)    => :needles
  :design(_)     => :design
  :placement(_)  => :placement
  :max_stitch(_) => :max_stitch
  :max_jump(_)   => :max_jump
  :order(_)      => :order
  :backup(_)     => :backup
}

pub type Machine {
  pub readonly hoop: Hoop? = none,
  pub readonly rack: Rack? = none,
  pub readonly design: Design? = none,
  pub readonly placement: Placement = placement.centered,
  pub readonly limits: Limits = Limits {},
  pub readonly order: Order? = none,
  pub readonly backup: Backup = usual_backup,
  pub readonly to_resend: Set<SettingName> = Set(),  // those whose latest attempt was refused
  job: Job? = none,  // the job that's under way, or else the last one
}
  // A job only ever sews in the hoop that it was checked against.
  claim if under_way(@job) is some(job) { @hoop == job.plan.hoop }

  // And it sews the design that's set up, with that placement and those limits.
  claim if under_way(@job) is some(job) {
    @design is some(design)
      and job.plan.limits == @limits
      and job.plan.colors == design.colors
      and follows(job.plan.legs, design.stitches, @placement, @limits)
  }

  // It backs up by the count that's set.
  claim if under_way(@job) is some(job) { job.backup == @backup }

  // So a command that has moved a job on can always give its status.
  claim if @job is not none { @rack is not none }

  // No napkin is sewn that the order has no use for.
  claim if under_way(@job) is not none and @order is some(order) { has_room(order) }

  // Every napkin that's been sewn on is counted once, when its job ends. `set` and `spoil` have
  // claims of their own.
  claim every method except [set, spoil] { keeps_count(old self, self) }

spec fn under_way(latest: Job?) -> Job? {
  if latest is some(job) and job.is_under_way() { job } else { none }
}

// Whether the order's napkins are as they were, apart from that of a job that has just ended. A job
// can't be replaced before then, or take up again afterward.
spec fn keeps_count(before: Machine, after: Machine) -> Bool {
  earlier = before.order else return after.order is none
  order = after.order else return false
  if order.ordered != earlier.ordered { return false }
  if not before.is_busy() {
    return order.napkins == earlier.napkins
      and (not after.is_busy() or (after.job is some(fresh) and fresh.log.is_empty()))
  }

  before.job is some(begun)
    and after.job is some(job)
    and begun.log.is_prefix_of(job.log)
    and if job.is_under_way() {
      order.napkins == earlier.napkins
    } else {
      adds_napkin(earlier.napkins, order.napkins, job)
    }
}

spec fn is_complete(order: Order?) -> Bool {
  order is some(current) and good_in(current.napkins) == current.ordered
}

pub fn Machine.new() -> Machine { Machine {} }

// Whether the setting has been taken, and nothing else has changed but `to_resend`.
pub spec fn takes_setting(before: Machine, after: Machine, setting: Setting) -> Bool {
  limits = before.limits
  rest = Machine { ..before, to_resend: after.to_resend }
  match setting {
    :hoop(hoop) => identical(after, Machine { ..rest, hoop })
    :needles(rack) => identical(after, Machine { ..rest, rack })
    :design(design) => identical(after, Machine { ..rest, design })
    :placement(placement) => identical(after, Machine { ..rest, placement })
    :max_stitch(max_stitch) =>
      identical(after, Machine { ..rest, limits: Limits { ..limits, max_stitch } })
    :max_jump(max_jump) =>
      identical(after, Machine { ..rest, limits: Limits { ..limits, max_jump } })
    :order(order) => identical(after, Machine { ..rest, order })
    :backup(backup) => identical(after, Machine { ..rest, backup })
  }
}

pub fn Machine.set(edit self, take setting: Setting) {
  claim fails == (old self).is_busy()
  claim if succeeds { takes_setting(old self, self, old setting) }

  @check_not_busy()
  @to_resend.swap_remove(name_of(setting))
  match take setting {
    :hoop(hoop) => @hoop = hoop
    :needles(rack) => @rack = rack
    :design(design) => @design = design
    :placement(placement) => @placement = placement
    :max_stitch(length) => @limits.max_stitch = length
    :max_jump(length) => @limits.max_jump = length
    :order(order) => @order = order
    :backup(count) => @backup = count
  }
}

// Whether every setting, the order and the job are as they were.
pub spec fn keeps_all_but_to_resend(before: Machine, after: Machine) -> Bool {
  identical(after, Machine { ..before, to_resend: after.to_resend })
}

// Whether the six settings that only their own commands change are as they were. The job may have
// moved on.
pub spec fn keeps_settings_but_rack_and_order(before: Machine, after: Machine) -> Bool {
  after.hoop == before.hoop
    and after.design == before.design
    and after.placement == before.placement
    and after.limits == before.limits
    and after.backup == before.backup
}

pub fn Machine.note_refused(edit self, names: [SettingName]) { @to_resend.extend(names) }

pub fn Machine.is_busy(self) -> Bool {
  // Both the code and its claims call this, so a slip here would otherwise go unnoticed.
  claim result == (under_way(@job) is not none)

  @job?.is_under_way() else false
}

fn Machine.check_not_busy(self) {
  if @is_busy() { fail Refusal.busy }
}

// A caller may send START without waiting to hear that a setting was refused.
fn Machine.check_nothing_to_resend(self) {
  if @to_resend.is_empty() { return }
  names = SettingName.all.filter(name => @to_resend.has(name))
  fail Refusal.resend(names.map(name => name.word).join(" "))
}

pub fn Machine.needles(self) -> read Rack { @rack else fail Refusal.missing("NEEDLES") }

pub fn Machine.last_job(self) -> read Job { @job else fail no_job }

pub fn Machine.current_order(self) -> read Order { @order else fail Refusal.missing("ORDER") }

// How many napkins are left after the one that's under way, or else after the next one.
pub fn Machine.napkins_after(self) -> Size {
  order = @order else return 0
  max(order.left() - 1, 0)
}

pub fn Machine.state(self) -> State { @last_job().state(@needles(), @napkins_after()) }

pub fn Machine.plan(self) -> Plan {
  claim (fails Refusal.resend(_)) == not @to_resend.is_empty()
  claim (fails Refusal.complete) == (@to_resend.is_empty() and is_complete(@order))

  @check_nothing_to_resend()
  if @order is some(order) { order.check_not_complete() }
  @make_plan()
}

// START and PLAN each make their own checks first. Only START gets `limit`, which comes after
// `resend` and before any refusal from here.
fn Machine.make_plan(self) -> Plan {
  hoop = @hoop else fail Refusal.missing("HOOP")
  design = @design else fail Refusal.missing("DESIGN")
  Plan(design, @placement, hoop, @limits)
}

// Begins a job on a fresh napkin.
pub fn Machine.start(edit self) {
  claim if fails { identical(self, old self) }
  claim if (old self).is_busy() {
    fails Refusal.busy
  } else {
    (fails Refusal.resend(_)) == not @to_resend.is_empty()
  }

  claim (fails Refusal.complete) == (@to_resend.is_empty() and is_complete(@order))

  claim if succeeds { under_way(@job) is some(job) and job.log.is_empty() }

  @check_not_busy()
  @check_nothing_to_resend()
  if @order is some(order) { order.check_room() }
  plan = @make_plan()
  if @rack is none { fail Refusal.missing("NEEDLES") }
  @job = Job(plan, @backup)
}

pub fn Machine.sew(edit self, count: Size) { @work_on_job(:sew(count)) }

// `number` counts from 1.
pub fn Machine.add_break(edit self, number: Int, delay: Delay) {
  @work_on_job(:add_break(number, delay))
}

pub fn Machine.cancel(edit self) { @work_on_job(:cancel) }

type Work = sew(count: Size) | add_break(number: Int, delay: Delay) | cancel

// A job can only end here, so this is the one place that counts its napkin.
fn Machine.work_on_job(edit self, work: Work) {
  edit job = @job else fail no_job
  if not job.is_under_way() { fail no_job }
  match work {
    :sew(count) => job.sew(@rack else panic("a job can't start without needles"), count)
    :add_break(number, delay) => job.add_break(number, delay)
    :cancel => job.cancel()
  }

  if not job.is_under_way() and edit @order is some(order) { order.record(job) }
}

// This isn't one of the kinds of Work, since after a job has ended it gets `threaded`.
pub fn Machine.rethread(edit self) {
  edit job = @job else fail no_job
  job.rethread()
}

// Whether the latest job was canceled.
pub spec fn is_canceled(machine: Machine) -> Bool { machine.job is some(job) and job.is_canceled }

// `number` counts from 1.
pub fn Machine.spoil(edit self, number: Int) {
  claim succeeds == (old @order is some(order) and 1 <= number <= order.napkins.size)
  claim if succeeds { spoils_napkin(old self, self, number) }
  claim if fails { identical(self, old self) }

  edit order = @order else fail Refusal.missing("ORDER")
  order.spoil(number)
}

// Whether this napkin is now spoiled, and nothing else has changed.
pub spec fn spoils_napkin(before: Machine, after: Machine, number: Int) -> Bool {
  before.order is some(earlier)
    and after.order is some(order)
    and earlier.napkins.get(number - 1) is some(napkin)
    and order.napkins
      == earlier.napkins.with_item_at(number - 1, Napkin { ..napkin, grade: :spoiled })
    and order.ordered == earlier.ordered
    and order.swaps == earlier.swaps
    and identical(after, Machine { ..before, order: after.order })
}

// `number` counts from 1.
pub fn Machine.load(edit self, number: Int, color: Color) {
  claim if succeeds { loads_spool(old self, self, number, color) }

  edit rack = @rack else fail Refusal.missing("NEEDLES")
  if not (1 <= number <= rack.spools.size) { fail Refusal.range("the needle", 1, rack.spools.size) }

  // Changing a spool in the middle of a line of stitches could leave a gap in it.
  if @job is some(job) and job.is_mid_thread() { fail Refusal.mid_thread }
  rack.load(number - 1, color)
  if edit @job is some(job) { job.note_new_spool(number - 1) }
  if edit @order is some(order) { order.note_swap() }
}

// Whether the needle has this color, and the others have what they had.
pub spec fn loads_spool(before: Machine, after: Machine, number: Int, color: Color) -> Bool {
  before.rack is some(earlier)
    and after.rack is some(rack)
    and 0 < number <= earlier.spools.size
    and rack.spools == earlier.spools.with_item_at(number - 1, color)
}
