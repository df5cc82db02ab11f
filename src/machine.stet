// One caller's machine: how it's set up, and what it's sewing.
import ./design { Design }
import ./hoop { Hoop }
import ./placement { Placement }
import ./plan { JumpLimit, Limits, Plan }
import ./rack { Rack }
import ./refusal { Refusal }
import ./split { StitchLimit }

pub type Machine {
  hoop: Hoop? = none,
  rack: Rack? = none,
  design: Design? = none,
  placement: Placement = placement.centered,
  limits: Limits = Limits {},
}

pub fn Machine.new() -> Machine { Machine {} }

pub fn Machine.mount_hoop(edit self, hoop: Hoop) { @hoop = hoop }

pub fn Machine.set_needles(edit self, take rack: Rack) { @rack = rack }

pub fn Machine.needles(self) -> read Rack { @rack else fail Refusal.missing("NEEDLES") }

pub fn Machine.set_design(edit self, take design: Design) { @design = design }

// This replaces the last placement, and doesn't add to it.
pub fn Machine.place(edit self, placement: Placement) { @placement = placement }

pub fn Machine.set_max_stitch(edit self, length: StitchLimit) { @limits.max_stitch = length }

pub fn Machine.set_max_jump(edit self, length: JumpLimit) { @limits.max_jump = length }

pub fn Machine.plan(self) -> Plan {
  hoop = @hoop else fail Refusal.missing("HOOP")
  design = @design else fail Refusal.missing("DESIGN")
  Plan(design, @placement, hoop, @limits)
}
