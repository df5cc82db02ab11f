// One caller's machine: how it's set up, and what it's sewing.
import ./design { Design }
import ./hoop { Hoop }

pub type Machine { hoop: Hoop? = none, design: Design? = none }

pub fn Machine.new() -> Machine { Machine {} }

pub fn Machine.mount_hoop(edit self, hoop: Hoop) { @hoop = hoop }

pub fn Machine.set_design(edit self, take design: Design) { @design = design }
