// One caller's machine: how it's set up, and what it's sewing.
import ./hoop { Hoop }

pub type Machine { hoop: Hoop? = none }

pub fn Machine.new() -> Machine { Machine {} }

pub fn Machine.mount_hoop(edit self, hoop: Hoop) { @hoop = hoop }
