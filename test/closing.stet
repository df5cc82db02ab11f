// Checks that a connection's last replies outlast the listener's own wait for a caller, which is
// two seconds. The system's buffers take two napkins' replies, but the caller's alone don't.
import tasks
import ./client { with_built_server }
import ./late_caller { Ending, LateCaller, leave_design_unfinished }

fn main() {
  with_built_server(port => {
    _ = tasks.map(Ending.all, ending => LateCaller { napkins: 2, ending, delay: 4s }.call(port))
    leave_design_unfinished(port)
  })
}
