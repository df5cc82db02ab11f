// Reads the built server's replies late and slowly, with the system's real buffers and timers. It
// takes 15 minutes.
import tasks
import /test/client { with_built_server }
import /test/late_caller { Ending, LateCaller }

fn main() {
  var callers: List<LateCaller> = [
    LateCaller { napkins: 3, delay: 65s },
    LateCaller { napkins: 10, slow_for: 150s },
  ]

  // On Linux, the system's buffers take two napkins' replies, and the server has to wait with more.
  for napkins in [1, 2, 3, 120] {
    for ending in Ending.all {
      callers.push(LateCaller { napkins, ending, delay: 880s })
      callers.push(LateCaller { napkins, ending, slow_for: 880s })
    }
  }

  with_built_server(port => { _ = tasks.map(callers, caller => caller.call(port)) })
}
