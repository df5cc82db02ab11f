// Reads the built server's replies late and slowly, with the system's real buffers and timers.
import tasks
import /test/client { with_built_server }
import /test/late_caller { LateCaller }

const callers = [
  LateCaller { napkins: 3, delay: 65s },
  LateCaller { napkins: 10, slow_for: 150s },
]

fn main() {
  with_built_server(port => { _ = tasks.map(callers, caller => caller.call(port)) })
}
