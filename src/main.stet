// embroider --listen HOST:PORT
//
// A simulated embroidery machine. README.md describes the protocol.

import cli
import net
import tasks
import server/listener
import ./connections

data Options is cli.Cli {
  listen: net.Address,  // where clients connect
}

// The exit code is 2 for a bad option, and 1 for any other failure.
fn main() {
  Options { listen: address } = cli.read<Options>("embroider")
  has_listened = listener.serve(
    address.host,
    address.port,
    connections.options,
    port => Console.line("listening on {address.line_with_port(port)}"),
    connection => connections.handle_connection(edit connection),
    connections.send_goodbye,
  )
  if not has_listened { tasks.quit(1) }
}
