// How long a connection is kept open, and how it's closed.
//
// A caller may still be reading when its commands end, so its last replies are waited for:
// - after `ERR unknown`, where `answer_commands` returns
// - after `ERR line`, where it fails with `:too_long`
// - once the caller has closed its sending side, where it fails with `:closed`
//
// They aren't waited for after a timeout or `ERR full`, or in a shutdown.
//
// Run slow/late_reading.stet after any change here. The quick tests don't notice a wait that has
// become too short.
import net
import tasks
import server/listener { Connection }
import ./reading { max_line_size }
import ./refusal { Refusal }
import ./talk { answer_commands }

const delivery_check_interval = 50ms
const full_reply = Refusal.full.reply()  // This is made ahead, since memory may have run out.

// A machine is lost with its connection, so a caller may take a while to read its replies, and to
// think between commands.
const patience = 15m

pub const options: listener.Options = listener.Options {
  idle_timeout: patience,
  write_timeout: patience,
  read_timeout: 60s,
  shutdown_timeout: 4s,
  files_per_connection: 0,
  memory_per_connection: 160 << 20,  // The largest job and its report were measured at 150 MB.
}

pub fn handle_connection(edit connection: Connection) {
  answer_commands(edit connection) catch reason {
    if reason is :too_long { connection.send(Refusal.long_line(max_line_size).reply()) }

    // A caller who has closed its sending side may still be reading.
    if reason is :too_long | :closed { deliver_replies(edit connection) }
    fail reason
  }

  deliver_replies(edit connection)
}

// Once a socket is closed, the system only keeps its unsent replies for a few minutes, or until the
// caller sends anything. So it stays open until the caller's side has them all.
fn deliver_replies(edit connection: Connection) {
  connection.flush()
  connection.mark_idle()
  socket = connection.socket
  Net.shutdown(socket)

  var is_caller_sending = true
  tasks.limit_waits(patience, () => {
    while tasks.yield_now() and is_delivering(socket) {
      if listener.is_draining() { fail listener.EndReason.closed }  // A shutdown doesn't wait.
      if is_caller_sending {
        is_caller_sending = drop_input(socket)
      } else {
        _ = tasks.sleep(delivery_check_interval)
      }
    }
  })
}

fn is_delivering(socket: net.ConnId) -> Bool {
  Net.unacked_bytes(socket) > 0 and Net.peek(socket) is not :broken
}

// A caller may not read until it has sent everything. Returns false at the end of its input.
fn drop_input(socket: net.ConnId) -> Bool {
  var input = List<u8>()
  tasks.limit_waits(delivery_check_interval, () => Net.read(socket, edit input, max_line_size))
    is not :closed
}

// The listener calls this last, for a connection that didn't end cleanly or that it had no room
// for. `ERR line` isn't sent from here, since it has to be among the replies that are waited for.
pub fn send_goodbye(socket: net.Conn, reason: listener.EndReason) {
  match reason {
    :full => _ = Net.write(socket, full_reply)
    :too_long | :draining | :idle | :stopped(_) | :closed | :aborted => {}
  }
}
