// A caller who sends napkins ahead, with their reports, and then takes its time over the replies.
// It panics or fails if it loses any. Both the scenes and the scripts run it.
import net
import tasks
import server/listener { Connection }
import ./client { check, next_line }

const stitches = 10_000  // A napkin's replies come to 164 KB.
const napkin_request = "START\nSEW\nREPORT\n"

// What the caller does after it has sent the napkins. All but the first end the connection.
pub type Ending = stays | closes_sending | mistypes | sends_long_line

pub data LateCaller {
  napkins: Size,
  ending: Ending = :stays,
  delay: Duration = 0s,     // how long it waits before it reads anything
  slow_for: Duration = 0s,  // how long it then reads 50 lines a second, before it speeds up
}

pub fn LateCaller.call(self, port: net.Port) {
  socket = net.connect("127.0.0.1", port)
  var machine = listener.wrap_outgoing(socket.id(), 60s)
  send_napkins(edit machine, @napkins)
  match @ending {
    :stays => {}
    :closes_sending => Net.shutdown(socket)
    :mistypes => send_now(edit machine, "tally\n")
    :sends_long_line => send_now(edit machine, "{"x".repeat(9_000)}\n")
  }

  _ = tasks.sleep(@delay)

  // It hasn't seen the refusal yet. If the server has closed its socket, this brings a reset.
  if @ending is :mistypes | :sends_long_line { send_now(edit machine, "STATUS\n") }

  slow_until = Clock.monotonic() + @slow_for
  for _ in 0..@napkins { read_napkin(edit machine, slow_until) }

  totals = "good={@napkins} spoiled=0 left={120 - @napkins} swaps=0"
  match @ending {
    :stays => check(edit machine, "TALLY", "OK ordered=120 {totals}")
    :closes_sending => {}
    :mistypes => check_line(edit machine, "ERR unknown command")
    :sends_long_line => check_line(edit machine, "ERR line a line may have 8192 bytes")
  }
}

// Closes its sending side in the middle of a design, which gets no reply, and then reads late.
pub fn leave_design_unfinished(port: net.Port) {
  socket = net.connect("127.0.0.1", port)
  var machine = listener.wrap_outgoing(socket.id(), 60s)
  set_up_napkin(edit machine)
  send_now(edit machine, "{napkin_request.repeat(2)}DESIGN\nCOLOR gold\n")
  Net.shutdown(socket)

  _ = tasks.sleep(5s)
  for _ in 0..2 { read_napkin(edit machine, slow_until: Clock.monotonic()) }
  extra = machine.read_some(100) catch :closed { return }
  panic("expected the connection to close, but got {extra.utf8_lossy()}")
}

pub fn send_napkins(edit machine: Connection, napkins: Size) {
  set_up_napkin(edit machine)
  check(edit machine, "ORDER 120", "OK")
  send_now(edit machine, napkin_request.repeat(napkins))
}

fn set_up_napkin(edit machine: Connection) {
  design = "DESIGN\nCOLOR gold\n{"STITCH 0 0\nSTITCH 50 0\n".repeat(stitches / 2)}END"
  for setting in ["HOOP ROUND 3000", "NEEDLES gold", design] { check(edit machine, setting, "OK") }
}

fn send_now(edit machine: Connection, lines: Str) {
  machine.send(lines)
  machine.flush()
}

fn read_napkin(edit machine: Connection, slow_until: MonotonicTime) {
  counts = "OK stitches={stitches} sewn={stitches} resewn=0 missed=0 breaks=0"
  for line in ["OK READY next=1", "OK DONE", counts, "NEEDLE 1 gold"] {
    check_line(edit machine, line)
  }

  for index in 0..stitches {
    if index % 50 == 0 and Clock.monotonic() < slow_until { _ = tasks.sleep(1s) }
    check_line(edit machine, "STITCH {index + 1} {index % 2 * 50} 0")
  }

  for line in ["TRIM", "END"] { check_line(edit machine, line) }
}

fn check_line(edit machine: Connection, expected: Str) {
  line = next_line(edit machine)
  if line != expected { panic("expected {expected}, but got {line}") }
}
