// A caller who sends napkins ahead, with their reports, and then takes its time over the replies.
// It panics or fails if it loses any. Both the scenes and the scripts run it.
import net
import tasks
import ./client { Client }

const stitches = 10_000  // A napkin's replies come to 164 KB.

const napkin_setup: List<Text> = [
  "HOOP ROUND 3000",
  "NEEDLES gold",
  "DESIGN\nCOLOR gold\n{"STITCH 0 0\nSTITCH 50 0\n".repeat(stitches / 2)}END",
]

const napkin_request = "START\nSEW\nREPORT\n"

// What the caller does after it has sent the napkins. All but the first end the connection.
pub type Ending = stays | closes_sending | mistypes | sends_long_line

pub data LateCaller {
  napkins: Size,
  ending: Ending = :stays,
  delay: Duration = 0s,     // how long it waits before it reads anything
  slow_for: Duration = 0s,  // how long it then reads 50 lines a second, before it speeds up
}

pub fn LateCaller.call(self, port: net.Port) {
  var machine = send_napkins(port, @napkins)
  match @ending {
    :stays => {}
    :closes_sending => machine.close_sending()
    :mistypes => machine.send("tally\n")
    :sends_long_line => machine.send("{"x".repeat(9_000)}\n")
  }

  _ = tasks.sleep(@delay)

  // It hasn't seen the refusal yet. If the server has closed its socket, this brings a reset.
  if @ending is :mistypes | :sends_long_line { machine.send("STATUS\n") }

  slow_until = Clock.monotonic() + @slow_for
  for _ in 0..@napkins { read_napkin(edit machine, slow_until) }

  totals = "good={@napkins} spoiled=0 left={120 - @napkins} swaps=0"
  match @ending {
    :stays => machine.check_reply_starts("TALLY", "OK ordered=120 {totals}")
    :closes_sending => {}
    :mistypes => machine.check_whole_line("ERR unknown command")
    :sends_long_line => machine.check_whole_line("ERR line a line may have 8192 bytes")
  }
}

// Closes its sending side in the middle of a design, which gets no reply, and then reads late.
pub fn leave_design_unfinished(port: net.Port) {
  var machine = Client(port, napkin_setup)
  machine.send("{napkin_request.repeat(2)}DESIGN\nCOLOR gold\n")
  machine.close_sending()

  _ = tasks.sleep(5s)
  for _ in 0..2 { read_napkin(edit machine, slow_until: Clock.monotonic()) }
  machine.check_closed()
}

// Returns a caller who has sent the napkins of an order, and read none of their replies.
pub fn send_napkins(port: net.Port, napkins: Size) -> Client {
  var machine = Client(port, napkin_setup + ["ORDER 120"])
  machine.send(napkin_request.repeat(napkins))
  machine
}

fn read_napkin(edit machine: Client, slow_until: MonotonicTime) {
  counts = "OK stitches={stitches} sewn={stitches} resewn=0 missed=0 breaks=0"
  for line in ["OK READY next=1", "OK DONE", counts, "NEEDLE 1 gold"] {
    machine.check_whole_line(line)
  }

  for index in 0..stitches {
    if index % 50 == 0 and Clock.monotonic() < slow_until { _ = tasks.sleep(1s) }
    machine.check_whole_line("STITCH {index + 1} {index % 2 * 50} 0")
  }

  for line in ["TRIM", "END"] { machine.check_whole_line(line) }
}
