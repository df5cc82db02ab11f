// Runs the largest job that the limits allow through the built server, beside a small one, and
// then the largest order. It also checks that long jobs don't hold up another caller.
import net
import tasks
import server/listener { Connection }
import ./client { ask, check, check_listing, next_line, with_built_server }

// Does whatever the machine asks, until the job is done.
fn operate(edit machine: Connection) {
  loop {
    reply = ask(edit machine, "SEW")
    match reply.words().list() {
      ["OK", "DONE"] => return
      ["OK", "BREAK", ..] => check(edit machine, "RETHREAD", "OK")
      ["OK", "SWAP", needle, _, load, _] => check(
        edit machine,
        "LOAD {needle.trim_prefix("needle=")} {load.trim_prefix("load=")}",
        "OK",
      )
      else => panic("SEW got {reply}")
    }
  }
}

// There's one more color than there are needles, and each has the longest name.
fn color(block: Int) -> Text { (block % 65).zero_pad(64) }

fn striped_design(stitches: Int, color_of: fn(Int) -> Text) -> Text {
  var lines = "DESIGN\n"
  for stitch in 0..stitches {
    if stitch % 500 == 0 { lines.add("COLOR {color_of(stitch / 500)}\n") }
    lines.add("STITCH {stitch % 500 * 10 - 2500} {stitch / 500 * 5 - 2500}\n")
  }

  lines + "END"
}

fn sew_largest_job(port: net.Port) {
  socket = net.connect("127.0.0.1", port)
  var machine = listener.wrap_outgoing(socket.id(), 60s)
  check(edit machine, "HOOP ROUND 20000", "OK")
  check(edit machine, "NEEDLES {List.filled_by(64, color).join(" ")}", "OK")
  check(edit machine, striped_design(500_001, color), "ERR limit there may be 500000 stitches")
  check(edit machine, "START", "ERR resend DESIGN")
  check(edit machine, striped_design(500_000, color), "OK")
  check(edit machine, "PLACE 10 -10 33.33", "OK")
  check(edit machine, "PLAN", "OK stitches=500000 trims=1000 swaps=15")
  check_listing(edit machine, "STITCH", 500_000)

  check(edit machine, "START", "OK READY next=1")
  for index in 0..10_000 { check(edit machine, "BREAK {index * 50 + 10} 5", "OK") }
  check(edit machine, "BREAK 1", "ERR limit there may be 10000 breaks")
  operate(edit machine)
  check(
    edit machine,
    "REPORT",
    "OK stitches=500000 sewn=500000 resewn=10000 missed=60000 breaks=10000",
  )
  check_listing(edit machine, "MISSED", 60_000)

  // The shortest count has to be stretched at every break, and the longest makes the longest log.
  for (backup, resewn) in [(1, 10_000), (20, 150_000)] {
    check(edit machine, "BACKUP {backup}", "OK")
    check(edit machine, "START", "OK ")
    for index in 0..10_000 { check(edit machine, "BREAK {index * 50 + 25} 5", "OK") }
    operate(edit machine)
    check(edit machine, "REPORT", "OK stitches=500000 sewn=500000 resewn={resewn} missed=60000 ")
    check_listing(edit machine, "STITCH", 500_000 + resewn)
  }

  // The limit is on the stitches after splitting, too.
  check(edit machine, "SET MAX-STITCH 2", "OK")
  check(edit machine, "START", "ERR limit there may be 500000 stitches")
}

// Every block has a color of its own, which makes the most swaps and the longest searches.
fn quote_largest_order(port: net.Port) {
  socket = net.connect("127.0.0.1", port)
  var machine = listener.wrap_outgoing(socket.id(), 60s)
  check(edit machine, "HOOP ROUND 20000", "OK")
  check(edit machine, "NEEDLES {List.filled_by(64, color).join(" ")}", "OK")
  check(edit machine, striped_design(500_000, block => block.zero_pad(64)), "OK")
  check(edit machine, "ORDER 1000", "OK")

  // This takes about 0.2 s, so the limit leaves room for a slow or busy machine.
  began = Clock.monotonic()
  check(
    edit machine,
    "PLAN",
    "OK stitches=500000 trims=1000 swaps=936 left=1000 order-swaps=936936",
  )
  if Clock.monotonic() - began > 3s { panic("PLAN took too long") }
  check_listing(edit machine, "SWAP", 936)

  check(edit machine, "START", "OK READY next=1")
  operate(edit machine)
  check(edit machine, "TALLY", "OK ordered=1000 good=1 spoiled=0 left=999 swaps=936")
  check_listing(edit machine, "NAPKIN 1 GOOD sewn=500000 ", 1)
}

// Spoils every other napkin, so that the last one allowed completes the order.
fn sew_longest_order(port: net.Port) {
  socket = net.connect("127.0.0.1", port)
  var machine = listener.wrap_outgoing(socket.id(), 60s)
  check(edit machine, "HOOP ROUND 1000", "OK")
  check(edit machine, "NEEDLES gold", "OK")
  check(edit machine, "DESIGN\nCOLOR gold\nSTITCH 0 0\nEND", "OK")
  check(edit machine, "ORDER 1000", "OK")
  for napkin in 1..=2_000 {
    check(edit machine, "START", "OK READY next=1")
    operate(edit machine)
    if napkin % 2 == 1 { check(edit machine, "SPOIL {napkin}", "OK") }
  }

  check(edit machine, "START", "ERR complete ")
  check(edit machine, "TALLY", "OK ordered=1000 good=1000 spoiled=1000 left=0 swaps=0")
  check_listing(edit machine, "NAPKIN", 2_000)
}

fn sew_napkins(port: net.Port) {
  socket = net.connect("127.0.0.1", port)
  var machine = listener.wrap_outgoing(socket.id(), 60s)
  check(edit machine, "HOOP ROUND 1000", "OK")
  check(edit machine, "NEEDLES gold", "OK")
  check(edit machine, "DESIGN\nCOLOR gold\nSTITCH 0 0\nSTITCH 400 0\nEND", "OK")
  for _ in 0..200 {
    check(edit machine, "START", "OK READY next=1")
    operate(edit machine)
  }
}

fn sew_at_once(edit machine: Connection, jobs: Size) {
  machine.send("START\nSEW\n".repeat(jobs))
  for _ in 0..jobs {
    if next_line(edit machine) != "OK READY next=1" or next_line(edit machine) != "OK DONE" {
      panic("a long job didn't finish")
    }
  }
}

// Returns the number of answers.
fn ask_until_canceled(edit machine: Connection) -> Int {
  var answers = 0
  loop {
    check(edit machine, "HOOP ROUND 1000", "OK") catch reason {
      if tasks.is_canceled() { return answers }
      fail reason
    }

    answers += 1
  }
}

// This counts replies and not time, so that it doesn't depend on the machine's speed.
fn answer_beside_long_jobs(port: net.Port) {
  jobs = 10
  busy_socket = net.connect("127.0.0.1", port)
  var busy = listener.wrap_outgoing(busy_socket.id(), 60s)
  check(edit busy, "HOOP ROUND 20000", "OK")
  check(edit busy, "NEEDLES {List.filled_by(64, color).join(" ")}", "OK")
  check(edit busy, "SET MAX-STITCH 2", "OK")
  zigzag = "STITCH -9000 0\nSTITCH 9000 0\n".repeat(28)
  check(edit busy, "DESIGN\nCOLOR {color(63)}\n{zigzag}END", "OK")

  other_socket = net.connect("127.0.0.1", port)
  var other = listener.wrap_outgoing(other_socket.id(), 60s)
  answers = tasks.cancel_when_with(
    edit busy,
    () => ask_until_canceled(edit other),
    (edit machine) => sew_at_once(edit machine, jobs) catch reason { panic("{reason}") },
  )

  // A server that only took turns between commands would give about two for each job.
  if answers < 5 * jobs {
    panic("another caller got {answers} answers during {jobs} long jobs")
  }
}

fn main() {
  with_built_server(port => {
    _ = tasks.all(() => sew_largest_job(port), () => sew_napkins(port))
    answer_beside_long_jobs(port)

    // These come last, since the listener makes new callers wait once it's been busy for a while.
    _ = tasks.all(() => quote_largest_order(port), () => sew_longest_order(port))
  })
}
