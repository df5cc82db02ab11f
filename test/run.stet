// Runs the largest job that the limits allow through the built server, beside a small one, and
// then the largest order. It also checks that long jobs don't hold up another caller.
import net
import tasks
import ./client { Client, with_built_server }

// Does whatever the machine asks, until the job is done.
fn operate(edit machine: Client) {
  loop {
    reply = machine.ask("SEW")
    match reply.words().list() {
      ["OK", "DONE"] => return
      ["OK", "BREAK", ..] => machine.check_ok("RETHREAD")
      ["OK", "SWAP", needle, _, load, _] =>
        machine.check_ok("LOAD {needle.trim_prefix("needle=")} {load.trim_prefix("load=")}")
      else => panic("SEW got {reply}")
    }
  }
}

// There's one more color than there are needles, and each has the longest name.
fn color(block: Int) -> Text { (block % 65).zero_pad(64) }

const small_setup: List<Text> = ["HOOP ROUND 1000", "NEEDLES gold"]

const largest_setup: List<Text> = [
  "HOOP ROUND 20000",
  "NEEDLES {List.filled_by(64, color).join(" ")}",
]

fn striped_design(stitches: Int, color_of: fn(Int) -> Text) -> Text {
  var lines = "DESIGN\n"
  for stitch in 0..stitches {
    if stitch % 500 == 0 { lines.add("COLOR {color_of(stitch / 500)}\n") }
    lines.add("STITCH {stitch % 500 * 10 - 2500} {stitch / 500 * 5 - 2500}\n")
  }

  lines + "END"
}

fn sew_largest_job(port: net.Port) {
  var machine = Client(port, largest_setup)
  machine.check_reply_starts(
    striped_design(500_001, color),
    "ERR limit there may be 500000 stitches",
  )
  machine.check_reply_starts("START", "ERR resend DESIGN")
  machine.check_ok(striped_design(500_000, color))
  machine.check_ok("PLACE 10 -10 33.33")
  machine.check_reply_starts("PLAN", "OK stitches=500000 trims=1000 swaps=15")
  machine.check_listing("STITCH", 500_000)

  machine.check_reply_starts("START", "OK READY next=1")
  for index in 0..10_000 { machine.check_ok("BREAK {index * 50 + 10} 5") }
  machine.check_reply_starts("BREAK 1", "ERR limit there may be 10000 breaks")
  operate(edit machine)
  machine.check_reply_starts(
    "REPORT",
    "OK stitches=500000 sewn=500000 resewn=10000 missed=60000 breaks=10000",
  )
  machine.check_listing("MISSED", 60_000)

  // The shortest count has to be stretched at every break, and the longest makes the longest log.
  for (backup, resewn) in [(1, 10_000), (20, 150_000)] {
    machine.check_ok("BACKUP {backup}")
    machine.check_reply_starts("START", "OK ")
    for index in 0..10_000 { machine.check_ok("BREAK {index * 50 + 25} 5") }
    operate(edit machine)
    machine.check_reply_starts(
      "REPORT",
      "OK stitches=500000 sewn=500000 resewn={resewn} missed=60000 ",
    )
    machine.check_listing("STITCH", 500_000 + resewn)
  }

  // The limit is on the stitches after splitting, too.
  machine.check_ok("SET MAX-STITCH 2")
  machine.check_reply_starts("START", "ERR limit there may be 500000 stitches")
}

// Every block has a color of its own, which makes the most swaps and the longest searches.
fn quote_largest_order(port: net.Port) {
  var machine = Client(port, largest_setup)
  machine.check_ok(striped_design(500_000, block => block.zero_pad(64)))
  machine.check_ok("ORDER 1000")

  // This takes about 0.2 s, so the limit leaves room for a slow or busy machine.
  began = Clock.monotonic()
  machine.check_reply_starts(
    "PLAN",
    "OK stitches=500000 trims=1000 swaps=936 left=1000 order-swaps=936936",
  )
  if Clock.monotonic() - began > 3s { panic("PLAN took too long") }
  machine.check_listing("SWAP", 936)

  machine.check_reply_starts("START", "OK READY next=1")
  operate(edit machine)
  machine.check_reply_starts("TALLY", "OK ordered=1000 good=1 spoiled=0 left=999 swaps=936")
  machine.check_listing("NAPKIN 1 GOOD sewn=500000 ", 1)
}

// Spoils every other napkin, so that the last one allowed completes the order.
fn sew_longest_order(port: net.Port) {
  var machine = Client(port, small_setup)
  machine.check_ok("DESIGN\nCOLOR gold\nSTITCH 0 0\nEND")
  machine.check_ok("ORDER 1000")
  for napkin in 1..=2_000 {
    machine.check_reply_starts("START", "OK READY next=1")
    operate(edit machine)
    if napkin % 2 == 1 { machine.check_ok("SPOIL {napkin}") }
  }

  machine.check_reply_starts("START", "ERR complete ")
  machine.check_reply_starts("TALLY", "OK ordered=1000 good=1000 spoiled=1000 left=0 swaps=0")
  machine.check_listing("NAPKIN", 2_000)
}

fn sew_napkins(port: net.Port) {
  var machine = Client(port, small_setup)
  machine.check_ok("DESIGN\nCOLOR gold\nSTITCH 0 0\nSTITCH 400 0\nEND")
  for _ in 0..200 {
    machine.check_reply_starts("START", "OK READY next=1")
    operate(edit machine)
  }
}

fn sew_at_once(edit machine: Client, jobs: Size) {
  machine.send("START\nSEW\n".repeat(jobs))
  for _ in 0..jobs {
    for line in ["OK READY next=1", "OK DONE"] { machine.check_whole_line(line) }
  }
}

// Returns the number of answers.
fn ask_until_canceled(edit machine: Client) -> Int {
  var answers = 0
  loop {
    machine.check_ok("HOOP ROUND 1000") catch reason {
      if tasks.is_canceled() { return answers }
      fail reason
    }

    answers += 1
  }
}

// This counts replies and not time, so that it doesn't depend on the machine's speed.
fn answer_beside_long_jobs(port: net.Port) {
  jobs = 10
  zigzag = "DESIGN\nCOLOR {color(63)}\n{"STITCH -9000 0\nSTITCH 9000 0\n".repeat(28)}END"
  var busy = Client(port, largest_setup + ["SET MAX-STITCH 2", zigzag])
  var other = Client(port)
  answers = tasks.cancel_when_with(
    edit busy,
    () => ask_until_canceled(edit other),
    (edit machine) => sew_at_once(edit machine, jobs) catch reason { panic("{reason}") },
  )

  // A server that only took turns between commands would give about two for each job.
  if answers < 5 * jobs {
    panic("another caller got {answers} answers during {jobs} long jobs")
  }
}

fn main() {
  with_built_server(port => {
    _ = tasks.all(() => sew_largest_job(port), () => sew_napkins(port))
    answer_beside_long_jobs(port)
    _ = tasks.all(() => quote_largest_order(port), () => sew_longest_order(port))
  })
}
