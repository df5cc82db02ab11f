// A refused request gets one reply, and changes nothing but the settings to send again.
import server/scenarios { write_bytes }
import ./helpers { ask, design_request, set_up, two_lines, with_server }

with scenarios

// This has every kind of line that a design can.
const every_line = "COLOR navy; STITCH 0 0; STITCH 90 0; JUMP; STITCH 90 20; TRIM; STITCH 80 20"

// The eight settings, in order, with two requests that are valid for each. The first ones are the
// setup that the tests begin with, and each second one changes it.
table Sample | word: Str    | first: Str                | second: Str {
  hoop       | "HOOP"       | "HOOP ROUND 1000"         | "HOOP RECT 400 400"
  needles    | "NEEDLES"    | "NEEDLES gold navy"       | "NEEDLES navy"
  design     | "DESIGN"     | design_request(two_lines) | design_request(every_line)
  placement  | "PLACE"      | "PLACE 0 0 0"             | "PLACE 300 0 90"
  max_stitch | "MAX-STITCH" | "SET MAX-STITCH 70"       | "SET MAX-STITCH 20"
  max_jump   | "MAX-JUMP"   | "SET MAX-JUMP 30"         | "SET MAX-JUMP 5"
  order      | "ORDER"      | "ORDER NONE"              | "ORDER 2"
  backup     | "BACKUP"     | "BACKUP 6"                | "BACKUP 1"
}

// Each way to mangle one line of a request, that leaves the line's first word and any END alone.
fn mangled_forms(request: Str) -> List<List<u8>> {
  lines = request.lines()
  var forms = List<List<u8>>()
  for index, line in lines {
    if line == "END" { continue }
    before = lines[..index].map(each => "{each}\n").join("")
    after = lines[index + 1..].map(each => "{each}\n").join("")
    for junk in [concat([[0xff]]), concat([[0]]), concat(["9".repeat(100)])] {
      forms.push(concat([before, line, " ", junk, "\n", after]))
      if line.contains(" ") { forms.push(concat([before, line, junk, "\n", after])) }
    }
  }

  forms
}

fn expect_one_refusal(request: [u8], connection: Str = "shop") {
  replies = write_bytes(connection, request, 1s).bytes().utf8_lossy()
  expect replies.starts_with("ERR ") and replies.lines().size == 1
}

test "a mistake in any request's arguments gets one refusal, and the machine stays" {
  requests = [
    "PLAN",
    "START",
    "SEW 1",
    "STATUS",
    "LOAD 1 red",
    "BREAK 1 1",
    "RETHREAD",
    "CANCEL",
    "REPORT",
    "SPOIL 1",
    "TALLY",
  ]
  with_server(() => {
    set_up("gold navy", two_lines)
    before = ask("STATUS\nPLAN")
    for sample in Sample.all {
      for form in mangled_forms(sample.first) + mangled_forms(sample.second) {
        expect_one_refusal(form)
        expect ask("PLAN\n{sample.first}") == "ERR resend {sample.word}\nOK"
        expect ask("STATUS\nPLAN") == before
      }
    }

    for request in requests {
      for form in mangled_forms(request) {
        expect_one_refusal(form)
        expect ask("STATUS\nPLAN") == before
      }
    }
  })
}

// ## A clumsy caller beside a careful one

fn is_sewing() -> Bool {
  ask("STATUS", "careful").words().list() is ["OK", "READY" | "SWAP" | "BREAK", ..]
}

// The clumsy caller sends every request, and the careful one leaves out the settings that are
// refused. `refused` has the settings whose latest attempt was one of those.
data Callers { refused: Set<Sample> = Set() }

fn Callers.send_bad_setting(edit self, request: [u8], counts_for: [Sample]) {
  expect_one_refusal(request, "clumsy")
  @refused.extend(counts_for)
}

fn Callers.send_setting(edit self, sample: Sample, request: Str) {
  if is_sewing() {
    expect ask(request, "clumsy") == "ERR busy a job is under way, so finish it or CANCEL it"
    @refused.add(sample)
  } else {
    for caller in ["careful", "clumsy"] { expect ask(request, caller) == "OK" }
    @refused.swap_remove(sample)
  }
}

fn Callers.send_command(self, command: Str) {
  names = Sample.all.filter(sample => @refused.has(sample)).map(sample => sample.word)
  if not names.is_empty() and (command == "PLAN" or (command == "START" and not is_sewing())) {
    expect ask(command, "clumsy") == "ERR resend {names.join(" ")}"
  } else {
    expect ask(command, "clumsy") == ask(command, "careful")
  }
}

fn Callers.compare(self) {
  for command in ["STATUS", "REPORT", "PLAN", "TALLY"] { @send_command(command) }
}

fn Callers.resend(edit self) {
  for sample in @refused.keys() { @send_setting(sample, sample.first) }
}

// Each of these is refused in every state.
const bad_settings: List<(Sample, Text)> = [
  (:hoop, "HOOP RECT 100 100 51"),
  (:needles, "NEEDLES red {"x".repeat(65)}"),
  (:needles, "NEEDLES{" red".repeat(65)}"),
  (:design, "DESIGN\nCOLOR red\nSTITCH 1 1\nSTITCH 1\nEND"),
  (:design, "DESIGN\nEND"),
  (:placement, "PLACE 5 5 361"),
  (:max_stitch, "SET MAX-STITCH 1"),
  (:order, "ORDER 0"),
  (:backup, "BACKUP 21"),
]

const bad_commands: List<Text> = [
  "SEW 0",
  "LOAD 0 red",
  "LOAD 3 red",
  "BREAK 0",
  "BREAK 23",
  "BREAK 20 6",
  "SPOIL 0",
]

test "a caller whose commands are refused sews the same napkin as one who didn't send them" {
  // A refused setting keeps PLAN from being compared until the job ends, so one run sends none.
  sends_settings = each(false, true)

  // Each step has a command that's taken, and those that its state then refuses.
  steps: List<(Text, List<Text>)> = [
    ("PLACE 0 490 0", ["START", "PLAN", "SEW", "BREAK 1", "RETHREAD", "CANCEL", "REPORT"]),
    ("PLACE 0 0 0\nSTART", ["START", "RETHREAD"]),
    ("BREAK 8\nSEW 9", ["START", "RETHREAD", "LOAD 1 gold", "LOAD 2 red", "BREAK 9"]),
    ("SEW", ["START", "BREAK 4"]),
    ("RETHREAD\nSEW", ["RETHREAD", "BREAK 22", "SEW", "CANCEL"]),
    ("START\nBREAK 1 0\nSEW\nCANCEL", ["RETHREAD", "BREAK 22", "SEW", "CANCEL"]),
    ("PLACE 0 490 0", ["START"]),
  ]
  with_server(() => {
    for caller in ["careful", "clumsy"] { set_up("gold navy", two_lines, caller) }
    var callers = Callers {}
    for (taken, refused) in steps {
      reply = ask(taken, "careful")
      expect not reply.contains("ERR") and ask(taken, "clumsy") == reply
      for command in bad_commands + refused {
        expect ask(command, "clumsy").starts_with("ERR ")
        callers.compare()
      }

      if not sends_settings { continue }
      for (sample, request) in bad_settings {
        callers.send_bad_setting("{request}\n", [sample])
        callers.compare()
      }

      if is_sewing() {
        for sample in Sample.all {
          callers.send_setting(sample, sample.second)
          callers.compare()
        }
      } else {
        callers.resend()
        callers.compare()
      }
    }
  })
}

// ## The same two callers, with generated requests

const vague_sets = ["SET", "SET MAXSTITCH 40", "SET max-jump 9", "SET 9 MAX-JUMP", "SET HOOP 500"]

const other_commands = [
  "SEW", "SEW 1", "SEW 0", "LOAD 1 gold", "LOAD 1 navy", "LOAD 3 red", "BREAK 2 0", "BREAK 0",
  "RETHREAD", "CANCEL", "START now", "PLAN now", "SPOIL 1",
]

// A u8 chooses from a list.
type Move =
  | set(Sample, is_first: Bool)
  | mangle(Sample, u8)
  | vague_set(u8)
  | resend
  | start
  | other(u8)

type Moves = List<Move> where it.size <= 30

fn Callers.make(edit self, move: Move) {
  match move {
    :set(sample, is_first) =>
      @send_setting(sample, if is_first { sample.first } else { sample.second })
    :mangle(sample, choice) => {
      forms = mangled_forms(sample.second)
      @send_bad_setting(forms[choice % forms.size], [sample])
    }
    :vague_set(choice) =>
      @send_bad_setting("{vague_sets[choice % vague_sets.size]}\n", [:max_stitch, :max_jump])
    :resend => @resend()
    :start => @send_command("START")
    :other(choice) => @send_command(other_commands[choice % other_commands.size])
  }

  @compare()
}

test "no job starts until each refused setting is taken, and a refusal changes nothing else" (
  is_set_up: Bool,
  moves: Moves,
) {
  with_server(() => {
    var callers = Callers {}
    if is_set_up {
      for sample in Sample.all { callers.send_setting(sample, sample.first) }
    }

    for move in moves { callers.make(move) }

    callers.send_command("CANCEL")
    callers.make(:resend)
    for command in ["START", "SEW", "REPORT"] { callers.send_command(command) }
  })
}
