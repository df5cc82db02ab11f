// These tests run the real main on a simulated network and clock.
import net
import tasks
import server/listener
import server/scenarios { checkpoint, send_sigterm, wait, write_bytes }
import /test/late_caller { Ending, LateCaller, send_napkins }
import ./scenes/helpers {
  across, ask, begun, clean, complete, design_request, gold_row, no_job, set_up, sew_napkin,
  two_lines, with_server,
}

// Another customer's design, which a test can tell from `across`.
const upward = "COLOR gold; STITCH 0 0; STITCH 0 40"

test "a START behind a refused HOOP doesn't sew in the earlier hoop" with scenarios {
  with_server(() => {
    set_up("gold", across)
    expect ask("PLACE 300 0 0") == "OK"
    expect ask("HOOP ROUND 500.0\nSTART\nSTART\nSEW") == """
      ERR range a hoop's size must be a whole number from 1 to 20000
      ERR resend HOOP
      ERR resend HOOP
      {no_job}
      """
    expect ask("HOOP ROUND 500\nSTART").starts_with("OK\nERR hoop ")
    expect ask("PLACE 0 0 0\nSTART") == "OK\nOK READY next=1"
  })
}

test "a START behind a design with a bad line doesn't sew the earlier design" with scenarios {
  with_server(() => {
    set_up("gold", across)
    expect ask(design_request("{upward}.5")).starts_with("ERR range ")
    expect ask("PLAN\nSTART") == "ERR resend DESIGN\nERR resend DESIGN"
    expect ask("{design_request(upward)}\nSTART\nSEW") == "OK\nOK READY next=1\nOK DONE"
    expect ask("REPORT").contains("\nSTITCH 2 0 40\n")
  })
}

test "a design that's refused as busy has to be sent again after the job" with scenarios {
  with_server(() => {
    set_up("gold", across)
    expect ask("START\nSEW 1") == "OK READY next=1\nOK READY next=2"
    expect ask(design_request(upward)).starts_with("ERR busy ")
    expect ask("START").starts_with("ERR busy ")
    expect ask("PLAN\nSEW") == "ERR resend DESIGN\nOK DONE"
    expect ask("START\nSTATUS") == "ERR resend DESIGN\nOK DONE"
    expect ask("REPORT").contains("\nSTITCH 2 60 0\n")
  })
}

test "the settings to send again are named in order, and before any that's missing" with scenarios {
  with_server(() => {
    expect ask("PLACE 0 0 400").starts_with("ERR range ")
    expect ask("DESIGN rose\nCOLOR gold\nSTITCH 0 0\nSTITCH 60 0\nEND") == "ERR usage DESIGN"
    expect ask("NEEDLES").starts_with("ERR usage ")
    expect ask("START") == "ERR resend NEEDLES DESIGN PLACE"
    expect ask("{design_request(across)}\nPLACE 0 0 0\nSTART") == "OK\nOK\nERR resend NEEDLES"
    expect ask("NEEDLES gold\nSTART") == "OK\nERR missing HOOP has to come first"
  })
}

test "a refused SET counts for the limit that it names, or else for both" with scenarios {
  with_server(() => {
    set_up("gold", across)
    expect ask("SET MAXSTITCH 40").starts_with("ERR usage ")
    expect ask("START") == "ERR resend MAX-STITCH MAX-JUMP"
    expect ask("SET MAX-JUMP 30\nSTART") == "OK\nERR resend MAX-STITCH"
    expect ask("SET MAX-STITCH 1").starts_with("ERR range ")
    expect ask("START") == "ERR resend MAX-STITCH"
    expect ask("SET MAX-STITCH 40\nPLAN").starts_with("OK\nOK stitches=3 trims=1 swaps=0\n")
  })
}

test "only a setting has to be sent again, and LOAD doesn't stand in for NEEDLES" with scenarios {
  with_server(() => {
    set_up("gold", across)
    for command in ["LOAD 2 navy", "SEW 0"] { expect ask(command).starts_with("ERR range ") }
    expect ask("START now\nSTART") == "ERR usage START\nOK READY next=1"
    expect ask("NEEDLES navy").starts_with("ERR busy ")
    expect ask("CANCEL\nLOAD 1 navy\nSTART") == "OK\nOK\nERR resend NEEDLES"
    expect ask("NEEDLES gold\nSTART") == "OK\nOK READY next=1"
  })
}

// Each of these is refused in every state.
const bad_settings: List<(Sample, Text)> = [
  (:hoop, "HOOP RECT 100 100 51"),
  (:needles, "NEEDLES red {"x".repeat(65)}"),
  (:needles, "NEEDLES{" red".repeat(65)}"),
  (:design, "DESIGN\nCOLOR red\nSTITCH 1 1\nSTITCH 1\nEND"),
  (:design, "DESIGN\nEND"),
  (:placement, "PLACE 5 5 361"),
  (:max_stitch, "SET MAX-STITCH 1"),
  (:order, "ORDER 0"),
  (:backup, "BACKUP 21"),
]

const bad_commands: List<Text> = [
  "SEW 0",
  "LOAD 0 red",
  "LOAD 3 red",
  "BREAK 0",
  "BREAK 23",
  "BREAK 20 6",
  "SPOIL 0",
]

test "a caller whose commands are refused sews the same napkin as one who didn't send them"
    with scenarios {
  // A refused setting keeps PLAN from being compared until the job ends, so one run sends none.
  sends_settings = each(false, true)
  busy: List<(Sample, Text)> = [
    (:hoop, "HOOP ROUND 900"),
    (:needles, "NEEDLES - -"),
    (:design, "DESIGN\nCOLOR red\nSTITCH 0 0\nEND"),
    (:placement, "PLACE 9 9 9"),
    (:max_stitch, "SET MAX-STITCH 9"),
    (:max_jump, "SET MAX-JUMP 9"),
    (:order, "ORDER 9"),
    (:backup, "BACKUP 9"),
  ]

  // Each step has a command that's taken, and those that its state then refuses.
  steps: List<(Text, List<Text>)> = [
    ("PLACE 0 490 0", ["START", "PLAN", "SEW", "BREAK 1", "RETHREAD", "CANCEL", "REPORT"]),
    ("PLACE 0 0 0\nSTART", ["START", "RETHREAD"]),
    ("BREAK 8\nSEW 9", ["START", "RETHREAD", "LOAD 1 gold", "LOAD 2 red", "BREAK 9"]),
    ("SEW", ["START", "BREAK 4"]),
    ("RETHREAD\nSEW", ["RETHREAD", "BREAK 22", "SEW", "CANCEL"]),
    ("START\nBREAK 1 0\nSEW\nCANCEL", ["RETHREAD", "BREAK 22", "SEW", "CANCEL"]),
    ("PLACE 0 490 0", ["START"]),
  ]
  with_server(() => {
    for caller in ["careful", "clumsy"] { set_up("gold navy", two_lines, caller) }
    var callers = Callers {}
    for (taken, refused) in steps {
      reply = ask(taken, "careful")
      expect not reply.contains("ERR") and ask(taken, "clumsy") == reply
      for command in bad_commands + refused {
        expect ask(command, "clumsy").starts_with("ERR ")
        callers.compare()
      }

      if not sends_settings { continue }
      for (sample, request) in bad_settings {
        callers.send_bad_setting("{request}\n", [sample])
        callers.compare()
      }

      if is_sewing() {
        for (sample, request) in busy {
          callers.send_setting(sample, request)
          callers.compare()
        }
      } else {
        callers.resend()
        callers.compare()
      }
    }
  })
}

// Each way to spoil one line of a request, that leaves the line's first word and any END alone.
fn spoiled_forms(request: Str) -> List<List<u8>> {
  lines = request.lines()
  var forms = List<List<u8>>()
  for index, line in lines {
    if line == "END" { continue }
    before = lines[..index].map(each => "{each}\n").join("")
    after = lines[index + 1..].map(each => "{each}\n").join("")
    for junk in [concat([[0xff]]), concat([[0]]), concat(["9".repeat(100)])] {
      forms.push(concat([before, line, " ", junk, "\n", after]))
      if line.contains(" ") { forms.push(concat([before, line, junk, "\n", after])) }
    }
  }

  forms
}

fn expect_one_refusal(request: [u8], connection: Str = "shop") {
  replies = write_bytes(connection, request, 1s).bytes().utf8_lossy()
  expect replies.starts_with("ERR ") and replies.lines().size == 1
}

test "a mistake in any request's arguments gets one refusal, and the machine stays" with scenarios {
  settings: List<(Sample, Text)> = [
    (:hoop, "HOOP ROUND 900"),
    (:needles, "NEEDLES red"),
    (:design, "DESIGN\nCOLOR red\nJUMP\nTRIM\nSTITCH 1 1\nEND"),
    (:placement, "PLACE 9 9 9"),
    (:max_stitch, "SET MAX-STITCH 9"),
    (:max_jump, "SET MAX-JUMP 9"),
    (:order, "ORDER 9"),
    (:backup, "BACKUP 9"),
  ]
  requests = [
    "PLAN",
    "START",
    "SEW 1",
    "STATUS",
    "LOAD 1 red",
    "BREAK 1 1",
    "RETHREAD",
    "CANCEL",
    "REPORT",
    "SPOIL 1",
    "TALLY",
  ]
  with_server(() => {
    set_up("gold navy", two_lines)
    before = ask("STATUS\nPLAN")
    for (sample, request) in settings {
      for form in spoiled_forms(request) {
        expect_one_refusal(form)
        expect ask("PLAN\n{sample.first}") == "ERR resend {sample.word}\nOK"
        expect ask("STATUS\nPLAN") == before
      }
    }

    for request in requests {
      for form in spoiled_forms(request) {
        expect_one_refusal(form)
        expect ask("STATUS\nPLAN") == before
      }
    }
  })
}

const with_jump = "COLOR navy; STITCH 0 0; STITCH 90 0; JUMP; STITCH 90 20"

// The eight settings, in order, with two requests that are valid for each.
table Sample | word: Str    | first: Str                | second: Str {
  hoop       | "HOOP"       | "HOOP ROUND 1000"         | "HOOP RECT 400 400"
  needles    | "NEEDLES"    | "NEEDLES gold navy"       | "NEEDLES navy"
  design     | "DESIGN"     | design_request(two_lines) | design_request(with_jump)
  placement  | "PLACE"      | "PLACE 0 0 0"             | "PLACE 300 0 90"
  max_stitch | "MAX-STITCH" | "SET MAX-STITCH 70"       | "SET MAX-STITCH 20"
  max_jump   | "MAX-JUMP"   | "SET MAX-JUMP 30"         | "SET MAX-JUMP 5"
  order      | "ORDER"      | "ORDER NONE"              | "ORDER 2"
  backup     | "BACKUP"     | "BACKUP 6"                | "BACKUP 1"
}

// The clumsy caller sends every request, and the careful one leaves out the settings that are
// refused. `refused` has the settings whose latest attempt was one of those.
data Callers { refused: Set<Sample> = Set() }

fn Callers.send_bad_setting(edit self, request: [u8], counts_for: [Sample]) {
  expect_one_refusal(request, "clumsy")
  @refused.extend(counts_for)
}

fn Callers.send_setting(edit self, sample: Sample, request: Str) {
  if is_sewing() {
    expect ask(request, "clumsy") == "ERR busy a job is under way, so finish it or CANCEL it"
    @refused.add(sample)
  } else {
    for caller in ["careful", "clumsy"] { expect ask(request, caller) == "OK" }
    @refused.swap_remove(sample)
  }
}

fn Callers.send_command(self, command: Str) {
  names = Sample.all.filter(sample => @refused.has(sample)).map(sample => sample.word)
  if not names.is_empty() and (command == "PLAN" or (command == "START" and not is_sewing())) {
    expect ask(command, "clumsy") == "ERR resend {names.join(" ")}"
  } else {
    expect ask(command, "clumsy") == ask(command, "careful")
  }
}

fn Callers.compare(self) {
  for command in ["STATUS", "REPORT", "PLAN", "TALLY"] { @send_command(command) }
}

fn Callers.resend(edit self) {
  for sample in @refused.keys() { @send_setting(sample, sample.first) }
}

fn is_sewing() -> Bool {
  ask("STATUS", "careful").words().list() is ["OK", "READY" | "SWAP" | "BREAK", ..]
}

const vague_sets = ["SET", "SET MAXSTITCH 40", "SET max-jump 9", "SET 9 MAX-JUMP", "SET HOOP 500"]

const other_commands = [
  "SEW", "SEW 1", "SEW 0", "LOAD 1 gold", "LOAD 1 navy", "LOAD 3 red", "BREAK 2 0", "BREAK 0",
  "RETHREAD", "CANCEL", "START now", "PLAN now", "SPOIL 1",
]

// A u8 chooses from a list.
type Move =
  | set(Sample, is_first: Bool)
  | spoil(Sample, u8)
  | vague_set(u8)
  | resend
  | start
  | other(u8)

type Moves = List<Move> where it.size <= 30

fn Callers.make(edit self, move: Move) {
  match move {
    :set(sample, is_first) =>
      @send_setting(sample, if is_first { sample.first } else { sample.second })
    :spoil(sample, choice) => {
      forms = spoiled_forms(sample.second)
      @send_bad_setting(forms[choice % forms.size], [sample])
    }
    :vague_set(choice) =>
      @send_bad_setting("{vague_sets[choice % vague_sets.size]}\n", [:max_stitch, :max_jump])
    :resend => @resend()
    :start => @send_command("START")
    :other(choice) => @send_command(other_commands[choice % other_commands.size])
  }

  @compare()
}

test "no job starts until each refused setting is taken, and a refusal changes nothing else" (
  is_set_up: Bool,
  moves: Moves,
) with scenarios {
  with_server(() => {
    var callers = Callers {}
    if is_set_up {
      for sample in Sample.all { callers.send_setting(sample, sample.first) }
    }

    for move in moves { callers.make(move) }

    callers.send_command("CANCEL")
    callers.make(:resend)
    for command in ["START", "SEW", "REPORT"] { callers.send_command(command) }
  })
}

test "an order needs no setup, and replaces the last one and its counts" with scenarios {
  with_server(() => {
    expect ask("TALLY") == "ERR missing ORDER has to come first"
    expect ask("ORDER 1000\nTALLY") == "OK\nOK ordered=1000 good=0 spoiled=0 left=1000 swaps=0\nEND"

    // Only a LOAD that's taken is a swap, even if it changes nothing.
    expect ask("NEEDLES gold\nLOAD 1 navy\nLOAD 1 navy") == "OK\nOK\nOK"
    expect ask("LOAD 2 navy").starts_with("ERR range ")
    expect ask("TALLY") == "OK ordered=1000 good=0 spoiled=0 left=1000 swaps=2\nEND"
    expect ask("ORDER 3\nTALLY") == "OK\nOK ordered=3 good=0 spoiled=0 left=3 swaps=0\nEND"
    expect ask("ORDER NONE\nTALLY") == "OK\nERR missing ORDER has to come first"
  })
}

// Takes the colors with spaces between them, and gives each one stitch.
fn dots(colors: Str) -> Text {
  names = colors.words().list()
  List.filled_by(names.size, i => "COLOR {names[i]}; STITCH {i * 10} 0").join(";")
}

test "an order counts its napkins, and takes no more once it's complete" with scenarios {
  with_server(() => {
    set_up("gold", across)
    for command in ["TALLY", "SPOIL 1"] {
      expect ask(command) == "ERR missing ORDER has to come first"
    }

    expect ask("ORDER 2") == "OK"
    sew_napkin()
    expect ask("START\nSEW 1") == "OK READY next=1\nOK READY next=2"
    expect ask("TALLY") == """
      OK ordered=2 good=1 spoiled=0 left=1 swaps=0
      NAPKIN 1 GOOD sewn=2 {clean}
      NAPKIN 2 SEWING sewn=1 {clean}
      END
      """
    expect ask("SEW\nSTART\nPLAN") == "OK DONE\n{complete}\n{complete}"
    expect ask("ORDER NONE\nSTART") == "OK\nOK READY next=1"
  })
}

test "a canceled napkin is spoiled unless it's unmarked, and a break doesn't spoil one"
    with scenarios {
  with_server(() => {
    set_up("gold", across)
    expect ask("ORDER 1\nSTART\nCANCEL") == "OK\nOK READY next=1\nOK"
    expect ask("TALLY") == "OK ordered=1 good=0 spoiled=0 left=1 swaps=0\nEND"
    expect ask("START\nSEW 1\nCANCEL") == "OK READY next=1\nOK READY next=2\nOK"
    expect ask("START\nBREAK 2 0\nSEW") == "OK READY next=1\nOK\nOK BREAK needle=1 noticed=2 next=1"
    expect ask("RETHREAD\nSEW\nCANCEL") == "OK\nOK DONE\n{no_job}"
    expect ask("TALLY") == """
      OK ordered=1 good=1 spoiled=1 left=0 swaps=0
      NAPKIN 1 SPOILED sewn=1 {clean}
      NAPKIN 2 GOOD sewn=2 resewn=1 missed=1 breaks=1
      END
      """
  })
}

test "a needle with no thread marks the linen, and a napkin is only counted once" with scenarios {
  with_server(() => {
    set_up("gold", across)
    _ = ask("ORDER 2\nSTART\nBREAK 1 0\nSEW\nCANCEL\nCANCEL\nSEW\nSTART\nSEW\nSEW\nCANCEL")
    expect ask("TALLY") == """
      OK ordered=2 good=1 spoiled=1 left=1 swaps=0
      NAPKIN 1 SPOILED sewn=0 resewn=0 missed=1 breaks=1
      NAPKIN 2 GOOD sewn=2 {clean}
      END
      """
  })
}

test "a napkin can be spoiled once its job has ended, which opens the order again" with scenarios {
  with_server(() => {
    set_up("gold", across)
    expect ask("ORDER 2") == "OK"
    sew_napkin()
    expect ask("START") == "OK READY next=1"
    for number in ["2", "3", "0", "-1", "1.5", "9".repeat(30), "9".repeat(400)] {
      expect ask("SPOIL {number}")
        == "ERR range the napkin must be one of this order's whose job has ended"
    }

    expect ask("SPOIL 1\nSPOIL 1\nSEW") == "OK\nOK\nOK DONE"
    sew_napkin()
    report = ask("REPORT")
    expect ask("START\nSPOIL 3") == "{complete}\nOK"
    expect ask("TALLY") == """
      OK ordered=2 good=1 spoiled=2 left=1 swaps=0
      NAPKIN 1 SPOILED sewn=2 {clean}
      NAPKIN 2 GOOD sewn=2 {clean}
      NAPKIN 3 SPOILED sewn=2 {clean}
      END
      """
    expect ask("REPORT") == report
    expect ask("STATUS\nSTART") == "OK DONE\nOK READY next=1"
  })
}

test "a SPOIL of a word that isn't a number gets usage, with an order or without" with scenarios {
  with_server(() => {
    expect ask("SPOIL 1-3\nSPOIL 1")
      == "ERR usage SPOIL napkin\nERR missing ORDER has to come first"
    set_up("gold", gold_row)
    expect ask("ORDER 2") == "OK"
    sew_napkin()
    for word in ["1-3", "-", "+", ".", "1.2.3", "--1", "1+1"] {
      expect ask("SPOIL {word}") == "ERR usage SPOIL napkin"
    }

    for number in ["0", "-1", "2", "1.5", ".5", "9".repeat(23)] {
      expect ask("SPOIL {number}").starts_with("ERR range ")
    }

    expect ask("TALLY").starts_with("OK ordered=2 good=1 spoiled=0 left=1 swaps=0\n")
    expect ask("SPOIL 1\nTALLY").starts_with("OK\nOK ordered=2 good=0 spoiled=1 left=2 swaps=0\n")
  })
}

test "a refused ORDER has to be sent again, and the last order stays until then" with scenarios {
  with_server(() => {
    set_up("gold", across)
    for command in ["ORDER 1001", "PLACE 0 0 400"] { expect ask(command).starts_with("ERR range ") }
    expect ask("START") == "ERR resend PLACE ORDER"
    expect ask("PLACE 0 0 0\nORDER 1\nSTART") == "OK\nOK\nOK READY next=1"
    expect ask("ORDER 5").starts_with("ERR busy ")
    expect ask("SEW\nSTART\nPLAN") == "OK DONE\nERR resend ORDER\nERR resend ORDER"
    expect ask("TALLY").starts_with("OK ordered=1 good=1 spoiled=0 left=0 swaps=0\n")
    expect ask("ORDER 5\nTALLY") == "OK\nOK ordered=5 good=0 spoiled=0 left=5 swaps=0\nEND"
    expect ask("STATUS") == "OK DONE"

    // The last order's job isn't one of this order's.
    expect ask("SEW\nCANCEL\nTALLY")
      == "{no_job}\n{no_job}\nOK ordered=5 good=0 spoiled=0 left=5 swaps=0\nEND"
  })
}

test "an order carries on when the settings change between napkins" with scenarios {
  with_server(() => {
    set_up("gold", across)
    expect ask("ORDER 2") == "OK"
    sew_napkin()
    expect ask("PLACE 480 0 0\nSTART").starts_with("OK\nERR hoop ")
    expect ask("PLACE 0 0 0\n{design_request(dots("navy"))}") == "OK\nOK"
    expect ask("START") == "OK SWAP needle=1 remove=gold load=navy next=1"
    expect ask("LOAD 1 navy\nSEW") == "OK\nOK DONE"
    expect ask("TALLY") == """
      OK ordered=2 good=2 spoiled=0 left=0 swaps=1
      NAPKIN 1 GOOD sewn=2 {clean}
      NAPKIN 2 GOOD sewn=1 {clean}
      END
      """
    expect ask("PLACE 500 0 0\nSTART\nPLAN") == "OK\n{complete}\n{complete}"
  })
}

test "in an order, the spool that's kept is the one that the next napkin needs first"
    with scenarios {
  with_server(() => {
    set_up("gold navy", dots("gold navy rose"))
    alone = ask("PLAN")
    expect alone.starts_with("OK stitches=3 trims=3 swaps=1\n")
    expect alone.contains("\nSWAP needle=1 remove=gold load=rose\n")
    expect ask("ORDER 2") == "OK"
    in_order = ask("PLAN")
    expect in_order.starts_with("OK stitches=3 trims=3 swaps=1 left=2 order-swaps=2\n")
    expect in_order.contains("\nSWAP needle=2 remove=navy load=rose\n")
    expect ask("START\nSEW") == "OK READY next=1\nOK SWAP needle=2 remove=navy load=rose next=3"
    expect ask("LOAD 2 rose\nSEW") == "OK\nOK DONE"
    expect ask("START\nSEW") == "OK READY next=1\nOK SWAP needle=1 remove=gold load=navy next=2"
    expect ask("LOAD 1 navy\nSEW") == "OK\nOK DONE"
    expect ask("TALLY").starts_with("OK ordered=2 good=2 spoiled=0 left=0 swaps=2\n")
  })
}

test "a SPOIL during the last napkin makes the machine look ahead again" with scenarios {
  with_server(() => {
    set_up("gold navy", across)
    expect ask("ORDER 2") == "OK"
    sew_napkin()
    expect ask("{design_request(dots("gold navy rose"))}\nSTART\nSEW")
      == "OK\nOK READY next=1\nOK SWAP needle=1 remove=gold load=rose next=3"
    expect ask("SPOIL 1\nSTATUS") == "OK\nOK SWAP needle=2 remove=navy load=rose next=3"

    // The quote takes the napkin that's under way as a whole one.
    expect ask("PLAN").starts_with("OK stitches=3 trims=3 swaps=1 left=2 order-swaps=2\n")
  })
}

// Sews the job that's under way, making just the swaps that are asked for.
fn sew_with_swaps() {
  loop {
    reply = ask("SEW")
    ["OK", "SWAP", needle, _, load, _] = reply.words().list() else {
      expect reply == "OK DONE"
      return
    }

    expect ask("LOAD {needle.trim_prefix("needle=")} {load.trim_prefix("load=")}") == "OK"
  }
}

test "120 napkins in four colors on three needles take 159 swaps" with scenarios {
  with_server(() => {
    set_up("gold navy rose", dots("gold navy rose sage"))
    expect ask("ORDER 120") == "OK"
    expect ask("PLAN").starts_with("OK stitches=4 trims=4 swaps=1 left=120 order-swaps=159\n")
    for _ in 0..120 {
      expect ask("START").starts_with("OK ")
      sew_with_swaps()
    }

    expect ask("TALLY").starts_with("OK ordered=120 good=120 spoiled=0 left=0 swaps=159\n")
  })
}

test "an order stops at 2,000 napkins, and is complete if the last was all that it needed"
    with scenarios {
  is_last_good = each(false, true)
  with_server(() => {
    set_up("gold", across)
    _ = ask("ORDER 1{"\nSTART\nSEW 1\nCANCEL".repeat(1_999)}")
    expect ask("START\nCANCEL\nSTART\nSEW 1")
      == "OK READY next=1\nOK\nOK READY next=1\nOK READY next=2"
    expect ask("START").starts_with("ERR busy ")
    if is_last_good {
      expect ask("SEW\nSTART") == "OK DONE\n{complete}"
      expect ask("SPOIL 2000\nSTART").starts_with("OK\nERR limit ")
    } else {
      limit = "ERR limit there may be 2000 napkins in an order at most"
      expect ask("CANCEL\nSTART") == "OK\n{limit}"
      expect ask("PLAN").starts_with("OK stitches=2 ")
      expect ask("PLACE 480 0 0\nSTART") == "OK\n{limit}"
      expect ask("PLACE\nSTART").ends_with("\nERR resend PLACE")
    }

    expect ask("TALLY").lines().size == 2_002
  })
}

test "a refused BACKUP has to be sent again, and is named last" with scenarios {
  with_server(() => {
    set_up("gold", gold_row)
    for command in ["BACKUP 0", "BACKUP 21", "BACKUP 2.5", "BACKUP x"] {
      expect ask(command) == "ERR range the count must be a whole number from 1 to 20"
    }

    expect ask("ORDER 0").starts_with("ERR range ")
    for command in ["BACKUP", "BACKUP 3 4"] { expect ask(command) == "ERR usage BACKUP count" }
    expect ask("START") == "ERR resend ORDER BACKUP"
    expect ask("ORDER NONE\nPLAN") == "OK\nERR resend BACKUP"
    expect ask("BACKUP 4\nPLAN").starts_with("OK\nOK stitches=30 trims=1 swaps=0\n")
  })
}

test "a BACKUP that's refused as busy leaves the job's count alone" with scenarios {
  with_server(() => {
    set_up("gold", gold_row)
    expect ask("BACKUP 4\nSTART") == "OK\nOK READY next=1"
    expect ask("BACKUP 10").starts_with("ERR busy ")
    expect ask("BREAK 20 2\nSEW") == "OK\nOK BREAK needle=1 noticed=22 next=18"
    expect ask("RETHREAD\nSEW\nSTART") == "OK\nOK DONE\nERR resend BACKUP"
    expect ask("BACKUP 10\nSTART\nBREAK 20\nSEW")
      == "OK\n{begun}\nOK BREAK needle=1 noticed=23 next=13"
  })
}

test "callers who work at once each have their own machine" with scenarios {
  with_server(() => {
    replies = simulate(only: [], () => tasks.map_index(3, shop => {
      set_up("spool-{shop}", "COLOR gold; STITCH 0 0", "shop-{shop}")
      ask("START", "shop-{shop}")
    }))

    for shop, reply in replies {
      expect reply == "OK SWAP needle=1 remove=spool-{shop} load=gold next=1"
    }
  })
}

test "a line that isn't a command, or is too long, closes the connection" with scenarios {
  with_server(() => {
    unknown = write_bytes("a", "KNIT\nHOOP ROUND 1000\n", 1s)
    expect unknown.bytes() == "ERR unknown command\n"
    expect unknown.is_closed()

    long = write_bytes("b", "HOOP {"9".repeat(9000)}\n", 1s)
    expect long.bytes() == "ERR line a line may have 8192 bytes\n"
    expect long.is_closed()
  })
}

test "a design with a name after DESIGN is refused, and has to be sent again" with scenarios {
  with_server(() => {
    set_up("gold navy", two_lines)
    expect ask("DESIGN rose\nCOLOR red\nSTITCH 0 0\nEND") == "ERR usage DESIGN"
    expect ask("PLAN") == "ERR resend DESIGN"
  })
}

test "a caller may be idle for 15 minutes, but only for one partway through a design"
    with scenarios {
  with_server(() => {
    expect ask("HOOP ROUND 1000", "idle") == "OK"
    expect not write_bytes("idle", "", 899s).is_closed()
    expect write_bytes("idle", "", 2s).is_closed()
    for unfinished in ["HOOP ROU", "DESIGN\nCOLOR red\n"] {
      expect not write_bytes(unfinished, unfinished, 59s).is_closed()
      expect write_bytes(unfinished, "", 2s).is_closed()
    }
  })
}

test "a caller who reads three reports 65 seconds late keeps them and its order" with scenarios {
  with_server(() => {
    expect LateCaller { napkins: 3, delay: 65s }.call(scenarios.port) succeeds
  })
}

test "a caller who reads ten reports at 50 lines a second keeps them and its order" with scenarios {
  with_server(() => {
    expect LateCaller { napkins: 10, slow_for: 150s }.call(scenarios.port) succeeds
  })
}

type Seconds = Int where 0 <= it < 900
type Napkins = Int where 1 <= it <= 3

test "a caller who reads its replies within 15 minutes loses none, however it spends them" (
  napkins: Napkins,
  ending: Ending,
  first: Seconds,
  second: Seconds,
) with scenarios {
  delay = 1s * min(first, second)
  slow_for = 1s * max(first, second) - delay
  with_server(() => {
    expect LateCaller { napkins, ending, delay, slow_for }.call(scenarios.port) succeeds
  })
}

test "unread replies are kept for 15 minutes, and no longer" with scenarios {
  ending = each(Ending.all)
  with_server(() => {
    expect LateCaller { napkins: 3, ending, delay: 899s }.call(scenarios.port) succeeds
    expect LateCaller { napkins: 3, ending, delay: 902s }.call(scenarios.port) fails :aborted
  })
}

test "a shutdown doesn't wait for an idle client" with scenarios {
  with_server(() => {
    expect ask("HOOP ROUND 1000") == "OK"
    since = checkpoint()
    send_sigterm()
    expect since.exit_codes() == [0]
    elapsed_ms = checkpoint().at - since.at
    expect elapsed_ms < 1000
  })
}

test "a shutdown waits under four seconds for a caller who isn't reading" with scenarios {
  with_server(() => {
    socket = net.connect("127.0.0.1", scenarios.port)
    var machine = listener.wrap_outgoing(socket.id(), 60s)
    send_napkins(edit machine, 3)
    wait(5m)

    since = checkpoint()
    send_sigterm()
    expect since.exit_codes() == [0]
    expect checkpoint().at - since.at < 4000
  })
}
