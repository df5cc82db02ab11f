// Settings that have to be sent again after a refusal. mistakes.tests tries many more of them.
import server/scenarios
import ./helpers {
  across, ask, begun, design_request, gold_row, no_job, set_up, two_lines, with_server,
}

with scenarios

// Another customer's design, which a test can tell from `across`.
const upward = "COLOR gold; STITCH 0 0; STITCH 0 40"

test "a START behind a refused HOOP doesn't sew in the earlier hoop" {
  with_server(() => {
    set_up("gold", across)
    expect ask("PLACE 300 0 0") == "OK"
    expect ask("HOOP ROUND 500.0\nSTART\nSTART\nSEW") == """
      ERR range a hoop's size must be a whole number from 1 to 20000
      ERR resend HOOP
      ERR resend HOOP
      {no_job}
      """
    expect ask("HOOP ROUND 500\nSTART").starts_with("OK\nERR hoop ")
    expect ask("PLACE 0 0 0\nSTART") == "OK\nOK READY next=1"
  })
}

test "a START behind a design with a bad line doesn't sew the earlier design" {
  with_server(() => {
    set_up("gold", across)
    expect ask(design_request("{upward}.5")).starts_with("ERR range ")
    expect ask("PLAN\nSTART") == "ERR resend DESIGN\nERR resend DESIGN"
    expect ask("{design_request(upward)}\nSTART\nSEW") == "OK\nOK READY next=1\nOK DONE"
    expect ask("REPORT").contains("\nSTITCH 2 0 40\n")
  })
}

test "a design with a name after DESIGN is refused, and has to be sent again" {
  with_server(() => {
    set_up("gold navy", two_lines)
    expect ask("DESIGN rose\nCOLOR red\nSTITCH 0 0\nEND") == "ERR usage DESIGN"
    expect ask("PLAN") == "ERR resend DESIGN"
  })
}

test "a HOOP inside a design is a bad line, and only DESIGN has to be sent again" {
  with_server(() => {
    set_up("gold", gold_row)
    expect ask(design_request("COLOR gold;HOOP ROUND 100;STITCH 0 0"))
      == "ERR usage COLOR name | STITCH x y | JUMP | TRIM | END (line 2 of the design)"
    expect ask("START") == "ERR resend DESIGN"
    expect ask("{design_request(gold_row)}\nSTART") == "OK\nOK READY next=1"
  })
}

test "a design that's refused as busy has to be sent again after the job" {
  with_server(() => {
    set_up("gold", across)
    expect ask("START\nSEW 1") == "OK READY next=1\nOK READY next=2"
    expect ask(design_request(upward)).starts_with("ERR busy ")
    expect ask("START").starts_with("ERR busy ")
    expect ask("PLAN\nSEW") == "ERR resend DESIGN\nOK DONE"
    expect ask("START\nSTATUS") == "ERR resend DESIGN\nOK DONE"
    expect ask("REPORT").contains("\nSTITCH 2 60 0\n")
  })
}

test "a refused SET counts for the limit that it names, or else for both" {
  with_server(() => {
    set_up("gold", across)
    expect ask("SET MAXSTITCH 40").starts_with("ERR usage ")
    expect ask("START") == "ERR resend MAX-STITCH MAX-JUMP"
    expect ask("SET MAX-JUMP 30\nSTART") == "OK\nERR resend MAX-STITCH"
    expect ask("SET MAX-STITCH 1").starts_with("ERR range ")
    expect ask("START") == "ERR resend MAX-STITCH"
    expect ask("SET MAX-STITCH 40\nPLAN").starts_with("OK\nOK stitches=3 trims=1 swaps=0\n")
  })
}

test "a refused ORDER has to be sent again, and the last order stays until then" {
  with_server(() => {
    set_up("gold", across)
    for command in ["ORDER 1001", "PLACE 0 0 400"] { expect ask(command).starts_with("ERR range ") }
    expect ask("START") == "ERR resend PLACE ORDER"
    expect ask("PLACE 0 0 0\nORDER 1\nSTART") == "OK\nOK\nOK READY next=1"
    expect ask("ORDER 5").starts_with("ERR busy ")
    expect ask("SEW\nSTART\nPLAN") == "OK DONE\nERR resend ORDER\nERR resend ORDER"
    expect ask("TALLY").starts_with("OK ordered=1 good=1 spoiled=0 left=0 swaps=0\n")
    expect ask("ORDER 5\nTALLY") == "OK\nOK ordered=5 good=0 spoiled=0 left=5 swaps=0\nEND"
    expect ask("STATUS") == "OK DONE"

    // The last order's job isn't one of this order's.
    expect ask("SEW\nCANCEL\nTALLY")
      == "{no_job}\n{no_job}\nOK ordered=5 good=0 spoiled=0 left=5 swaps=0\nEND"
  })
}

test "a refused BACKUP has to be sent again, and is named last" {
  with_server(() => {
    set_up("gold", gold_row)
    for command in ["BACKUP 0", "BACKUP 21", "BACKUP 2.5", "BACKUP x"] {
      expect ask(command) == "ERR range the count must be a whole number from 1 to 20"
    }

    expect ask("ORDER 0").starts_with("ERR range ")
    for command in ["BACKUP", "BACKUP 3 4"] { expect ask(command) == "ERR usage BACKUP count" }
    expect ask("START") == "ERR resend ORDER BACKUP"
    expect ask("ORDER NONE\nPLAN") == "OK\nERR resend BACKUP"
    expect ask("BACKUP 4\nPLAN").starts_with("OK\nOK stitches=30 trims=1 swaps=0\n")
  })
}

test "a BACKUP that's refused as busy leaves the job's count alone" {
  with_server(() => {
    set_up("gold", gold_row)
    expect ask("BACKUP 4\nSTART") == "OK\nOK READY next=1"
    expect ask("BACKUP 10").starts_with("ERR busy ")
    expect ask("BREAK 20 2\nSEW") == "OK\nOK BREAK needle=1 noticed=22 next=18"
    expect ask("RETHREAD\nSEW\nSTART") == "OK\nOK DONE\nERR resend BACKUP"
    expect ask("BACKUP 10\nSTART\nBREAK 20\nSEW")
      == "OK\n{begun}\nOK BREAK needle=1 noticed=23 next=13"
  })
}

test "the settings to send again are named in order, and before any that's missing" {
  with_server(() => {
    expect ask("PLACE 0 0 400").starts_with("ERR range ")
    expect ask("DESIGN rose\nCOLOR gold\nSTITCH 0 0\nSTITCH 60 0\nEND") == "ERR usage DESIGN"
    expect ask("NEEDLES").starts_with("ERR usage ")
    expect ask("START") == "ERR resend NEEDLES DESIGN PLACE"
    expect ask("{design_request(across)}\nPLACE 0 0 0\nSTART") == "OK\nOK\nERR resend NEEDLES"
    expect ask("NEEDLES gold\nSTART") == "OK\nERR missing HOOP has to come first"
  })
}

test "only a setting has to be sent again, and LOAD doesn't stand in for NEEDLES" {
  with_server(() => {
    set_up("gold", across)
    for command in ["LOAD 2 navy", "SEW 0"] { expect ask(command).starts_with("ERR range ") }
    expect ask("START now\nSTART") == "ERR usage START\nOK READY next=1"
    expect ask("NEEDLES navy").starts_with("ERR busy ")
    expect ask("CANCEL\nLOAD 1 navy\nSTART") == "OK\nOK\nERR resend NEEDLES"
    expect ask("NEEDLES gold\nSTART") == "OK\nOK READY next=1"
  })
}
