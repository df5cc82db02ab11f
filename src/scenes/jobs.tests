// Starting, sewing, canceling and reporting a job.
import server/scenarios
import ./helpers {
  ask, begun, clean, complete, gold_and_navy_row, gold_row, no_job, set_up, sew_napkin, with_server,
}

with scenarios

// ## A job under way

test "the setup can't change under a job, nor a spool in the middle of a line" {
  with_server(() => {
    set_up("gold", "COLOR gold; STITCH 0 0; STITCH 400 0")
    expect ask("START\nSEW 2") == "OK READY next=1\nOK READY next=3"
    for command in ["HOOP ROUND 100", "NEEDLES red", "PLACE 9 9 9", "START", "LOAD 1 red"] {
      expect ask(command).starts_with("ERR busy ")
    }

    expect ask("CANCEL\nSEW\nLOAD 1 red\nHOOP ROUND 100") == "OK\n{no_job}\nOK\nOK"
  })
}

test "a long SEW stops at its count, a break or the end, wherever its turns end" {
  with_server(() => {
    set_up("gold", "COLOR gold{"; STITCH 0 0".repeat(8_000)}")
    for count in [1_999, 2_000, 2_001, 4_000, 4_001] {
      expect ask("START\nSEW {count}\nCANCEL") == "OK READY next=1\nOK READY next={count + 1}\nOK"
      expect ask("START\nBREAK {count} 0\nSEW\nRETHREAD\nSEW")
        == "OK READY next=1\nOK\nOK BREAK needle=1 noticed={count} next={count - 6}\nOK\nOK DONE"
    }
  })
}

test "REPORT lists what has been sewn so far, with the needles that really did it" {
  with_server(() => {
    set_up(
      "gold tan",
      "COLOR gold; STITCH 0 0; JUMP; STITCH 9 0; STITCH 9 9; COLOR navy; STITCH 5 5",
    )
    expect ask("START\nREPORT")
      == "OK READY next=1\nOK stitches=4 sewn=0 resewn=0 missed=0 breaks=0\nEND"
    _ = ask("SEW 1")
    expect ask("REPORT")
      == "OK stitches=4 sewn=1 resewn=0 missed=0 breaks=0\nNEEDLE 1 gold\nSTITCH 1 0 0\nEND"
    expect ask("SEW\nLOAD 2 navy\nSEW")
      == "OK SWAP needle=1 remove=gold load=navy next=4\nOK\nOK DONE"

    // The report is of the last job, whatever has been set up since.
    expect ask("NEEDLES red\nPLACE 50 50 0") == "OK\nOK"
    expect ask("REPORT") == """
      OK stitches=4 sewn=4 resewn=0 missed=0 breaks=0
      NEEDLE 1 gold
      STITCH 1 0 0
      JUMP
      STITCH 2 9 0
      STITCH 3 9 9
      TRIM
      NEEDLE 2 navy
      STITCH 4 5 5
      TRIM
      END
      """
  })
}

test "a job that's stopped for a swap or a break is still under way" {
  swap = "OK SWAP needle=1 remove=gold load=navy next=11"
  stop = "OK BREAK needle=1 noticed=30 next=24"
  with_server(() => {
    set_up("gold", gold_and_navy_row)
    expect ask("START\nBREAK 30 0") == begun
    expect ask("SEW\nSEW") == "{swap}\n{swap}"
    expect ask("LOAD 1 navy\nSEW\nSEW") == "OK\n{stop}\n{stop}"
    expect ask("CANCEL\nSTATUS") == "OK\nOK CANCELED"
  })
}

// ## With no job under way

test "a job's commands need a job, and a job needs needles" {
  with_server(() => {
    expect ask("HOOP ROUND 1000\nDESIGN\nCOLOR red\nSTITCH 0 0\nEND") == "OK\nOK"
    for command in ["START", "LOAD 1 red"] {
      expect ask(command) == "ERR missing NEEDLES has to come first"
    }

    for command in ["STATUS", "REPORT", "SEW", "BREAK 1", "RETHREAD", "CANCEL"] {
      expect ask(command) == no_job
    }
  })
}

test "a SEW behind a START that's refused for the hoop doesn't answer for the last napkin" {
  with_server(() => {
    set_up("gold", gold_row)
    expect ask("ORDER 3") == "OK"
    sew_napkin()
    expect ask("HOOP ROUND 100\nSTART").starts_with("OK\nERR hoop ")
    expect ask("SEW\nSEW 5") == "{no_job}\n{no_job}"
    expect ask("SEW 0").starts_with("ERR range ")
    expect ask("SEW 1 2") == "ERR usage SEW [count]"
    expect ask("STATUS\nREPORT").starts_with("OK DONE\nOK stitches=30 sewn=30 {clean}\n")
    expect ask("HOOP ROUND 1000") == "OK"
    sew_napkin()
    expect ask("TALLY").starts_with("OK ordered=3 good=2 spoiled=0 left=1 swaps=0\n")
  })
}

test "a SEW behind ERR complete or ERR resend doesn't answer for the last napkin" {
  with_server(() => {
    set_up("gold", gold_row)
    expect ask("ORDER 1") == "OK"
    sew_napkin()
    expect ask("START\nSEW") == "{complete}\n{no_job}"
    expect ask("ORDER NONE") == "OK"
    sew_napkin()
    expect ask("BACKUP 0").starts_with("ERR range ")
    expect ask("START\nSEW") == "ERR resend BACKUP\n{no_job}"
  })
}

test "a CANCEL after the job has ended is refused, and the napkin stays as it was" {
  with_server(() => {
    set_up("gold", gold_row)
    expect ask("ORDER 2") == "OK"
    sew_napkin()
    expect ask("CANCEL\nSTATUS") == "{no_job}\nOK DONE"
    expect ask("START\nSEW 3\nCANCEL") == "OK READY next=1\nOK READY next=4\nOK"
    expect ask("CANCEL\nSEW\nSTATUS") == "{no_job}\n{no_job}\nOK CANCELED"
    expect ask("TALLY") == """
      OK ordered=2 good=1 spoiled=1 left=1 swaps=0
      NAPKIN 1 GOOD sewn=30 {clean}
      NAPKIN 2 SPOILED sewn=3 {clean}
      END
      """
  })
}
