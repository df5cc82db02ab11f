// Thread breaks, and backing up after them.
import server/scenarios
import ./helpers {
  ask, begun, clean, gold_and_navy_row, gold_row, no_job, row, set_up, sew_napkin, three_colors,
  two_lines, with_server,
}

with scenarios

// Returns the job's report.
fn finish_after_break() -> Text {
  expect ask("RETHREAD\nSEW") == "OK\nOK DONE"
  ask("REPORT")
}

// ## BREAK

test "a break is noticed late, and the machine backs up to before it" {
  with_server(() => {
    set_up("gold navy", two_lines)
    expect ask("START\nBREAK 8 2\nSEW 9") == "OK READY next=1\nOK\nOK READY next=10"
    expect ask("RETHREAD") == "ERR threaded the machine hasn't stopped for a break"
    expect ask("SEW") == "OK BREAK needle=1 noticed=10 next=4"
    expect ask("SEW") == "OK BREAK needle=1 noticed=10 next=4"
    expect ask("RETHREAD\nSEW") == "OK\nOK DONE"

    report = ask("REPORT")
    expect report.starts_with("OK stitches=22 sewn=22 resewn=4 missed=3 breaks=1\n")
    expect report.contains("""
      STITCH 7 70 0
      MISSED 8 140 0
      MISSED 9 210 0
      MISSED 10 280 0
      TRIM
      STITCH 4 -140 0
      """)
  })
}

test "when breaks overlap, the stop names the one that's noticed first" {
  // The gold breaks at stitch 11 and the navy at 12, with these delays.
  cases = [
    (5, 1, "needle=2 noticed=13 next=7"),
    (2, 4, "needle=1 noticed=13 next=7"),
    (3, 2, "needle=1 noticed=14 next=8"),
  ]
  with_server(() => {
    set_up("gold navy", two_lines)
    for (gold, navy, stop) in cases {
      expect ask("START\nBREAK 11 {gold}\nBREAK 12 {navy}") == "OK READY next=1\nOK\nOK"
      expect ask("SEW\nRETHREAD\nSEW") == "OK BREAK {stop}\nOK\nOK DONE"
    }
  })
}

test "a break where the thread is already broken waits for the next pass" {
  with_server(() => {
    set_up("gold", gold_row)
    expect ask("START\nBREAK 10 3\nBREAK 11 0") == "{begun}\nOK"
    expect ask("SEW") == "OK BREAK needle=1 noticed=13 next=7"
    expect ask("RETHREAD\nSEW") == "OK\nOK BREAK needle=1 noticed=11 next=5"
    expect finish_after_break().starts_with("OK stitches=30 sewn=30 resewn=9 missed=5 breaks=2\n")
  })
}

test "backing up over a swap asks for the old spool again" {
  with_server(() => {
    set_up("gold", two_lines)
    expect ask("START\nBREAK 11") == "OK READY next=1\nOK"
    expect ask("SEW") == "OK SWAP needle=1 remove=gold load=navy next=12"
    expect ask("LOAD 1 navy\nSEW") == "OK\nOK BREAK needle=1 noticed=14 next=8"
    expect ask("RETHREAD\nSEW") == "OK\nOK SWAP needle=1 remove=navy load=gold next=8"
    expect ask("LOAD 1 gold\nSEW") == "OK\nOK SWAP needle=1 remove=gold load=navy next=12"
    expect ask("LOAD 1 navy\nSEW") == "OK\nOK DONE"

    report = ask("REPORT")
    expect report.contains("MISSED 11 350 0\nTRIM\nNEEDLE 1 navy\nSTITCH 12 -350 9\n")
    expect report.contains("STITCH 14 -210 9\nTRIM\nNEEDLE 1 gold\nSTITCH 8 140 0\n")
  })
}

test "breaks at the first and last stitches are covered, each time they happen" {
  with_server(() => {
    set_up("gold navy", two_lines)
    _ = ask("START\nBREAK 1 0\nBREAK 1 5\nBREAK 22 5")
    expect ask("SEW\nRETHREAD") == "OK BREAK needle=1 noticed=1 next=1\nOK"
    expect ask("SEW\nRETHREAD") == "OK BREAK needle=1 noticed=6 next=1\nOK"
    expect ask("SEW\nRETHREAD") == "OK BREAK needle=2 noticed=22 next=16\nOK"
    expect ask("BREAK 15") == "ERR range the stitch must be a whole number from 16 to 22"
    expect ask("BREAK 16 6") == "ERR range the delay must be a whole number from 0 to 5"
    expect ask("SEW\nBREAK 22") == "OK DONE\n{no_job}"
  })
}

test "a job that's canceled before its break is noticed reports the gap" {
  with_server(() => {
    set_up("gold navy", two_lines)
    _ = ask("START\nBREAK 3\nSEW 4\nCANCEL")
    expect ask("REPORT").starts_with("OK stitches=22 sewn=2 resewn=0 missed=2 breaks=1\n")
    expect ask("START\nSEW") == "OK READY next=1\nOK DONE"
  })
}

test "a LOAD doesn't end a stop for a break, and a CANCEL leaves no break for the next job" {
  stop = "OK BREAK needle=1 noticed=10 next=4"
  with_server(() => {
    set_up("gold", gold_row)
    expect ask("ORDER 1\nSTART\nBREAK 10 0\nBREAK 20 0") == "OK\n{begun}\nOK"
    expect ask("SEW\nLOAD 1 gold\nSEW") == "{stop}\nOK\n{stop}"
    expect ask("CANCEL\nRETHREAD") == "OK\nERR threaded the machine hasn't stopped for a break"
    sew_napkin()
    expect ask("TALLY") == """
      OK ordered=1 good=1 spoiled=1 left=0 swaps=1
      NAPKIN 1 SPOILED sewn=9 resewn=0 missed=1 breaks=1
      NAPKIN 2 GOOD sewn=30 {clean}
      END
      """
  })
}

// ## BACKUP

test "the machine backs up six stitches, or the count that's set" {
  with_server(() => {
    set_up("gold", gold_row)
    expect ask("START\nBREAK 10 1\nSEW") == "{begun}\nOK BREAK needle=1 noticed=11 next=5"
    expect ask("CANCEL\nBACKUP 3") == "OK\nOK"
    expect ask("START\nBREAK 10 1\nSEW") == "{begun}\nOK BREAK needle=1 noticed=11 next=8"
    report = finish_after_break()
    expect report.starts_with("OK stitches=30 sewn=30 resewn=2 missed=2 breaks=1\n")
    expect report.contains("\nMISSED 11 100 0\nTRIM\nSTITCH 8 70 0\n")

    set_up("gold", gold_row, "other")
    expect ask("START\nBREAK 10 1\nSEW", "other").ends_with(" noticed=11 next=5")
  })
}

test "BACKUP needs no setup, and never goes back past the first stitch" {
  with_server(() => {
    expect ask("BACKUP 20") == "OK"
    set_up("gold", gold_row)
    expect ask("START\nBREAK 4 2\nBREAK 25 5") == "{begun}\nOK"
    expect ask("SEW") == "OK BREAK needle=1 noticed=6 next=1"
    expect ask("RETHREAD\nSEW") == "OK\nOK BREAK needle=1 noticed=30 next=10"
    expect finish_after_break().starts_with("OK stitches=30 sewn=30 resewn=18 missed=9 breaks=2\n")
  })
}

test "a short BACKUP stays out of the color before, and saves its swaps" {
  with_server(() => {
    set_up("gold", gold_and_navy_row)
    expect ask("BACKUP 2\nSTART\nBREAK 13 1") == "OK\n{begun}"
    expect ask("SEW") == "OK SWAP needle=1 remove=gold load=navy next=11"
    expect ask("LOAD 1 navy\nSEW") == "OK\nOK BREAK needle=1 noticed=14 next=12"
    expect finish_after_break().starts_with("OK stitches=30 sewn=30 resewn=1 missed=2 breaks=1\n")
  })
}

test "a BACKUP holds for every later job, in an order or not" {
  with_server(() => {
    set_up("gold", gold_row)
    expect ask("BACKUP 1\nORDER 2") == "OK\nOK"
    sew_napkin()
    expect ask("START\nBREAK 30 0\nSEW") == "{begun}\nOK BREAK needle=1 noticed=30 next=29"
    expect ask("RETHREAD\nSEW") == "OK\nOK DONE"
    expect ask("TALLY") == """
      OK ordered=2 good=2 spoiled=0 left=0 swaps=0
      NAPKIN 1 GOOD sewn=30 {clean}
      NAPKIN 2 GOOD sewn=30 resewn=1 missed=1 breaks=1
      END
      """
    expect ask("ORDER NONE\nSTART\nBREAK 30 0\nSEW").ends_with(" noticed=30 next=29")
  })
}

test "a BACKUP that's too short for a break goes just far enough to leave no gap" {
  // Each has what comes before stitch 10, the break's delay, and where sewing resumes.
  cases = [
    ("", 1, 9),
    ("", 2, 9),
    ("", 5, 9),
    ("JUMP", 1, 9),
    ("JUMP", 2, 10),
    ("JUMP", 5, 10),
    ("TRIM", 2, 10),
    ("COLOR navy", 2, 10),
    ("COLOR navy", 5, 10),
  ]
  with_server(() => {
    expect ask("BACKUP 2") == "OK"
    for (between, delay, next) in cases {
      set_up("gold navy", "COLOR gold; {row(1, 9)}; {between}; {row(10, 30)}")
      expect ask("START\nBREAK 10 {delay}\nSEW").ends_with(" noticed={10 + delay} next={next}")
      counts = "sewn=30 resewn={10 - next} missed={delay + 1} breaks=1"
      expect finish_after_break().starts_with("OK stitches=30 {counts}\n")
    }

    // Stitch 9 is already whole when the second break misses it, so the count is enough.
    set_up("gold", gold_row)
    expect ask("START\nBREAK 10 0\nSEW").ends_with(" noticed=10 next=8")
    expect ask("RETHREAD\nBREAK 9 2\nSEW").ends_with(" noticed=11 next=9")
  })
}

test "BACKUP makes no difference to PLAN, or to a job with no breaks" {
  job = "NEEDLES gold navy\nORDER 2\nPLAN\nSTART\nSEW\nLOAD 2 rose\nSEW\nREPORT\nTALLY"
  with_server(() => {
    set_up("gold navy", three_colors)
    usual = ask(job)
    expect usual.contains("\nNAPKIN 1 GOOD ")
    for count in 1..=20 { expect ask("BACKUP {count}\n{job}") == "OK\n{usual}" }
  })
}
