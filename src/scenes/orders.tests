// Orders of many napkins.
import server/scenarios
import ./helpers {
  across, ask, clean, complete, design_request, gold_row, no_job, set_up, sew_napkin, with_server,
}

with scenarios

const no_order = "ERR missing ORDER has to come first"

// Takes the colors with spaces between them, and gives each one stitch.
fn dots(colors: Str) -> Text {
  names = colors.words().list()
  List.filled_by(names.size, i => "COLOR {names[i]}; STITCH {i * 10} 0").join(";")
}

// Sews the job that's under way, making just the swaps that are asked for.
fn sew_with_swaps() {
  loop {
    reply = ask("SEW")
    ["OK", "SWAP", needle, _, load, _] = reply.words().list() else {
      expect reply == "OK DONE"
      return
    }

    expect ask("LOAD {needle.trim_prefix("needle=")} {load.trim_prefix("load=")}") == "OK"
  }
}

// ## ORDER and TALLY

test "an order needs no setup, and replaces the last one and its counts" {
  with_server(() => {
    expect ask("TALLY") == no_order
    expect ask("ORDER 1000\nTALLY") == "OK\nOK ordered=1000 good=0 spoiled=0 left=1000 swaps=0\nEND"

    // Only a LOAD that's taken is a swap, even if it changes nothing.
    expect ask("NEEDLES gold\nLOAD 1 navy\nLOAD 1 navy") == "OK\nOK\nOK"
    expect ask("LOAD 2 navy").starts_with("ERR range ")
    expect ask("TALLY") == "OK ordered=1000 good=0 spoiled=0 left=1000 swaps=2\nEND"
    expect ask("ORDER 3\nTALLY") == "OK\nOK ordered=3 good=0 spoiled=0 left=3 swaps=0\nEND"
    expect ask("ORDER NONE\nTALLY") == "OK\n{no_order}"
  })
}

test "an order counts its napkins, and takes no more once it's complete" {
  with_server(() => {
    set_up("gold", across)
    for command in ["TALLY", "SPOIL 1"] { expect ask(command) == no_order }

    expect ask("ORDER 2") == "OK"
    sew_napkin()
    expect ask("START\nSEW 1") == "OK READY next=1\nOK READY next=2"
    expect ask("TALLY") == """
      OK ordered=2 good=1 spoiled=0 left=1 swaps=0
      NAPKIN 1 GOOD sewn=2 {clean}
      NAPKIN 2 SEWING sewn=1 {clean}
      END
      """
    expect ask("SEW\nSTART\nPLAN") == "OK DONE\n{complete}\n{complete}"
    expect ask("ORDER NONE\nSTART") == "OK\nOK READY next=1"
  })
}

test "a canceled napkin is spoiled unless it's unmarked, and a break doesn't spoil one" {
  with_server(() => {
    set_up("gold", across)
    expect ask("ORDER 1\nSTART\nCANCEL") == "OK\nOK READY next=1\nOK"
    expect ask("TALLY") == "OK ordered=1 good=0 spoiled=0 left=1 swaps=0\nEND"
    expect ask("START\nSEW 1\nCANCEL") == "OK READY next=1\nOK READY next=2\nOK"
    expect ask("START\nBREAK 2 0\nSEW") == "OK READY next=1\nOK\nOK BREAK needle=1 noticed=2 next=1"
    expect ask("RETHREAD\nSEW\nCANCEL") == "OK\nOK DONE\n{no_job}"
    expect ask("TALLY") == """
      OK ordered=1 good=1 spoiled=1 left=0 swaps=0
      NAPKIN 1 SPOILED sewn=1 {clean}
      NAPKIN 2 GOOD sewn=2 resewn=1 missed=1 breaks=1
      END
      """
  })
}

test "a needle with no thread marks the linen, and a napkin is only counted once" {
  with_server(() => {
    set_up("gold", across)
    _ = ask("ORDER 2\nSTART\nBREAK 1 0\nSEW\nCANCEL\nCANCEL\nSEW\nSTART\nSEW\nSEW\nCANCEL")
    expect ask("TALLY") == """
      OK ordered=2 good=1 spoiled=1 left=1 swaps=0
      NAPKIN 1 SPOILED sewn=0 resewn=0 missed=1 breaks=1
      NAPKIN 2 GOOD sewn=2 {clean}
      END
      """
  })
}

test "an order carries on when the settings change between napkins" {
  with_server(() => {
    set_up("gold", across)
    expect ask("ORDER 2") == "OK"
    sew_napkin()
    expect ask("PLACE 480 0 0\nSTART").starts_with("OK\nERR hoop ")
    expect ask("PLACE 0 0 0\n{design_request(dots("navy"))}") == "OK\nOK"
    expect ask("START") == "OK SWAP needle=1 remove=gold load=navy next=1"
    expect ask("LOAD 1 navy\nSEW") == "OK\nOK DONE"
    expect ask("TALLY") == """
      OK ordered=2 good=2 spoiled=0 left=0 swaps=1
      NAPKIN 1 GOOD sewn=2 {clean}
      NAPKIN 2 GOOD sewn=1 {clean}
      END
      """
    expect ask("PLACE 500 0 0\nSTART\nPLAN") == "OK\n{complete}\n{complete}"
  })
}

test "an order stops at 2,000 napkins, and is complete if the last was all that it needed" {
  is_last_good = each(false, true)
  with_server(() => {
    set_up("gold", across)
    _ = ask("ORDER 1{"\nSTART\nSEW 1\nCANCEL".repeat(1_999)}")
    expect ask("START\nCANCEL\nSTART\nSEW 1")
      == "OK READY next=1\nOK\nOK READY next=1\nOK READY next=2"
    expect ask("START").starts_with("ERR busy ")
    if is_last_good {
      expect ask("SEW\nSTART") == "OK DONE\n{complete}"
      expect ask("SPOIL 2000\nSTART").starts_with("OK\nERR limit ")
    } else {
      limit = "ERR limit there may be 2000 napkins in an order at most"
      expect ask("CANCEL\nSTART") == "OK\n{limit}"
      expect ask("PLAN").starts_with("OK stitches=2 ")
      expect ask("PLACE 480 0 0\nSTART") == "OK\n{limit}"
      expect ask("PLACE\nSTART").ends_with("\nERR resend PLACE")
    }

    expect ask("TALLY").lines().size == 2_002
  })
}

// ## SPOIL

test "a napkin can be spoiled once its job has ended, which opens the order again" {
  with_server(() => {
    set_up("gold", across)
    expect ask("ORDER 2") == "OK"
    sew_napkin()
    expect ask("START") == "OK READY next=1"
    for number in ["2", "3", "0", "-1", "1.5", "9".repeat(30), "9".repeat(400)] {
      expect ask("SPOIL {number}")
        == "ERR range the napkin must be one of this order's whose job has ended"
    }

    expect ask("SPOIL 1\nSPOIL 1\nSEW") == "OK\nOK\nOK DONE"
    sew_napkin()
    report = ask("REPORT")
    expect ask("START\nSPOIL 3") == "{complete}\nOK"
    expect ask("TALLY") == """
      OK ordered=2 good=1 spoiled=2 left=1 swaps=0
      NAPKIN 1 SPOILED sewn=2 {clean}
      NAPKIN 2 GOOD sewn=2 {clean}
      NAPKIN 3 SPOILED sewn=2 {clean}
      END
      """
    expect ask("REPORT") == report
    expect ask("STATUS\nSTART") == "OK DONE\nOK READY next=1"
  })
}

test "a SPOIL of a word that isn't a number gets usage, with an order or without" {
  with_server(() => {
    expect ask("SPOIL 1-3\nSPOIL 1") == "ERR usage SPOIL napkin\n{no_order}"
    set_up("gold", gold_row)
    expect ask("ORDER 2") == "OK"
    sew_napkin()
    for word in ["1-3", "-", "+", ".", "1.2.3", "--1", "1+1"] {
      expect ask("SPOIL {word}") == "ERR usage SPOIL napkin"
    }

    for number in ["0", "-1", "2", "1.5", ".5", "9".repeat(23)] {
      expect ask("SPOIL {number}").starts_with("ERR range ")
    }

    expect ask("TALLY").starts_with("OK ordered=2 good=1 spoiled=0 left=1 swaps=0\n")
    expect ask("SPOIL 1\nTALLY").starts_with("OK\nOK ordered=2 good=0 spoiled=1 left=2 swaps=0\n")
  })
}

test "a SPOIL of a number that no napkin could have gets range, even with no order" {
  with_server(() => {
    for number in ["1.5", "9".repeat(23)] { expect ask("SPOIL {number}").starts_with("ERR range ") }
    expect ask("SPOIL 0") == no_order
  })
}

// ## An order's swaps

test "in an order, the spool that's kept is the one that the next napkin needs first" {
  with_server(() => {
    set_up("gold navy", dots("gold navy rose"))
    alone = ask("PLAN")
    expect alone.starts_with("OK stitches=3 trims=3 swaps=1\n")
    expect alone.contains("\nSWAP needle=1 remove=gold load=rose\n")
    expect ask("ORDER 2") == "OK"
    in_order = ask("PLAN")
    expect in_order.starts_with("OK stitches=3 trims=3 swaps=1 left=2 order-swaps=2\n")
    expect in_order.contains("\nSWAP needle=2 remove=navy load=rose\n")
    expect ask("START\nSEW") == "OK READY next=1\nOK SWAP needle=2 remove=navy load=rose next=3"
    expect ask("LOAD 2 rose\nSEW") == "OK\nOK DONE"
    expect ask("START\nSEW") == "OK READY next=1\nOK SWAP needle=1 remove=gold load=navy next=2"
    expect ask("LOAD 1 navy\nSEW") == "OK\nOK DONE"
    expect ask("TALLY").starts_with("OK ordered=2 good=2 spoiled=0 left=0 swaps=2\n")
  })
}

test "a SPOIL during the last napkin makes the machine look ahead again" {
  with_server(() => {
    set_up("gold navy", across)
    expect ask("ORDER 2") == "OK"
    sew_napkin()
    expect ask("{design_request(dots("gold navy rose"))}\nSTART\nSEW")
      == "OK\nOK READY next=1\nOK SWAP needle=1 remove=gold load=rose next=3"
    expect ask("SPOIL 1\nSTATUS") == "OK\nOK SWAP needle=2 remove=navy load=rose next=3"

    // The quote takes the napkin that's under way as a whole one.
    expect ask("PLAN").starts_with("OK stitches=3 trims=3 swaps=1 left=2 order-swaps=2\n")
  })
}

test "120 napkins in four colors on three needles take 159 swaps" {
  with_server(() => {
    set_up("gold navy rose", dots("gold navy rose sage"))
    expect ask("ORDER 120") == "OK"
    expect ask("PLAN").starts_with("OK stitches=4 trims=4 swaps=1 left=120 order-swaps=159\n")
    for _ in 0..120 {
      expect ask("START").starts_with("OK ")
      sew_with_swaps()
    }

    expect ask("TALLY").starts_with("OK ordered=120 good=120 spoiled=0 left=0 swaps=159\n")
  })
}
