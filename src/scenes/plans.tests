// Placing a design in the hoop, and splitting and trimming its stitches.
import server/scenarios
import ./helpers { ask, design_request, gold_row, no_job, set_up, with_server }

with scenarios

// ## The hoop

test "a hoop is a rectangle, an oval or a circle" {
  with_server(() => {
    expect ask("HOOP RECT 1000 600") == "OK"
    expect ask("HOOP RECT 1000 600 300") == "OK"
    expect ask("\nHOOP  OVAL 1000 600\r\nHOOP ROUND 20000") == "OK\nOK"
    expect ask("HOOP RECT 1000 600 301")
      == "ERR range the corner's radius must be a whole number from 0 to 300"
    expect ask("HOOP ROUND 0") == "ERR range a hoop's size must be a whole number from 1 to 20000"
    expect ask("HOOP HEART 1000").starts_with("ERR usage HOOP ")
  })
}

test "the needle is kept out of the hoop that was sent, and may use the rest of it" {
  // Each hoop has the last place that's safe, and the next one out.
  edges = [
    ("RECT 1000 600", "489 289", "490 289"),
    ("RECT 1000 600", "489 289", "489 290"),
    ("RECT 600 1000 100", "249 470", "250 470"),
    ("OVAL 2000 1000", "989 0", "990 0"),
    ("OVAL 2000 1000", "0 489", "0 490"),
    ("OVAL 2000 1000", "589 390", "590 390"),
    ("ROUND 1000", "289 390", "290 390"),
  ]
  with_server(() => {
    set_up("gold", "COLOR gold; STITCH 0 0")
    for (hoop, safe, unsafe) in edges {
      expect ask("HOOP {hoop}\nPLACE {safe} 0\nSTART\nSEW") == "OK\nOK\nOK READY next=1\nOK DONE"
      expect ask("PLACE {unsafe} 0\nSTART")
        == "OK\nERR hoop stitch 1 of the design needs the needle at {unsafe}"
    }
  })
}

test "a design that would hit the hoop doesn't start" {
  with_server(() => {
    set_up("gold", "COLOR gold; STITCH 0 0; STITCH 0 490")
    expect ask("START") == "ERR hoop stitch 2 of the design needs the needle at 0 490"
    expect ask("SEW") == no_job
  })
}

test "PLAN lists the placed stitches, or names the one that would hit the hoop" {
  with_server(() => {
    expect ask("PLAN") == "ERR missing HOOP has to come first"
    expect ask("HOOP ROUND 1000\nPLAN") == "OK\nERR missing DESIGN has to come first"
    expect ask("DESIGN\nCOLOR gold\nSTITCH 0 0\nSTITCH 30 0\nEND\nPLACE 100 0 90") == "OK\nOK"
    expect ask("PLAN\nNEEDLES red gold") == "ERR missing NEEDLES has to come first\nOK"
    expect ask("PLAN") == """
      OK stitches=2 trims=1 swaps=0
      NEEDLE 2 gold
      STITCH 1 100 0
      STITCH 2 100 30
      TRIM
      END
      """
    expect ask("PLACE 460 0 0\nPLAN")
      == "OK\nERR hoop stitch 2 of the design needs the needle at 490 0"
  })
}

// ## PLACE

test "an angle has up to two decimals" {
  with_server(() => {
    for angle in ["0", "45", "-22.5", "359.99", "-360"] {
      expect ask("PLACE 10 -10 {angle}") == "OK"
    }

    for angle in ["360.01", "1.234", "NaN", "left"] {
      expect ask("PLACE 0 0 {angle}").starts_with("ERR range an angle ")
    }

    expect ask("PLACE 0 0") == "ERR usage PLACE x y degrees"
  })
}

test "placing a design many times leaves no trace of the earlier places" {
  with_server(() => {
    set_up("gold", "COLOR gold; STITCH 123 45")
    before = ask("PLAN")
    _ = ask("{"PLACE 1 2 0.7\n".repeat(100)}PLACE 0 0 0")
    expect ask("PLAN") == before
  })
}

// ## MAX-STITCH and MAX-JUMP

test "stitches are split at 7 mm, or at the length that's set" {
  with_server(() => {
    set_up("gold", "COLOR gold; STITCH 0 0; STITCH 140 0")
    expect ask("PLAN").contains("STITCH 1 0 0\nSTITCH 2 70 0\nSTITCH 3 140 0\n")
    expect ask("SET MAX-STITCH 140\nPLAN").contains("STITCH 1 0 0\nSTITCH 2 140 0\n")
    expect ask("SET MAX-STITCH 1") == "ERR range MAX-STITCH must be a whole number from 2 to 100000"
  })
}

test "a piece that ends halfway between two units rounds up or to the right" {
  square = "COLOR gold; STITCH 0 0; STITCH -15 0; STITCH -15 -15; STITCH 0 -15"
  with_server(() => {
    set_up("gold", gold_row)
    expect ask("SET MAX-STITCH 10\n{design_request(square)}") == "OK\nOK"
    expect ask("PLAN") == """
      OK stitches=7 trims=1 swaps=0
      NEEDLE 1 gold
      STITCH 1 0 0
      STITCH 2 -7 0
      STITCH 3 -15 0
      STITCH 4 -15 -7
      STITCH 5 -15 -15
      STITCH 6 -7 -15
      STITCH 7 0 -15
      TRIM
      END
      """
  })
}

test "jumps are trimmed past 3 mm, or past the length that's set" {
  with_server(() => {
    set_up("gold", "COLOR gold; STITCH 0 0; JUMP; STITCH 31 0")
    expect ask("PLAN").contains("STITCH 1 0 0\nTRIM\nSTITCH 2 31 0\n")
    expect ask("SET MAX-JUMP 31\nPLAN").contains("STITCH 1 0 0\nJUMP\nSTITCH 2 31 0\n")
    expect ask("PLAN").starts_with("OK stitches=2 trims=1 ")
    expect ask("SET MAX-JUMP 30\nPLAN").starts_with("OK\nOK stitches=2 trims=2 ")
    expect ask("SET SPEED 800") == "ERR usage SET MAX-STITCH length | MAX-JUMP length"
  })
}

test "turning a design that's drawn at the limits can add a split or a trim" {
  with_server(() => {
    set_up("gold", "COLOR gold; STITCH 0 0; STITCH 70 0; JUMP; STITCH 100 0")
    expect ask("PLAN").starts_with("OK stitches=3 trims=1 ")
    expect ask("PLACE 0 0 10\nPLAN").starts_with("OK\nOK stitches=4 trims=1 ")
    expect ask("PLACE 0 0 30\nPLAN").starts_with("OK\nOK stitches=4 trims=2 ")
  })
}
