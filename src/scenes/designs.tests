// Sending a design.
import server/scenarios
import ./helpers { ask, set_up, with_server }

with scenarios

test "a design gets one reply, which names its first bad line" {
  with_server(() => {
    expect ask("DESIGN\nCOLOR crème\nSTITCH 0 0\n\nJUMP\nTRIM") == ""
    expect ask("STITCH -100000 100000\nEND") == "OK"

    expect ask("DESIGN\nCOLOR red\nSTITCH 100001 0\nHOOP ROUND 1000\nEND")
      == "ERR range a coordinate must be a whole number from -100000 to 100000 (line 2 of the design)"
    expect ask("DESIGN\nSTITCH 0 0\nEND")
      == "ERR color a COLOR has to come before the first STITCH (line 1 of the design)"
    expect ask("DESIGN\nCOLOR red\nJUMP 5 5\nEND").starts_with("ERR usage COLOR name | ")
    expect ask("DESIGN\nEND") == "ERR empty the design has no stitches"
    for name in ["-", "\u{1b}[31m", "x".repeat(65)] {
      expect ask("DESIGN\nCOLOR {name}\nEND").starts_with("ERR color a color is ")
    }
  })
}

test "only END by itself ends a design, with any space around it" {
  with_server(() => {
    expect ask("DESIGN\r\nCOLOR red\r\nSTITCH 0 0\r\n END \r") == "OK"
    expect ask("DESIGN\nCOLOR red\nSTITCH 0 0\nEND now\nSTART") == ""
    expect ask("END")
      == "ERR usage COLOR name | STITCH x y | JUMP | TRIM | END (line 3 of the design)"
  })
}

test "every line between two stitches reaches the plan, and a blank one does nothing" {
  choices = ["", " ", "JUMP", "TRIM", "COLOR gold", "COLOR navy"]
  with_server(() => {
    for first in choices {
      for second in choices {
        set_up("gold navy", "COLOR gold;STITCH 0 0;{first};{second};STITCH 9 0")
        lines = [first, second]
        between = if lines.last_where(line => line.starts_with("COLOR")) == "COLOR navy" {
          "TRIM\nNEEDLE 2 navy\n"
        } else if lines.has("TRIM") {
          "TRIM\n"
        } else if lines.has("JUMP") {
          "JUMP\n"
        } else {
          ""
        }

        expect ask("PLAN").ends_with("\nSTITCH 1 0 0\n{between}STITCH 2 9 0\nTRIM\nEND")
      }
    }
  })
}
