// What the scenes share. A scene runs the real main on a simulated network and clock.
import server/scenarios { write_bytes }
import /src/main

// ## Replies

pub const no_job = "ERR missing START has to come first"
pub const complete = "ERR complete the order has all of its good napkins"

// The replies to a START and a BREAK.
pub const begun = "OK READY next=1\nOK"

// The last three counts of a napkin that had no breaks.
pub const clean = "resewn=0 missed=0 breaks=0"

// ## Designs, with semicolons between their lines

pub const across = "COLOR gold; STITCH 0 0; STITCH 60 0"

pub const three_colors =
  "COLOR gold; STITCH 1 0; COLOR navy; STITCH 2 0; COLOR rose; STITCH 3 0; COLOR gold; STITCH 4 0"

// Gold takes stitches 1 to 11, and navy 12 to 22.
pub const two_lines =
  "COLOR gold; STITCH -350 0; STITCH 350 0; COLOR navy; STITCH -350 9; STITCH 350 9"

// Stitches 10 apart along the x axis, from the `first` to the `last`.
pub fn row(first: Int, last: Int) -> Text {
  List.filled_by(last - first + 1, i => "STITCH {(first + i - 1) * 10} 0").join(";")
}

pub const gold_row = "COLOR gold; {row(1, 30)}"
pub const gold_and_navy_row = "COLOR gold; {row(1, 10)}; COLOR navy; {row(11, 30)}"

pub fn design_request(design: Str) -> Text { "DESIGN\n{design.replace(";", "\n")}\nEND" }

// ## Steps

pub fn with_server(scenario: fn()) {
  scenarios.run(main.main, settings: ["--listen", "127.0.0.1:8090"], scenario)
}

// Sends lines on the named connection, which stays open, and returns what arrives within a second.
pub fn ask(lines: Str, connection: Str = "shop") -> Text {
  write_bytes(connection, "{lines}\n", 1s).bytes().utf8_lossy().trim_suffix("\n")
}

pub fn set_up(needles: Str, design: Str, connection: Str = "shop") {
  lines = "HOOP ROUND 1000\nNEEDLES {needles}\n{design_request(design)}"
  expect ask(lines, connection) == "OK\nOK\nOK"
}

// Starts and finishes a napkin that needs no help.
pub fn sew_napkin() { expect ask("START\nSEW") == "OK READY next=1\nOK DONE" }
