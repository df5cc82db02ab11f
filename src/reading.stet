// Reads the lines of a design, which is the one request that takes more than a line.
import tasks
import server/listener { Connection }
import ./design { Design, Draft }
import ./protocol { Command }
import ./refusal { Refusal }

pub const max_line_size = 8_192  // This is for a command's line too.

// A caller sends a design's lines without waiting, so they still come if DESIGN itself is refused.
pub fn parse_or_skip(line: [u8], edit connection: Connection) -> Command {
  protocol.parse_command(line) catch refusal {
    if protocol.begins_design(line) {
      while read_design_line(edit connection) is not none {}
    }

    fail refusal
  }
}

// Reads through END even after a bad line, so that the rest isn't taken for commands.
pub fn read_design(edit connection: Connection) -> Design {
  // A design with a bad line is never taken, since it would be sewn with that line left out.
  claim if succeeds {
    protocol.parse_instruction never failed and Draft.add never failed
  }

  var draft = Draft(), refusal: Refusal? = none, line_number = 0
  loop {
    // A bad line is remembered until END.
    invariant if refusal is none {
      protocol.parse_instruction never failed and Draft.add never failed
    }

    line = read_design_line(edit connection) else break
    line_number += 1
    if line.trim().is_empty() or refusal is not none { continue }

    draft.add(protocol.parse_instruction(line)) catch problem {
      refusal = :in_design(line_number, problem.explain())
    }
  }

  if refusal is some(first) { fail first }
  draft.finish()
}

// Returns none at END.
fn read_design_line(edit connection: Connection) -> List<u8>? {
  if not tasks.yield_now() { fail listener.EndReason.aborted }
  line = connection.read_line(max_line_size)
  if line.trim() == "END" { none } else { line }
}
