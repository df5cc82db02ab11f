// Helpers that several modules' tests share.
import ./design { Design, Draft }
import ./hoop { Hoop, Rectangle }
import ./protocol

pub type Few = Int where 1 <= it <= 3

pub const square_hoop = Hoop.rectangle(Rectangle { width: 1000, height: 1000, corner: 0 })

// Takes the lines of a design, with semicolons between them.
pub fn design_of(lines: Str) -> Design {
  var draft = Draft()
  for line in lines.split(';') { draft.add(protocol.parse_instruction(line)) }
  draft.finish()
}
