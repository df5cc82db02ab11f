// Parses a line into a command. README.md lists the commands.
import ./design { Color, Instruction }
import ./faults { Delay }
import ./geometry { Offset, Reach }
import ./hoop { Hoop, Oval, Rectangle, Span }
import ./job { Backup, max_backup }
import ./machine { Setting, SettingName }
import ./order { max_ordered, Order }
import ./placement { Degrees, Hundredths, Placement }
import ./rack { Rack }
import ./refusal { Refusal }
import ./split

pub type Command =
  | set(Setting)
  | design  // Its lines follow.
  | plan
  | start
  | sew(count: Size)
  | load(needle: Int, color: Color)
  | break_thread(stitch: Int, delay: Delay)
  | rethread
  | cancel
  | status
  | report
  | spoil(napkin: Int)
  | tally

pub fn parse_command(line: [u8]) -> Command {
  claim if succeeds { spells_command(line.word_list(), result) }

  // `unknown` costs callers their machine, so it's never for a mistake in a command's arguments.
  claim (fails Refusal.unknown) == not begins_with_verb(line.word_list())

  words = line.words().list()
  [verb, ..] = words else fail Refusal.unknown
  arguments = words[1..]
  match verb {
    "HOOP" => :set(:hoop(parse_hoop(arguments)))
    "NEEDLES" => :set(:needles(parse_rack(arguments)))
    "DESIGN" => alone(verb, arguments, :design)
    "PLACE" => :set(:placement(parse_placement(arguments)))
    "SET" => :set(parse_limit(arguments))
    "ORDER" => :set(:order(parse_order(arguments)))
    "BACKUP" => :set(:backup(parse_backup(arguments)))
    "PLAN" => alone(verb, arguments, :plan)
    "START" => alone(verb, arguments, :start)
    "SEW" => parse_sew(arguments)
    "LOAD" => parse_load(arguments)
    "BREAK" => parse_break(arguments)
    "RETHREAD" => alone(verb, arguments, :rethread)
    "CANCEL" => alone(verb, arguments, :cancel)
    "STATUS" => alone(verb, arguments, :status)
    "REPORT" => alone(verb, arguments, :report)
    "SPOIL" => parse_spoil(arguments)
    "TALLY" => alone(verb, arguments, :tally)
    else => fail Refusal.unknown
  }
}

// Whether a design's lines come after this one, even if it's refused.
pub fn begins_design(line: [u8]) -> Bool { line.words().list() is ["DESIGN", ..] }

// The settings that a line is an attempt at, whatever is wrong with the rest of it.
pub fn attempted_settings(line: [u8]) -> List<SettingName> {
  match line.words().list() {
    ["HOOP", ..] => [:hoop]
    ["NEEDLES", ..] => [:needles]
    ["DESIGN", ..] => [:design]
    ["PLACE", ..] => [:placement]
    ["SET", "MAX-STITCH", ..] => [:max_stitch]
    ["SET", "MAX-JUMP", ..] => [:max_jump]
    ["SET", ..] => [:max_stitch, :max_jump]
    ["ORDER", ..] => [:order]
    ["BACKUP", ..] => [:backup]
    else => []
  }
}

// Parses one of the lines between DESIGN and END.
pub fn parse_instruction(line: [u8]) -> Instruction {
  claim if succeeds { spells_instruction(line.word_list(), result) }

  match line.words().list() {
    ["STITCH", x, y] => :stitch(parse_offset(x, y))
    ["COLOR", name] => :color(parse_color(name))
    ["JUMP"] => :jump
    ["TRIM"] => :trim
    else => fail Refusal.usage("COLOR name | STITCH x y | JUMP | TRIM | END")
  }
}

fn alone(verb: [u8], arguments: [[u8]], take command: Command) -> Command {
  if not arguments.is_empty() { fail Refusal.usage(verb.utf8_lossy()) }
  command
}

fn parse_hoop(arguments: [[u8]]) -> Hoop {
  claim if succeeds { spells_hoop(arguments, result) }
  claim every sent: Hoop {
    if spells_hoop(arguments, sent) { succeeds }
  }

  match arguments {
    ["RECT", width, height] => parse_rectangle(width, height, "0")
    ["RECT", width, height, corner] => parse_rectangle(width, height, corner)
    ["OVAL", width, height] => :oval(Oval { width: parse_span(width), height: parse_span(height) })
    ["ROUND", across] => :oval(Oval { width: parse_span(across), height: parse_span(across) })
    else =>
      fail Refusal.usage("HOOP RECT width height [corner] | OVAL width height | ROUND diameter")
  }
}

fn parse_rectangle(width_word: [u8], height_word: [u8], corner_word: [u8]) -> Hoop {
  width = parse_span(width_word)
  height = parse_span(height_word)
  corner = parse_number(corner_word, "the corner's radius", 0, min(width, height) / 2)
  :rectangle(Rectangle { width, height, corner })
}

fn parse_span(word: [u8]) -> Span { parse_number(word, "a hoop's size", 1, hoop.max_span) }

fn parse_rack(arguments: [[u8]]) -> Rack {
  claim if succeeds { spells_rack(arguments, result) }

  if arguments.is_empty() { fail Refusal.usage("NEEDLES color ...") }
  Rack(arguments.map(word => if word == "-" { none } else { some(parse_color(word)) }))
}

fn parse_placement(arguments: [[u8]]) -> Placement {
  claim if succeeds { spells_placement(arguments, result) }

  [x, y, angle] = arguments else fail Refusal.usage("PLACE x y degrees")
  degrees = Hundredths.read(angle.utf8_lossy()) else fail Refusal.bad_angle
  Placement(parse_offset(x, y), Degrees.of(degrees) else fail Refusal.bad_angle)
}

fn parse_limit(arguments: [[u8]]) -> Setting {
  match arguments {
    ["MAX-STITCH", length] =>
      :max_stitch(parse_number(length, "MAX-STITCH", split.min_stitch_limit, geometry.max_reach))
    ["MAX-JUMP", length] => :max_jump(parse_number(length, "MAX-JUMP", 0, geometry.max_reach))
    else => fail Refusal.usage("SET MAX-STITCH length | MAX-JUMP length")
  }
}

fn parse_order(arguments: [[u8]]) -> Order? {
  match arguments {
    ["NONE"] => none
    [count] => Order(parse_number(count, "the count", 1, max_ordered))
    else => fail Refusal.usage("ORDER count | NONE")
  }
}

fn parse_backup(arguments: [[u8]]) -> Backup {
  [count] = arguments else fail Refusal.usage("BACKUP count")
  parse_number(count, "the count", 1, max_backup)
}

// The count for a SEW that gives none. A SEW stops whenever the machine backs up, so it never makes
// more strokes than a plan may have stitches.
const until_next_stop = design.max_stitches

fn parse_sew(arguments: [[u8]]) -> Command {
  match arguments {
    [] => :sew(until_next_stop)
    [count] => :sew(parse_number(count, "the count", 1, design.max_stitches))
    else => fail Refusal.usage("SEW [count]")
  }
}

fn parse_load(arguments: [[u8]]) -> Command {
  if arguments is [needle, color] and needle.to_int() is some(number) {
    return :load(number, parse_color(color))
  }

  fail Refusal.usage("LOAD needle color")
}

fn parse_break(arguments: [[u8]]) -> Command {
  match arguments {
    [stitch] if stitch.to_int() is some(number) => :break_thread(number, faults.usual_delay)
    [stitch, delay] if stitch.to_int() is some(number) =>
      :break_thread(number, parse_number(delay, "the delay", 0, faults.max_delay))
    else => fail Refusal.usage("BREAK stitch [delay]")
  }
}

fn parse_spoil(arguments: [[u8]]) -> Command {
  match arguments {
    [napkin] if napkin.to_int() is some(number) => :spoil(number)
    [napkin] if is_number(napkin) => fail Refusal.no_napkin  // It's huge, or not whole.
    else => fail Refusal.usage("SPOIL napkin")
  }
}

// A number is one or more digits, with at most one point, and perhaps one sign in front.
fn is_number(word: [u8]) -> Bool {
  unsigned = if word is ['+' | '-', ..] { word[1..] } else { word }
  digits = unsigned.count(byte => byte.is_digit())
  points = unsigned.count(byte => byte == '.')
  digits >= 1 and points <= 1 and digits + points == unsigned.size
}

fn parse_offset(x: [u8], y: [u8]) -> Offset { Offset { x: parse_reach(x), y: parse_reach(y) } }

fn parse_reach(word: [u8]) -> Reach {
  parse_number(word, "a coordinate", -geometry.max_reach, geometry.max_reach)
}

fn parse_color(word: [u8]) -> Color {
  if word.utf8() is some(name) and Color.of(name) is some(color) { return color }
  fail Refusal.bad_color(design.max_color_size)
}

fn parse_number(word: [u8], what: Str, low: Int, high: Int) -> Int {
  claim succeeds == (parsed_int(word) is some(number) and low <= number <= high)
  claim if succeeds { low <= result <= high and spells_number(word, result) }

  if word.to_int() is some(number) and low <= number <= high { return number }
  fail Refusal.range(what, low, high)
}

// ## What the words mean

spec fn begins_with_verb(words: [[u8]]) -> Bool {
  [verb, ..] = words else return false
  verb is "HOOP" | "NEEDLES" | "DESIGN" | "PLACE" | "SET" | "PLAN" | "START" | "SEW" | "LOAD"
    | "BREAK" | "RETHREAD" | "CANCEL" | "STATUS" | "REPORT" | "ORDER" | "SPOIL" | "TALLY" | "BACKUP"
}

spec fn spells_command(words: [[u8]], command: Command) -> Bool {
  match command {
    :set(setting) => spells_setting(words, setting)
    :design => words is ["DESIGN"]
    :plan => words is ["PLAN"]
    :start => words is ["START"]
    :sew(count) => match words {
      ["SEW"] => count == design.max_stitches
      ["SEW", word] => spells_number(word, count)
      else => false
    }
    :load(needle, color) =>
      words is ["LOAD", word, name] and spells_number(word, needle) and name == color
    :break_thread(stitch, delay) => match words {
      ["BREAK", word] => spells_number(word, stitch) and delay == 3
      ["BREAK", word, late] => spells_number(word, stitch) and spells_number(late, delay)
      else => false
    }
    :rethread => words is ["RETHREAD"]
    :cancel => words is ["CANCEL"]
    :status => words is ["STATUS"]
    :report => words is ["REPORT"]
    :spoil(napkin) => words is ["SPOIL", word] and spells_number(word, napkin)
    :tally => words is ["TALLY"]
  }
}

spec fn spells_setting(words: [[u8]], setting: Setting) -> Bool {
  match setting {
    :hoop(hoop) => words is ["HOOP", ..] and spells_hoop(words[1..], hoop)
    :needles(rack) => words is ["NEEDLES", ..] and spells_rack(words[1..], rack)
    :design(_) => false  // A design takes several lines.
    :placement(placement) => words is ["PLACE", ..] and spells_placement(words[1..], placement)
    :max_stitch(length) => words is ["SET", "MAX-STITCH", word] and spells_number(word, length)
    :max_jump(length) => words is ["SET", "MAX-JUMP", word] and spells_number(word, length)
    :order(none) => words is ["ORDER", "NONE"]
    :order(some(order)) => words is ["ORDER", word] and spells_order(word, order)
    :backup(count) => words is ["BACKUP", word] and spells_number(word, count)
  }
}

spec fn spells_instruction(words: [[u8]], instruction: Instruction) -> Bool {
  match instruction {
    :color(color) => words is ["COLOR", name] and name == color
    :stitch(at) => words is ["STITCH", x, y] and spells_offset(x, y, at)
    :jump => words is ["JUMP"]
    :trim => words is ["TRIM"]
  }
}

spec fn spells_rack(words: [[u8]], rack: Rack) -> Bool {
  rack.spools.size == words.size
    and every needle, spool in rack.spools { words[needle] == (spool else "-") }
}

// An order begins with nothing counted.
spec fn spells_order(word: [u8], order: Order) -> Bool {
  spells_number(word, order.ordered) and order.napkins.is_empty() and order.swaps == 0
}

// The sine and cosine are left to the tests.
spec fn spells_placement(words: [[u8]], placement: Placement) -> Bool {
  words is [x, y, _] and spells_offset(x, y, placement.origin)
}

spec fn spells_offset(x: [u8], y: [u8], offset: Offset) -> Bool {
  spells_number(x, offset.x) and spells_number(y, offset.y)
}

spec fn spells_number(word: [u8], number: Int) -> Bool { parsed_int(word) == number }

spec fn spells_hoop(words: [[u8]], hoop: Hoop) -> Bool {
  match hoop {
    :rectangle(Rectangle { width, height, corner }) => match words {
      ["RECT", x, y] => spells_number(x, width) and spells_number(y, height) and corner == 0
      ["RECT", x, y, radius] =>
        spells_number(x, width) and spells_number(y, height) and spells_number(radius, corner)
      else => false
    }
    :oval(Oval { width, height }) => match words {
      ["OVAL", x, y] => spells_number(x, width) and spells_number(y, height)
      ["ROUND", across] => spells_number(across, width) and height == width
      else => false
    }
  }
}
