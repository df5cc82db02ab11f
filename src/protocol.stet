// Parses a line into a command. README.md lists the commands.
import ./hoop { Hoop, Oval, Rectangle, Span }
import ./refusal { Refusal }

pub type Command = | hoop(Hoop)

pub fn parse_command(line: [u8]) -> Command {
  text = line.utf8() else fail Refusal.unknown
  words = text.words().list()
  [verb, ..] = words else fail Refusal.unknown
  arguments = words[1..]
  match verb {
    "HOOP" => :hoop(parse_hoop(arguments))
    else => fail Refusal.unknown
  }
}

fn parse_hoop(arguments: [Str]) -> Hoop {
  match arguments {
    ["RECT", width, height] => parse_rectangle(width, height, "0")
    ["RECT", width, height, corner] => parse_rectangle(width, height, corner)
    ["OVAL", width, height] => :oval(Oval { width: parse_span(width), height: parse_span(height) })
    ["ROUND", across] => :oval(Oval { width: parse_span(across), height: parse_span(across) })
    else =>
      fail Refusal.usage("HOOP RECT width height [corner] | OVAL width height | ROUND diameter")
  }
}

fn parse_rectangle(width_word: Str, height_word: Str, corner_word: Str) -> Hoop {
  width = parse_span(width_word)
  height = parse_span(height_word)
  corner = parse_number(corner_word, "the corner's radius", 0, min(width, height) / 2)
  :rectangle(Rectangle { width, height, corner })
}

fn parse_span(word: Str) -> Span { parse_number(word, "a hoop's size", 1, hoop.max_span) }

fn parse_number(word: Str, what: Str, low: Int, high: Int) -> Int {
  claim if succeeds { low <= result <= high }

  if word.to_int() is some(number) and low <= number <= high { return number }
  fail Refusal.range(what, low, high)
}
