// The claims say that a line which is taken means what it says. These check which lines are taken.

test "every angle is read as it's written" {
  for hundredths in -36_000..=36_000 {
    sign = if hundredths < 0 { "-" } else { "" }
    angle = "{sign}{hundredths.abs() / 100}.{(hundredths.abs() % 100).zero_pad(2)}"
    :set(:placement(placed)) = parse_command("PLACE 7 -9 {angle}") else panic("not a placement")
    expect placed == Placement(Offset { x: 7, y: -9 }, Hundredths.units(hundredths))
  }
}

test "a number is taken at each end of its range, and refused past it" {
  ranges = [
    ("HOOP OVAL # 5", 1, 20_000),
    ("HOOP RECT 5 #", 1, 20_000),
    ("HOOP RECT 601 1000 #", 0, 300),
    ("PLACE # 0 0", -100_000, 100_000),
    ("PLACE 0 # 0", -100_000, 100_000),
    ("SET MAX-STITCH #", 2, 100_000),
    ("SET MAX-JUMP #", 0, 100_000),
    ("ORDER #", 1, 1_000),
    ("BACKUP #", 1, 20),
    ("SEW #", 1, 500_000),
    ("BREAK 1 #", 0, 5),
  ]
  for (form, low, high) in ranges {
    for word in ["{low}", "{high}"] { expect parse_command(form.replace("#", word)) succeeds }
    for word in ["{low - 1}", "{high + 1}", "2.5", "9".repeat(30)] {
      expect parse_command(form.replace("#", word)) fails :range(..)
    }
  }
}

test "a command with the wrong words is refused" {
  lines = ["START now", "DESIGN L", "SEW 1 2", "LOAD 1", "LOAD one red", "BREAK", "BREAK soon"]
  for line in lines { expect parse_command(line) fails :usage(_) }
  for line in ["ORDER", "ORDER 1 2", "ORDER NONE 1", "TALLY 1", "SPOIL", "SPOIL one", "SPOIL 1 2"] {
    expect parse_command(line) fails :usage(_)
  }
}

// Every word of `size` characters from the alphabet.
fn words_of(alphabet: Str, size: Size) -> List<Text> {
  if size == 0 { return [""] }
  words_of(alphabet, size - 1).flat_map(word => alphabet.char_list().map(last => "{word}{last}"))
}

// Writes out every number with up to `max_digits` of these digits, at most one point and one sign.
fn numbers_of(digits: Str, max_digits: Size) -> Set<Text> {
  var numbers = Set<Text>()
  for size in 1..=max_digits {
    for whole in words_of(digits, size) {
      for sign in ["", "+", "-"] {
        numbers.add("{sign}{whole}")
        for point in 0..=size { numbers.add("{sign}{whole[..point]}.{whole[point..]}") }
      }
    }
  }

  numbers
}

test "no short word is taken for a napkin, needle or stitch unless it's a number" {
  numbers = numbers_of("09", 5)
  for size in 1..=5 {
    for word in words_of("09.+-e/:", size) {
      if not numbers.has(word) {
        for form in ["SPOIL #", "LOAD # red", "BREAK #", "BREAK # 0"] {
          expect parse_command(form.replace("#", word)) fails :usage(_)
        }
      } else if word.contains(".") {
        expect parse_command("SPOIL {word}") fails :no_napkin
      } else {
        expect parse_command("SPOIL {word}") succeeds
      }
    }
  }
}

test attempted_settings {
  " HOOP\t"                    => [:hoop]
  "PLACE"                      => [:placement]
  "SET MAX-STITCH"             => [:max_stitch]
  "SET  MAX-JUMP 5 MAX-STITCH" => [:max_jump]
  "SET MAX-JUMP5"              => [:max_stitch, :max_jump]
  "ORDER"                      => [:order]
  "BACKUP"                     => [:backup]
  "START HOOP"                 => []
}

expect parse_command("start") fails :unknown
expect parse_command(concat(["NEEDLES ", [0xff]])) fails :bad_color(64)
expect parse_command(concat(["PLACE 0 0 45", [0xb0]])) fails :bad_angle
expect parse_instruction(concat(["COLOR ", [0xff]])) fails :bad_color(64)
expect parse_command("LOAD 1 -") fails :bad_color(64)
expect parse_command("LOAD 1 {"x".repeat(64)}") succeeds
