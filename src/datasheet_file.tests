import random
import ./samples { Numbers, acme, acme_file, acme_lines, delays_of }

expect parse(acme_file([])) == acme().datasheet

test "order, Windows line ends, comments, blank lines and tabs make no difference" {
  lines = acme_file([(4, "\t analog-on\t0.500  0300.0#T2"), (1, " \t")]).lines().reversed()
  expect parse(concat([lines.join("\r\n"), "\r\n\r\n# 5 ", [0xb5, 's']])) == acme().datasheet
}

test "a bad line is refused, with its number and what's wrong" {
  for (line, problem) in [
    ("analog-on", Problem.no_minimum),
    ("analog-on # 5", Problem.no_minimum),
    ("analog-on 20 10", Problem.below_minimum),
    ("analog-on 20 19.999", Problem.below_minimum),
    ("analog-on 1 2 3", Problem.too_many_words),
    ("vgh-on 5", Problem.unknown_word),
    ("analog_on 5", Problem.unknown_word),
    ("Analog-On 5", Problem.unknown_word),
    ("analog-on\u{c}5", Problem.unknown_word),
    ("\u{feff}analog-on 5", Problem.unknown_word),
    ("names 5", Problem.unknown_word),
    ("logic-on 200", Problem.repeated),
    ("name ACME 7", Problem.repeated),
  ] {
    expect parse(acme_file([(4, line), (9, "also bad")])) fails Invalid.bad_line(4, problem)
  }
}

test "a number is 0 to 10000, in digits, with at most three after a point" {
  place = each("analog-on ", "analog-on 0 ")
  for number in [
    "0.0005",
    "0.5000",
    "-1",
    "-0",
    "+1",
    ".5",
    "5.",
    "1.2.3",
    "1.-2",
    "1e3",
    "10ms",
    "1,5",
    "1_0",
    "10000.001",
    "10001",
    "9223372036854775807",
    "99999999999999999999",
    "5\r ",
    "\u{665}",
  ] {
    expect parse(acme_file([(4, place + number)])) fails Invalid.bad_line(4, :bad_number)
  }

  expect parse(acme_file([(4, "analog-on 0.001 10000.000")])).timings[:analog_on]
    == Timing { min_ms: 0.001, max_ms: 10_000 }
}

test "only a step that starts between two states may have a maximum" {
  number = each(3..=10)
  contents = acme_file([(number, "{acme_lines[number - 1].cut(' ').0} 200 200")])
  if number is 4 | 5 | 9 | 10 {
    expect parse(contents).timings.values().has(Timing { min_ms: 200, max_ms: 200 })
  } else {
    expect parse(contents) fails Invalid.bad_line(number, :no_maximum)
  }
}

test "the name is the rest of its line, in 1 to 40 printable ASCII characters" {
  for name in ["x", "name", "A  {"~".repeat(36)}!", "logic-on 5"] {
    expect parse(acme_file([(2, "name \t{name}\t # rev B")])).name == name
  }

  for name in ["", "# ACME", "x".repeat(41), "A\tB", "caf\u{e9}", "A\u{7f}", "\u{1b}[2J"] {
    expect parse(acme_file([(2, "name {name}")])) fails Invalid.bad_line(2, :bad_name)
  }
}

test "every missing entry is named, and none is filled in" (is_left_out: [Bool; 9]) {
  numbers = List.filled_by(9, index => index + 2).filter(number => is_left_out[number - 2])
  if numbers.is_empty() { return }

  keywords: List<Text> = numbers.map(number => "{acme_lines[number - 1].cut(' ').0}")
  expect parse(acme_file(numbers.map(number => (number, "")))) fails Invalid.missing(keywords)
}

test "any datasheet is read exactly, in any order" (numbers: Numbers, is_short: Bool, seed: u32) {
  var lines = numbers.lines(is_short), shuffler = random.new(seed)
  shuffler.shuffle(edit lines)
  expect parse(lines.join("\n")) == delays_of(numbers).datasheet
}
