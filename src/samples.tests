// Datasheets and a saved timeline for the other tests.
import ./datasheet { Datasheet, Delays, Timing, may_have_maximum }
import ./millis { Millis }
import ./panel { Step }

pub const built_in = Delays { datasheet: none }

pub const acme_lines: List<Text> = [
  "# rev B",
  "name ACME 7",
  "logic-on 200",
  "analog-on 0.5 300",
  "reset-release 40",
  "backlight-on 250",
  "backlight-off 0",
  "reset-assert 15",
  "analog-off 60",
  "logic-off 25 400",
]

// Each change replaces one of the lines, which are numbered from 1.
pub fn acme_file(changes: [(Int, Text)]) -> Text {
  var lines = copy acme_lines
  for (number, line) in changes { lines[number - 1] = line }
  lines.join("\n") + "\n"
}

pub fn acme() -> Delays {
  timings = Map.of_pairs([
    (Step.logic_on, Timing { min_ms: 200, max_ms: none }),
    (Step.analog_on, Timing { min_ms: 0.5, max_ms: 300 }),
    (Step.reset_release, Timing { min_ms: 40, max_ms: none }),
    (Step.backlight_on, Timing { min_ms: 250, max_ms: none }),
    (Step.backlight_off, Timing { min_ms: 0, max_ms: none }),
    (Step.reset_assert, Timing { min_ms: 15, max_ms: none }),
    (Step.analog_off, Timing { min_ms: 60, max_ms: none }),
    (Step.logic_off, Timing { min_ms: 25, max_ms: 400 }),
  ])

  Delays { datasheet: Datasheet { name: "ACME 7", timings } }
}

// Two numbers for each step, which can be generated. The smaller is the step's minimum.
pub data Numbers { pairs: [(Millis, Millis?); 8] }

pub fn Numbers.timing(self, step: Step) -> Timing {
  (first, second) = @pairs[Int(step)]
  if second is some(other) and may_have_maximum(step) {
    return Timing { min_ms: min(first, other), max_ms: max(first, other) }
  }

  Timing { min_ms: first, max_ms: none }
}

// The lines of a datasheet's file, with or without the numbers' trailing zeros.
pub fn Numbers.lines(self, is_short: Bool = false) -> List<Text> {
  var lines: List<Text> = ["name Any"]
  for step in Step.all {
    timing = @timing(step)
    words = [timing.min_ms, timing.max_ms]
      .filter_map(number => number?.text())
      .map(word => if is_short { word.without_trailing_zeros() } else { word })
    lines.push("{acme_lines[Int(step) + 2].cut(' ').0} {words.join(" ")}")
  }

  lines
}

pub fn delays_of(numbers: Numbers?) -> Delays {
  datasheet = numbers.map(given => {
    Datasheet { name: "Any", timings: Map.of(Step.all, step => (step, given.timing(step))) }
  })

  Delays { datasheet }
}

// A power-up by the built-in delays, as it was saved before there were datasheets.
pub const old_file = `{"events":[{"at_micros":500000,"event":{"done":"logic_on"}},`
  + `{"at_micros":510000,"event":{"done":"analog_on"}},`
  + `{"at_micros":530000,"event":{"done":"reset_release"}},`
  + `{"at_micros":650000,"event":{"done":"backlight_on"}}]}`
