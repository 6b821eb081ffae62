// The delays that a panel goes by: those of its datasheet, or else the built-in ones.

import ./millis { Millis }
import ./output
import ./panel { Step }

// `min_ms` is the least time that has to pass after the change before a step.
pub data Timing { min_ms: Millis, max_ms: Millis? }
  where min_ms <= (max_ms else min_ms), "the maximum is below the minimum"

// A name is the trimmed rest of a line, so it has no comment in it and no space at either end.
pub fn is_name(name: [u8]) -> Bool {
  1 <= name.size <= 40
    and name.all(byte => byte is ' '..='~' and byte != '#')
    and name[0] != ' '
    and name[name.size - 1] != ' '
}

// The other steps start where the panel may rest.
pub fn may_have_maximum(step: Step) -> Bool {
  step is :analog_on | :reset_release | :analog_off | :logic_off
}

// Every datasheet keeps these rules, whichever file it was read from.
pub data Datasheet { name: Text, timings: Map<Step, Timing> }
  where is_name(name), "the name has to be 1 to 40 printable ASCII characters, trimmed, with no #",
    Step.all.all(step => timings.has(step)), "a step is missing",
    timings.all((step, timing) => timing.max_ms is none or may_have_maximum(step)),
    "a step that starts at rest has a maximum"

fn Datasheet.timing(self, step: Step) -> Timing {
  claim @timings.get(step) == result

  @timings[step]
}

// With no datasheet, these are the built-in delays.
pub data Delays { datasheet: Datasheet? }

table built_in_minimum(step: Step) -> Duration {
  :logic_on      => 500ms
  :analog_on     => 10ms
  :reset_release => 20ms
  :backlight_on  => 120ms
  :backlight_off => 5ms
  :reset_assert  => 50ms
  :analog_off    => 100ms
  :logic_off     => 30ms
}

pub fn Delays.minimum(self, step: Step) -> Duration {
  claim 0s <= result <= 10s

  // The code and the other claims all call this, so this ties it to the datasheet's own number, or
  // to the table in README.md.
  claim if @datasheet is some(sheet) {
    sheet.timings.get(step) is some(timing) and result.micros() == timing.min_ms.units
  } else {
    result == match step {
      :logic_on => 500ms
      :analog_on => 10ms
      :reset_release => 20ms
      :backlight_on => 120ms
      :backlight_off => 5ms
      :reset_assert => 50ms
      :analog_off => 100ms
      :logic_off => 30ms
    }
  }

  if @datasheet is some(sheet) {
    sheet.timing(step).min_ms.duration()
  } else {
    built_in_minimum(step)
  }
}

// The built-in delays have no maximums.
pub fn Delays.maximum(self, step: Step) -> Duration? {
  claim if @datasheet is some(sheet) {
    sheet.timings.get(step) is some(timing) and result?.micros() == timing.max_ms?.units
  } else {
    result is none
  }

  @datasheet?.timing(step).max_ms?.duration()
}

pub fn Delays.announce(self) {
  if @datasheet is some(sheet) { output.print("Datasheet: {sheet.name}") }
}
