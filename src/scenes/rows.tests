// Picks the timeline's rows out of what the program printed.

pub fn rows_in(output: Str) -> List<Text> {
  output.lines().filter(line => line.contains(" +")).map(row => "{row}")
}

pub fn gaps_in(output: Str) -> List<Text> { rows_in(output).map(row => "{row[13..25].trim()}") }

// The rows without their times.
pub fn events_in(output: Str) -> List<Text> { rows_in(output).map(row => "{row[27..]}") }

pub const power_up: List<Text> = [
  "logic rail on",
  "analog rail on",
  "reset released [standby]",
  "backlight on [on]",
]

pub const power_down: List<Text> = [
  "backlight off [standby]",
  "reset asserted",
  "analog rail off",
  "logic rail off [off]",
]
