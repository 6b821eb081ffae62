// Times in milliseconds, as a datasheet gives them and as they're printed.

// One of a datasheet's numbers.
pub type Millis = Decimal(3) where 0 <= it <= 10_000

pub fn Millis.duration(self) -> Duration { @units * 1us }

// Has all three places, as in 20.000.
pub fn in_ms(time: Duration) -> Text {
  micros = time.micros().abs()
  "{if time < 0s { "-" } else { "" }}{micros / 1000}.{(micros % 1000).zero_pad(3)}"
}

expect [20ms, 1us, -1500us].map(time => in_ms(time)) == ["20.000", "0.001", "-1.500"]

// Has no trailing zeros, as in 0.5.
pub fn in_short_ms(time: Duration) -> Text { in_ms(time).without_trailing_zeros() }

expect [0s, 500us, 19_999us, 10s].map(time => in_short_ms(time)) == ["0", "0.5", "19.999", "10000"]

// Reads digits, and then optionally a point and one to three digits.
pub fn parse(word: [u8]) -> Millis? {
  (whole, after_point) = word.cut('.')
  fraction = after_point else "0".bytes
  if fraction.size > 3 { return none }

  thousandths = try fraction.parse_digits(10) * [1000, 100, 10, 1][fraction.size]
  ms = try whole.parse_digits(10)
  if ms > 10_000 or (ms == 10_000 and thousandths > 0) { return none }
  Millis.units(ms * 1000 + thousandths)
}
