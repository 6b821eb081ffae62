import ./panel { State }
import ./samples { Numbers, acme, built_in, delays_of }

fn file_with(events: [Str]) -> Text { `{"events":[` + events.join(",") + "]}\n" }

const logic_on = `{"at_micros":500000,"event":{"done":"logic_on"}}`
const analog_failed = `{"at_micros":510001,"event":{"failed":"analog_on"}}`
const forced = `{"at_micros":2000000,"event":"forced_off"}`

test "a file keeps each event's time, and marks a forced power-off" {
  var timeline = Timeline(built_in)
  timeline.add(500ms, :done(:logic_on))
  timeline.add(510_001us, :failed(:analog_on))
  timeline.add(2s, :forced_off)
  expect encode(timeline) == file_with([logic_on, analog_failed, forced])
  expect decode(encode(timeline)).entries == timeline.entries
}

// What can happen on the way to a goal.
type Move = reach(State) | step_toward(State) | fail_toward(State) | force_toward(State)

fn Timeline.add_after(edit self, gap: Duration, event: Event) { @add(@latest().at + gap, event) }

fn Timeline.make(edit self, move: Move, extra: Duration) {
  match move {
    :reach(goal) => while @lines().next_step(goal) is some(step) {
      @add_after(@delays.minimum(step) + extra, :done(step))
    }
    :step_toward(goal) => if @lines().next_step(goal) is some(step) {
      @add_after(@delays.minimum(step) + extra, :done(step))
    }
    :fail_toward(goal) | :force_toward(goal) => if @lines().next_step(goal) is some(step) {
      @add_after(@delays.minimum(step) + extra, :failed(step))
      if move is :force_toward(_) { @add_after(extra, :forced_off) }
    }
  }
}

test "any timeline reads back the same, with its failures and forced power-offs" (
  moves: List<(Move, u32)>,
  end: State,
  numbers: Numbers?,
) {
  var timeline = Timeline(delays_of(numbers))
  for (move, extra_micros) in moves { timeline.make(move, Int(extra_micros) * 1us) }
  if timeline.lines().state() is none {
    expect decode(encode(timeline)) fails Impossible.ends_partway
    timeline.make(:reach(end), 0s)
  }

  expect decode(encode(timeline)) == timeline
}

test "a timeline that was cleared in any state reads back the same" (
  start: State,
  moves: List<(Move, u32)>,
  end: State,
  numbers: Numbers?,
) {
  var timeline = Timeline(delays_of(numbers))
  timeline.make(:reach(start), 0s)
  timeline.clear()
  for (move, extra_micros) in moves { timeline.make(move, Int(extra_micros) * 1us) }
  timeline.make(:reach(end), 0s)
  if timeline.entries.is_empty() {
    expect encode(timeline) == encode(Timeline(timeline.delays))
  } else {
    expect decode(encode(timeline)) == timeline
    expect encode(timeline).contains("starts_in") == (start != :off)
  }
}

const from_standby =
  `{"starts_in":"standby","events":[{"at_micros":120000,"event":{"done":"backlight_on"}}]}`

test "a file names the state that it starts in, and is checked from there" {
  var timeline = Timeline(built_in, :standby)
  timeline.make(:reach(:on), 0s)
  expect encode(timeline) == from_standby + "\n"
  expect decode(from_standby) == timeline
  expect decode(from_standby.replace("120000", "119999")) fails Impossible.refused(1, :too_soon)
  expect decode_by(from_standby, acme()) fails TooSoon {
    attempts: [Early { number: 1, step: :backlight_on, gap: 120ms, minimum: 250ms }],
  }

  for (right, wrong) in [("standby", "off"), ("standby", "on"), ("starts_in", "start")] {
    expect decode(from_standby.replace(right, wrong)) fails Impossible.refused(1, :out_of_order)
  }

  for wrong in [`"partway"`, "null", "3"] {
    expect decode(from_standby.replace(`"standby"`, wrong)) fails json.Error { .. }
  }
}

test "a file that breaks the panel's rules is refused" {
  expect decode(file_with([logic_on.replace("500000", "499999")])) fails Impossible.refused(
    1,
    :too_soon,
  )
  expect decode(file_with([logic_on.replace("500000", "-500000")])) fails Impossible.refused(
    1,
    :too_soon,
  )
  expect decode(file_with([logic_on, logic_on])) fails Impossible.refused(2, :out_of_order)
  expect decode(file_with([logic_on, forced])) fails Impossible.refused(2, :nothing_failed)
  expect decode(file_with([logic_on, analog_failed])) fails Impossible.ends_partway
  expect decode(file_with([
    logic_on.replace("500000", "{Int.max_value()}"),
  ])) fails Impossible.bad_time(1)
}

test "a file that isn't a timeline is refused" {
  contents = each("", `{}`, `{"events":[`, `{"events":[{"at_micros":1,"event":"boom"}]}`)
  expect decode(contents) fails json.Error { .. }
}

const saved_by_acme = `{"datasheet":{"name":"ACME 7","timings":[`
  + `["logic_on",{"min_ms":200.000}],["analog_on",{"min_ms":0.500,"max_ms":300.000}],`
  + `["reset_release",{"min_ms":40.000}],["backlight_on",{"min_ms":250.000}],`
  + `["backlight_off",{"min_ms":0.000}],["reset_assert",{"min_ms":15.000}],`
  + `["analog_off",{"min_ms":60.000}],["logic_off",{"min_ms":25.000,"max_ms":400.000}]]},`
  + `"events":[{"at_micros":200000,"event":{"done":"logic_on"}},`
  + `{"at_micros":225000,"event":{"done":"logic_off"}}]}`

test "a file holds its datasheet, and is checked by it" {
  var timeline = Timeline(acme())
  timeline.make(:step_toward(:on), 0s)
  timeline.make(:reach(:off), 0s)
  expect encode(timeline) == saved_by_acme + "\n"
  expect decode(saved_by_acme) == timeline
  expect decode(saved_by_acme.replace("25.000", "25.001")) fails Impossible.refused(2, :too_soon)
}

test "a saved datasheet that breaks a rule is refused, and never filled in" {
  reset_assert = `["reset_assert",{"min_ms":15.000}],`
  for (right, wrong) in [
    ("ACME 7", ""),
    ("ACME 7", "x".repeat(41)),
    ("ACME 7", " ACME"),
    ("ACME 7", "ACME "),
    ("ACME 7", "ACME #7"),
    ("ACME 7", `\u001b[2J`),
    (`"name":"ACME 7",`, ""),
    (reset_assert, ""),
    (reset_assert, reset_assert + reset_assert),
    (reset_assert, reset_assert + `["vgh_on",{"min_ms":5}],`),
    (`"min_ms":15.000`, ""),
    ("15.000", `15.000,"max_ms":900`),
    ("15.000", "-1"),
    ("15.000", "10000.001"),
    ("15.000", "0.0005"),
    ("300.000", "0.499"),
    ("300.000", "10000.001"),
    ("max_ms", "max"),
  ] {
    expect decode(saved_by_acme.replace(right, wrong)) fails json.Error { .. }
  }

  expect decode(`{"datasheet":null,"events":[]}`) fails json.Error { .. }
}

expect decode(`{"note":"mine","events":[]}`).delays == built_in

test "a given datasheet lists failed attempts too, but no forced power-off" {
  contents = file_with([
    logic_on.replace("500000", "199999"),
    analog_failed.replace("510001", "199000"),
    forced.replace("2000000", "199000"),
    logic_on.replace("500000", "398000"),
  ])

  _ = decode_by(contents, acme()) catch TooSoon(too_soon) {
    expect too_soon.attempts.map(early => early.describe()) == [
      "event 1: logic rail on came after 199.999 ms, and needs 200 ms",
      "event 2: analog rail on came after -0.999 ms, and needs 0.5 ms",
      "event 4: logic rail on came after 199.000 ms, and needs 200 ms",
    ]
    return
  }

  expect false
}

test "a given datasheet doesn't excuse any other fault" {
  expect decode_by(file_with([logic_on, analog_failed]), acme()) fails Impossible.ends_partway
  expect decode_by(file_with([logic_on, forced]), acme()) fails Impossible.refused(
    2,
    :nothing_failed,
  )
  expect decode_by(saved_by_acme.replace("ACME 7", ""), acme()) fails json.Error { .. }
}

test "any run is checked by a given datasheet alone, whichever it was saved with" (
  moves: List<(Move, u32)>,
  saved: Numbers?,
  given: Numbers,
) {
  var timeline = Timeline(delays_of(saved)), attempts = List<Early>()
  for (move, extra_micros) in moves { timeline.make(move, Int(extra_micros) * 1us) }
  timeline.make(:reach(:off), 0s)
  for index, entry in timeline.entries {
    :done(step) | :failed(step) = entry.event else continue
    (gap, minimum) = (timeline.gap_before(index), given.timing(step).min_ms.units * 1us)
    if gap < minimum {
      attempts.push(Early { number: index + 1, step, gap, minimum })
    }
  }

  if attempts.is_empty() {
    loaded = decode_by(encode(timeline), delays_of(given))
    expect loaded.entries == timeline.entries and loaded.delays == delays_of(given)
  } else {
    expect decode_by(encode(timeline), delays_of(given)) fails TooSoon { attempts }
  }
}
