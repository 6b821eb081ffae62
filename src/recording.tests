import ./panel { State }

fn file_with(events: [Str]) -> Text { `{"events":[` + events.join(",") + "]}\n" }

const logic_on = `{"at_micros":500000,"event":{"done":"logic_on"}}`
const analog_failed = `{"at_micros":510001,"event":{"failed":"analog_on"}}`
const forced = `{"at_micros":2000000,"event":"forced_off"}`

test "a file keeps each event's time, and marks a forced power-off" {
  var timeline = Timeline()
  timeline.add(500ms, :done(:logic_on))
  timeline.add(510_001us, :failed(:analog_on))
  timeline.add(2s, :forced_off)
  expect encode(timeline) == file_with([logic_on, analog_failed, forced])
  expect decode(encode(timeline)).entries == timeline.entries
}

test "any timeline reads back the same" (moves: List<(State, u32)>) {
  var timeline = Timeline()
  for (goal, extra_micros) in moves {
    while timeline.lines().next_step(goal) is some(step) {
      timeline.add(timeline.latest().at + step.delay + Int(extra_micros) * 1us, :done(step))
    }
  }

  expect decode(encode(timeline)).entries == timeline.entries
}

test "a file that breaks the panel's rules is refused" {
  expect decode(file_with([logic_on.replace("500000", "499999")])) fails Impossible.refused(
    1,
    :too_soon,
  )
  expect decode(file_with([logic_on.replace("500000", "-500000")])) fails Impossible.refused(
    1,
    :too_soon,
  )
  expect decode(file_with([logic_on, logic_on])) fails Impossible.refused(2, :out_of_order)
  expect decode(file_with([logic_on, forced])) fails Impossible.refused(2, :nothing_failed)
  expect decode(file_with([logic_on, analog_failed])) fails Impossible.ends_partway
  expect decode(file_with([
    logic_on.replace("500000", "{Int.max_value()}"),
  ])) fails Impossible.bad_time(1)
}

test "a file that isn't a timeline is refused" {
  contents = each("", `{}`, `{"events":[`, `{"events":[{"at_micros":1,"event":"boom"}]}`)
  expect decode(contents) fails json.Error { .. }
}
