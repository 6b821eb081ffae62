import ./panel { State }

fn file_with(events: [Str]) -> Text { `{"events":[` + events.join(",") + "]}\n" }

const logic_on = `{"at_micros":500000,"event":{"done":"logic_on"}}`
const analog_failed = `{"at_micros":510001,"event":{"failed":"analog_on"}}`
const forced = `{"at_micros":2000000,"event":"forced_off"}`

test "a file keeps each event's time, and marks a forced power-off" {
  var timeline = Timeline(built_in)
  timeline.add(500ms, :done(:logic_on))
  timeline.add(510_001us, :failed(:analog_on))
  timeline.add(2s, :forced_off)
  expect encode(timeline) == file_with([logic_on, analog_failed, forced])
  expect decode(encode(timeline)).entries == timeline.entries
}

// What can happen on the way to a goal.
type Move = reach(State) | step_toward(State) | fail_toward(State) | force_toward(State)

fn Timeline.add_after(edit self, gap: Duration, event: Event) { @add(@latest().at + gap, event) }

fn Timeline.make(edit self, move: Move, extra: Duration) {
  match move {
    :reach(goal) => while @lines().next_step(goal) is some(step) {
      @add_after(@delays.minimum(step) + extra, :done(step))
    }
    :step_toward(goal) => if @lines().next_step(goal) is some(step) {
      @add_after(@delays.minimum(step) + extra, :done(step))
    }
    :fail_toward(goal) | :force_toward(goal) => if @lines().next_step(goal) is some(step) {
      @add_after(@delays.minimum(step) + extra, :failed(step))
      if move is :force_toward(_) { @add_after(extra, :forced_off) }
    }
  }
}

test "any timeline reads back the same, with its failures and forced power-offs" (
  moves: List<(Move, u32)>,
  end: State,
) {
  var timeline = Timeline(built_in)
  for (move, extra_micros) in moves { timeline.make(move, Int(extra_micros) * 1us) }
  if timeline.lines().state() is none {
    expect decode(encode(timeline)) fails Impossible.ends_partway
    timeline.make(:reach(end), 0s)
  }

  expect decode(encode(timeline)).entries == timeline.entries
}

test "a file that breaks the panel's rules is refused" {
  expect decode(file_with([logic_on.replace("500000", "499999")])) fails Impossible.refused(
    1,
    :too_soon,
  )
  expect decode(file_with([logic_on.replace("500000", "-500000")])) fails Impossible.refused(
    1,
    :too_soon,
  )
  expect decode(file_with([logic_on, logic_on])) fails Impossible.refused(2, :out_of_order)
  expect decode(file_with([logic_on, forced])) fails Impossible.refused(2, :nothing_failed)
  expect decode(file_with([logic_on, analog_failed])) fails Impossible.ends_partway
  expect decode(file_with([
    logic_on.replace("500000", "{Int.max_value()}"),
  ])) fails Impossible.bad_time(1)
}

test "a file that isn't a timeline is refused" {
  contents = each("", `{}`, `{"events":[`, `{"events":[{"at_micros":1,"event":"boom"}]}`)
  expect decode(contents) fails json.Error { .. }
}
