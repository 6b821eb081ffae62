import ./datasheet { built_in }

test "a replay keeps the recorded pace, but shortens long pauses" {
  var timeline = Timeline(built_in)
  timeline.add(500ms, :done(:logic_on))
  timeline.add(1h, :done(:logic_off))
  began = Clock.monotonic()
  play(timeline)
  expect Clock.monotonic() - began == 1500ms
}
