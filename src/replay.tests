import sim
import system { FakeStdout }
import ./samples { built_in }

with Stdout = FakeStdout.new()

test "a replay keeps the recorded pace, but shortens long pauses" {
  sim.set_max_delay(0ms)
  var timeline = Timeline(built_in)
  timeline.add(500ms, :done(:logic_on))
  timeline.add(1h, :done(:logic_off))
  began = Clock.monotonic()
  play(timeline)
  expect Clock.monotonic() - began == 1500ms
}
