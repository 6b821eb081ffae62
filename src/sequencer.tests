import sim
import system { FakeStdout }
import ./board { SimulatedBoard }
import ./samples { built_in }

with Stdout = FakeStdout.new()

test "each step waits for its own delay" with Board = SimulatedBoard([]) {
  sim.set_max_delay(0ms)
  var sequencer = Sequencer(built_in)
  began = Clock.monotonic()
  expect sequencer.attempt(:logic_on)
  expect Clock.monotonic() - began == 500ms
  expect sequencer.attempt(:logic_off)
  expect Clock.monotonic() - began == 530ms
  expect sequencer.timeline.entries.map(entry => entry.at) == [500ms, 530ms]
}

test "time that has already passed counts toward a delay" with Board = SimulatedBoard([]) {
  var sequencer = Sequencer(built_in)
  _ = tasks.sleep(2s)
  expect sequencer.attempt(:logic_on)
  expect sequencer.timeline.latest().at == 2s
}

test "a fault fails one attempt" with Board = SimulatedBoard([:logic_on]) {
  var sequencer = Sequencer(built_in)
  expect not sequencer.attempt(:logic_on)
  expect Board.read_lines() == Lines {}
  expect sequencer.attempt(:logic_on)
  expect Board.read_lines() == Lines { logic: true }
  expect sequencer.timeline.entries.map(entry => entry.event)
    == [:failed(:logic_on), :done(:logic_on)]
}

test "a clear neither shortens the next delay nor starts it again" with Board = SimulatedBoard([]) {
  var sequencer = Sequencer(built_in)
  for step in [Step.logic_on, :analog_on, :reset_release] { expect sequencer.attempt(step) }
  released = Clock.monotonic()
  for _ in 0..each(1, 2) {
    _ = tasks.sleep(50ms)
    sequencer.clear()
  }

  expect sequencer.attempt(:backlight_on)
  expect Clock.monotonic() - released == 120ms
  expect sequencer.timeline.entries.map(entry => entry.at) == [120ms]
}
