import ./board { SimulatedBoard }
import ./datasheet { built_in }

test "each step waits for its own delay" with Board = SimulatedBoard([]) {
  var sequencer = Sequencer(built_in)
  began = Clock.monotonic()
  expect sequencer.attempt(:logic_on)
  expect Clock.monotonic() - began == 500ms
  expect sequencer.attempt(:logic_off)
  expect Clock.monotonic() - began == 530ms
  expect sequencer.timeline.entries.map(entry => entry.at) == [500ms, 530ms]
}

test "time that has already passed counts toward a delay" with Board = SimulatedBoard([]) {
  var sequencer = Sequencer(built_in)
  _ = tasks.sleep(2s)
  expect sequencer.attempt(:logic_on)
  expect sequencer.timeline.latest().at == 2s
}

test "a fault fails one attempt" with Board = SimulatedBoard([:logic_on]) {
  var sequencer = Sequencer(built_in)
  expect not sequencer.attempt(:logic_on)
  expect Board.read_lines() == Lines {}
  expect sequencer.attempt(:logic_on)
  expect Board.read_lines() == Lines { logic: true }
  expect sequencer.timeline.entries.map(entry => entry.event)
    == [:failed(:logic_on), :done(:logic_on)]
}
