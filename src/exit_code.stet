// The exit code of a session or a replay that has run to its end.

import ./input { InputStatus }
import ./sequencer { Sequencer }
import ./session { LastSave }
import ./timeline { Timeline }

pub fn of_session(sequencer: Sequencer, last_save: LastSave, input_status: InputStatus) -> u8 {
  claim (result != 0)
    == (last_save == :failed or input_status.has_error or sequencer.has_had_late_step())

  if last_save == :failed or input_status.has_error { return 1 }
  if sequencer.has_had_late_step() { of_late_step() } else { 0 }
}

pub fn of_replay(timeline: Timeline) -> u8 {
  claim (result != 0) == any index in 0..timeline.entries.size { timeline.is_late(index) }

  if timeline.has_late_step() { of_late_step() } else { 0 }
}

// Lost output outranks a late step, but the runtime only gives its 101 in place of a 0.
fn of_late_step() -> u8 {
  claim result != 0

  if Stdout.flush() is :failed(reason) and reason != :busy { 101 } else { 1 }
}
