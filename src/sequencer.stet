// Drives the board one step at a time, waits out each delay, and records and prints what happened.

import tasks
import ./board { Board }
import ./datasheet { Delays }
import ./output
import ./panel { Lines, Step }
import ./timeline { Event, Timeline }

// It can't be copied, since a copy's timeline would miss what the other did to the board.
pub unique type Sequencer {
  started: MonotonicTime,
  pub readonly timeline: Timeline,
  has_cleared_late_step: Bool = false,
}
  claim every method { identical(@timeline.delays, old @timeline.delays) }

  // The latest change's time is one that the clock can show.
  claim @started + @timeline.latest().at - @started == @timeline.latest().at

  // Until it's cleared, times count from the same moment, and no entry is changed or lost.
  claim every method except [clear] {
    @started == old @started
      and @has_cleared_late_step == old @has_cleared_late_step
      and @timeline.starts_in == old @timeline.starts_in
      and (old @timeline).entries.is_prefix_of(@timeline.entries)
  }

// The panel has to be off.
pub fn Sequencer.new(take delays: Delays) -> Sequencer {
  // The first delay counts from now.
  claim last Clock.monotonic returned now and result.started == now
  claim result.timeline.entries.is_empty() and identical(result.timeline.delays, old delays)
  claim result.timeline.starts_in == :off and not result.has_cleared_late_step

  Sequencer { started: Clock.monotonic(), timeline: Timeline(delays) }
}

pub fn Sequencer.lines(self) -> Lines { @timeline.lines() }

// Whether any step of the session was late, even one whose row has been cleared.
pub fn Sequencer.has_had_late_step(self) -> Bool {
  claim result
    == (@has_cleared_late_step
      or any index in 0..@timeline.entries.size { @timeline.is_late(index) })

  @has_cleared_late_step or @timeline.has_late_step()
}

// Reads the clock, as a time into the timeline.
fn Sequencer.now(self) -> Duration {
  claim last Clock.monotonic returned reading and result == reading - @started

  Clock.monotonic() - @started
}

// The same, for a time that has to follow an earlier reading. The first try always does, so the
// loop is only for the prover, which doesn't know that the clock never goes back.
fn Sequencer.now_after(self, earlier: Duration) -> Duration {
  claim result >= earlier
  claim last Clock.monotonic returned reading and result == reading - @started

  loop {
    now = @now()
    if now >= earlier { return now }
  }
}

// How much of the step's delay is still to pass at this time.
fn Sequencer.delay_left(self, step: Step, now: Duration) -> Duration {
  max(@timeline.delays.minimum(step) - (now - @timeline.latest().at), 0s)
}

// Returns when the step's delay has passed, or sooner if the program is stopped.
pub fn Sequencer.wait_unless_stopped(self, step: Step) {
  _ = tasks.sleep(@delay_left(step, @now()))
}

// Returns the time, once the step's delay has passed. Even a stop's power-down has to keep it.
fn Sequencer.wait_even_if_stopped(self, step: Step) -> Duration {
  claim result - @timeline.latest().at >= @timeline.delays.minimum(step)
  claim last Clock.monotonic returned reading and result == reading - @started

  loop {
    now = @now()
    left = @delay_left(step, now)
    if left == 0s { return now }

    ending = tasks.uncanceled(forever, () => tasks.sleep(left))
    if ending is not :woke { panic("nothing can interrupt an uncanceled sleep") }
  }
}

fn Sequencer.record(edit self, at: Duration, event: Event) {
  proved require @timeline.refuses(at, event) is none and @started + at - @started == at

  index = @timeline.entries.size
  @timeline.add(at, event)
  output.print(@timeline.row(index))
}

// Returns whether the step was done.
pub fn Sequencer.attempt(edit self, step: Step) -> Bool {
  proved require @lines().permits(step)

  // The board gets this step alone, and only when the clock says that its delay has passed.
  claim Board.drive.calls.size == 1
  claim before Board.drive(driven) {
    driven == step
      and last Clock.monotonic returned now
      and now - old @started - (old @timeline).latest().at >= (old @timeline).delays.minimum(step)
  }

  // The timeline gains one entry, which says what the board answered.
  claim result == Board.drive returned :done
  claim @timeline.entries == old @timeline.entries + [@timeline.latest()]
  claim @timeline.latest().event == if result { Event.done(step) } else { Event.failed(step) }
  claim @lines() == if result { (old @lines()).after(step) } else { old @lines() }

  // Its time is a reading of the clock from after the board answered.
  claim after Board.drive returned _ { Clock.monotonic called }
  claim last Clock.monotonic returned now and @timeline.latest().at == now - old @started

  sent_at = @wait_even_if_stopped(step)
  is_done = Board.drive(step) is :done

  // The next delay has to count from when the board finished, so the clock is read again.
  @record(@now_after(sent_at), if is_done { :done(step) } else { :failed(step) })
  is_done
}

// Drops every line at once, without the ordered teardown or its delays.
pub fn Sequencer.force_off(edit self) {
  proved require @timeline.latest().event is :failed(_)
  claim Board.cut_power.calls.size == 1
  claim @timeline.entries == old @timeline.entries + [@timeline.latest()]
  claim @timeline.latest().event == :forced_off and @lines() == Lines {}

  // The rails' time to drain counts from after the board has cut the power.
  claim after Board.cut_power returned _ { Clock.monotonic called }
  claim last Clock.monotonic returned now and @timeline.latest().at == now - old @started

  Board.cut_power()
  @record(@now_after(@timeline.latest().at), :forced_off)
}

// Drops the timeline so far. The next delay still counts from the latest change.
pub fn Sequencer.clear(edit self) {
  proved require @lines().state() is not none
  claim @timeline.entries.is_empty() and @lines() == old @lines()

  // Time 0 is now the moment of the latest change, so no delay is cut short or begun again.
  claim @timeline.latest().at == 0s and @started - old @started == (old @timeline).latest().at

  // No late step is forgotten, and none is made up.
  claim @has_cleared_late_step
    == (old @has_cleared_late_step
      or any index in 0..(old @timeline).entries.size { (old @timeline).is_late(index) })

  @has_cleared_late_step = @has_had_late_step()
  @started += @timeline.latest().at
  @timeline.clear()
}
