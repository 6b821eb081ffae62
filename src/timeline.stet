// The record of what was done to the panel. It can only hold what the panel's rules permit.

import ./datasheet { Delays }
import ./millis { in_ms, in_short_ms }
import ./panel { Lines, State, Step, is_in_order }

pub type Event = done(Step) | failed(Step) | forced_off

// `at` counts from the start of the timeline, and `lines` is how the event left the panel.
pub data Entry { at: Duration, event: Event, lines: Lines }

// Why an event can't come next.
pub table Refusal | message: LogLine {
  out_of_order    | "the step is out of order"
  too_soon        | "it comes too soon"
  nothing_failed  | "power is forced off, but no step has just failed"
}

// Stands for the change before a timeline's first entry, which is the last one that was cleared.
// Nobody knows how long the panel was off before the session, so it counts as having just gone off.
fn start(state: State) -> Entry {
  step: Step = match state {
    :off => :logic_off
    :standby => :reset_release
    :on => :backlight_on
  }

  Entry { at: 0s, event: :done(step), lines: state.lines() }
}

// A failed step counts as a change, since its line may have glitched.
fn Entry.refuses(self, delays: Delays, at: Duration, event: Event) -> Refusal? {
  match event {
    :done(step) | :failed(step) => {
      if not @lines.permits(step) { return :out_of_order }
      if at - @at < delays.minimum(step) { return :too_soon }
    }
    :forced_off => {
      if @event is not :failed(_) { return :nothing_failed }
      if at < @at { return :too_soon }
    }
  }

  none
}

fn lines_after(lines: Lines, event: Event) -> Lines {
  match event {
    :done(step) => lines.after(step)
    :failed(_) => lines
    :forced_off => Lines {}
  }
}

spec fn entry_before(starts_in: State, entries: [Entry], index: Int) -> Entry {
  if 0 < index <= entries.size { entries[index - 1] } else { start(starts_in) }
}

spec fn may_follow(delays: Delays, previous: Entry, entry: Entry) -> Bool {
  match entry.event {
    :done(step) => previous.lines.permits(step)
      and entry.at - previous.at >= delays.minimum(step)
      and entry.lines == previous.lines.after(step)
    :failed(step) => previous.lines.permits(step)
      and entry.at - previous.at >= delays.minimum(step)
      and entry.lines == previous.lines
    :forced_off => previous.event is :failed(_)
      and entry.at >= previous.at
      and entry.lines == Lines {}
  }
}

pub type Timeline {
  pub readonly delays: Delays,
  pub readonly starts_in: State,
  pub readonly entries: List<Entry> = [],
}
  claim every method { identical(@delays, old @delays) }

  // Each step comes in its turn, and no sooner than its delay.
  claim every i, entry in @entries {
    may_follow(@delays, entry_before(@starts_in, @entries, i), entry)
  }
  claim every entry in @entries { is_in_order(entry.lines) }
  claim every entry in @entries {
    0s <= entry.at <= entry_before(@starts_in, @entries, @entries.size).at
  }

  // The backlight is never on unless both rails are up and reset is released,
  claim every entry in @entries {
    if entry.lines.backlight {
      entry.lines.logic and entry.lines.analog and entry.lines.is_reset_released
    }
  }

  // nor within its minimum delay of any release of reset before it.
  claim every i, entry in @entries {
    every j in 0..=i {
      if entry.lines.backlight and @entries[j].event == :done(:reset_release) {
        entry.at - @entries[j].at >= @delays.minimum(:backlight_on)
      }
    }
  }

  // A release that's been cleared came no later than time 0. So unless the backlight was on by
  // then, it stays off for its minimum delay after that too.
  claim every entry in @entries {
    if entry.lines.backlight and @starts_in != :on { entry.at >= @delays.minimum(:backlight_on) }
  }

pub fn Timeline.new(take delays: Delays, starts_in: State = :off) -> Timeline {
  Timeline { delays, starts_in }
}

pub fn Timeline.latest(self) -> Entry { @entries.last() else start(@starts_in) }

pub fn Timeline.lines(self) -> Lines { @latest().lines }

pub fn Timeline.refuses(self, at: Duration, event: Event) -> Refusal? {
  @latest().refuses(@delays, at, event)
}

pub fn Timeline.add(edit self, at: Duration, event: Event) {
  proved require @refuses(at, event) is none
  claim @entries == old @entries + [Entry { at, event, lines: lines_after(old @lines(), event) }]

  @entries.push(Entry { at, event, lines: lines_after(@lines(), event) })
}

// Drops every entry. The next one is timed from the last of them.
pub fn Timeline.clear(edit self) {
  proved require @lines().state() is not none
  claim @entries.is_empty() and @lines() == old @lines()

  @starts_in = @lines().state() else panic("the panel is in one of its states")
  @entries.clear()
}

// When the last step before this index was done, or else when the timeline began.
spec fn last_done_at(entries: [Entry], index: Int) -> Duration {
  if not (0 < index <= entries.size) { return 0s }
  if entries[index - 1].event is :done(_) {
    entries[index - 1].at
  } else {
    last_done_at(entries, index - 1)
  }
}

pub spec fn Timeline.is_late(self, index: Int) -> Bool {
  @entries.get(index) is some(entry)
    and entry.event is :done(step)
    and @delays.maximum(step) is some(maximum)
    and entry.at - last_done_at(@entries, index) > maximum
}

// A maximum never counts from a step that's been cleared, so a clear changes no later row's mark.
pub proof fn maximum_counts_from_an_entry(timeline: Timeline, index: Size) {
  require timeline.entries.get(index)?.event is some(:done(step))
    and timeline.delays.maximum(step) is not none

  claim any i in 0..index { timeline.entries[i].event is :done(_) }

  only_steps_leave_a_state(timeline, index)
}

proof fn only_steps_leave_a_state(timeline: Timeline, index: Size) {
  require index <= timeline.entries.size

  claim entry_before(timeline.starts_in, timeline.entries, index).lines.state() is not none
    or any i in 0..index { timeline.entries[i].event is :done(_) }

  if index > 0 { only_steps_leave_a_state(timeline, index - 1) }
}

// Failed attempts don't restart a maximum, since the panel stays half powered through them.
fn Timeline.time_since_done(self, index: Size) -> Duration {
  require index < @entries.size
  claim result == @entries[index].at - last_done_at(@entries, index)

  previous = @entries[..index].last_where(entry => entry.event is :done(_))
  @entries[index].at - (previous?.at else 0s)
}

// Returns the step's maximum, if it was done later than that.
fn Timeline.missed_maximum(self, index: Size) -> Duration? {
  require index < @entries.size
  claim (result is not none) == @is_late(index)

  // However long the panel rests in a state, the step that leaves it isn't late.
  claim if result is not none {
    entry_before(@starts_in, @entries, index).lines.state() is none
  }

  :done(step) = @entries[index].event else return none
  maximum = try @delays.maximum(step)
  if @time_since_done(index) > maximum { maximum } else { none }
}

pub fn Timeline.has_late_step(self) -> Bool {
  claim result == any index in 0..@entries.size { @is_late(index) }

  for index in 0..@entries.size {
    if @missed_maximum(index) is not none { return true }
  }

  false
}

pub const heading = "   time (ms)     gap (ms)  event"

// Describes one entry, in columns that match the heading.
pub fn Timeline.row(self, index: Size) -> Text {
  require index < @entries.size

  // Only a LATE mark ends in a parenthesis.
  claim result.ends_with(")") == @is_late(index)

  entry = @entries[index]
  what = match entry.event {
    :done(step) => "{step.label}{state_note(entry.lines)}"
    :failed(step) => "FAILED: {step.label}"
    :forced_off => "FORCED power-off, ordered teardown skipped{state_note(entry.lines)}"
  }

  gap = "+{in_ms(@gap_before(index))}"
  "{in_ms(entry.at).pad_start(12)} {gap.pad_start(12)}  {what}{late_note(@missed_maximum(index))}"
}

pub fn Timeline.gap_before(self, index: Size) -> Duration {
  require index < @entries.size

  @entries[index].at - if index == 0 { 0s } else { @entries[index - 1].at }
}

fn state_note(lines: Lines) -> Text {
  if lines.state() is some(state) { " [{state.name}]" } else { "" }
}

fn late_note(missed: Duration?) -> Text {
  if missed is some(maximum) { " LATE (max {in_short_ms(maximum)} ms)" } else { "" }
}
