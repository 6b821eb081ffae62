// A timeline as a JSON file.

import json { Json }
import ./datasheet { Datasheet, Delays }
import ./millis { in_ms, in_short_ms }
import ./panel { State, Step }
import ./timeline { Entry, Event, Refusal, Timeline }

// A file with no datasheet goes by the built-in delays, and one with no `starts_in` starts from
// off.
data Recording { datasheet: Datasheet?, starts_in: State?, events: List<Recorded> }
data Recorded { at_micros: Int, event: Event }

Recording is Json {
  is_saved = true
  null_is_none = false
}

// A file that's well formed, but that no session could have saved. Events are numbered from 1.
pub type Impossible = refused(number: Int, Refusal) | bad_time(number: Int) | ends_partway

Impossible is Shown {
  fn text(self) -> LogLine {
    match self {
      :refused(number, refusal) => "event {number}: {refusal.message}"
      :bad_time(number) => "event {number}: the time is out of range"
      :ends_partway => "it leaves the panel between two states"
    }
  }
}

// An attempt that came `gap` after the event before it, and so sooner than its `minimum`.
pub data Early { number: Int, step: Step, gap: Duration, minimum: Duration }

pub fn Early.describe(self) -> Text {
  "event {@number}: {@step.label} came after {in_ms(@gap)} ms, and needs {in_short_ms(@minimum)} ms"
}

pub data TooSoon { attempts: List<Early> }

// The recording has each of the timeline's events, with its time, and nothing else. They start
// from the same state.
spec fn Recording.matches(self, timeline: Timeline) -> Bool {
  @events.size == timeline.entries.size
    and (@events.is_empty() or (@starts_in else :off) == timeline.starts_in)
    and every i, entry in timeline.entries { @events[i].matches(entry) }
}

spec fn Recorded.matches(self, entry: Entry) -> Bool {
  @at_micros == entry.at.micros() and @event == entry.event
}

fn Recording.of(timeline: Timeline) -> Recording {
  claim result.matches(timeline) and identical(result.datasheet, timeline.delays.datasheet)

  events =
    timeline.entries.map(entry => Recorded { at_micros: entry.at.micros(), event: entry.event })
  starts_in = if events.is_empty() or timeline.starts_in == :off {
    none
  } else {
    timeline.starts_in
  }

  Recording { datasheet: timeline.delays.datasheet, starts_in, events }
}

// Anyone may have edited the file, so each event is checked against the panel's rules.
fn Recording.checked_timeline(self, delays: Delays) -> Timeline {
  claim if succeeds { identical(result.delays, delays) }
  claim if succeeds { @matches(result) and result.lines().state() is not none }

  // Whatever a session could have saved is accepted.
  claim every saved: Timeline {
    if @matches(saved) and saved.delays == delays and saved.lines().state() is not none {
      succeeds and result.entries == saved.entries
    }
  }

  var timeline = Timeline(delays, @starts_in else :off)
  for index, recorded in @events {
    invariant timeline.entries.size == index and identical(timeline.delays, delays)

    // The timeline holds the events so far, and so is the start of any that was saved as these.
    invariant every i, entry in timeline.entries { @events[i].matches(entry) }
    invariant every saved: Timeline {
      if @matches(saved) { timeline.entries == saved.entries[..index] }
    }

    number = index + 1
    at = Duration.checked_from_micros(recorded.at_micros) else fail Impossible.bad_time(number)
    if timeline.refuses(at, recorded.event) is some(refusal) {
      fail Impossible.refused(number, refusal)
    }

    timeline.add(at, recorded.event)
  }

  if timeline.lines().state() is none { fail Impossible.ends_partway }
  timeline
}

spec fn Recording.is_early(self, index: Int, delays: Delays) -> Bool {
  @events.get(index) is some(recorded)
    and recorded.event is :done(step) | :failed(step)
    and recorded.at_micros - (@events.get(index - 1)?.at_micros else 0)
      < delays.minimum(step).micros()
}

// Lists every attempt that came too soon, in order, whether it was done or failed.
fn Recording.early_attempts(self, delays: Delays) -> List<Early> {
  claim if succeeds {
    result.map(early => early.number - 1)
      == range_list(0, @events.size).filter(index => @is_early(index, delays))
  }

  var attempts = List<Early>(), previous = 0s
  for index, recorded in @events {
    invariant previous.micros() == (@events.get(index - 1)?.at_micros else 0)

    number = index + 1
    at = Duration.checked_from_micros(recorded.at_micros) else fail Impossible.bad_time(number)
    if recorded.event is :done(step) | :failed(step) and at - previous < delays.minimum(step) {
      attempts.push(Early { number, step, gap: at - previous, minimum: delays.minimum(step) })
    }

    previous = at
  }

  attempts
}

pub fn encode(timeline: Timeline) -> Text { json.encode(Recording.of(timeline)) + "\n" }

fn parse(contents: [u8]) -> Recording {
  recording = json.decode<Recording>(contents)

  // That skips unknown fields, and so would drop a datasheet's maximum if it was misspelled.
  if recording.datasheet is none { recording } else { json.decode_saved<Recording>(contents) }
}

pub fn decode(contents: [u8]) -> Timeline {
  claim if succeeds { result.lines().state() is not none }

  recording = parse(contents)
  recording.checked_timeline(Delays { datasheet: recording.datasheet })
}

// The given delays take the place of the saved ones.
pub fn decode_by(contents: [u8], given: Delays) -> Timeline {
  claim if succeeds {
    identical(result.delays, given) and result.lines().state() is not none
  }

  recording = parse(contents)
  attempts = recording.early_attempts(given)
  if not attempts.is_empty() { fail TooSoon { attempts } }
  recording.checked_timeline(given)
}

// A timeline that ends in a state reads back the same, with its datasheet, and any failures and
// forced power-offs.
pub proof fn reads_back(timeline: Timeline) {
  require timeline.lines().state() is not none

  claim decode(encode(timeline)).entries == timeline.entries
  claim decode(encode(timeline)).delays == timeline.delays
  claim timeline.entries.is_empty() or decode(encode(timeline)).starts_in == timeline.starts_in
  claim every index in 0..timeline.entries.size {
    decode(encode(timeline)).is_late(index) == timeline.is_late(index)
  }

  // The text gives back the same recording, and `checked_timeline` accepts any that matches.
  recording = Recording.of(timeline)
  prove json.decode<Recording>(json.encode(recording)) == recording
  prove json.decode<Recording>(encode(timeline)) == recording
  prove parse(encode(timeline)) == recording
  prove parse(encode(timeline)).matches(timeline)
  prove Delays { datasheet: parse(encode(timeline)).datasheet } == timeline.delays
}
