// A timeline as a JSON file.

import json { Json }
import ./timeline { Event, Refusal, Timeline }

data Recording { events: List<Recorded> }
data Recorded { at_micros: Int, event: Event }
Recording is Json { is_saved = true }

// A file that's well formed, but that no session could have saved. Events are numbered from 1.
pub type Impossible = refused(number: Int, Refusal) | bad_time(number: Int) | ends_partway

Impossible is Shown {
  fn text(self) -> LogLine {
    match self {
      :refused(number, refusal) => "event {number}: {refusal.message}"
      :bad_time(number) => "event {number}: the time is out of range"
      :ends_partway => "it leaves the panel between two states"
    }
  }
}

pub fn encode(timeline: Timeline) -> Text {
  events =
    timeline.entries.map(entry => Recorded { at_micros: entry.at.micros(), event: entry.event })
  json.encode(Recording { events }) + "\n"
}

// Anyone may have edited the file, so each event is checked against the panel's rules.
pub fn decode(contents: [u8]) -> Timeline {
  claim if succeeds { result.lines().state() is not none }

  var timeline = Timeline()
  for index, recorded in json.decode<Recording>(contents).events {
    number = index + 1
    at = Duration.checked_from_micros(recorded.at_micros) else fail Impossible.bad_time(number)
    if timeline.refuses(at, recorded.event) is some(refusal) {
      fail Impossible.refused(number, refusal)
    }

    timeline.add(at, recorded.event)
  }

  if timeline.lines().state() is none { fail Impossible.ends_partway }
  timeline
}
