// Reads a datasheet from the text file that `--panel` names.

import system
import ./datasheet { Datasheet, Timing, is_name, may_have_maximum }
import ./millis
import ./panel { Step }

// What's wrong with a line.
pub table Problem | message: LogLine {
  unknown_word    | "it doesn't start with `name` or a step"
  repeated        | "an earlier line already gave this entry"
  bad_name        | "the name has to be 1 to 40 printable ASCII characters"
  no_minimum      | "the step has no minimum delay"
  too_many_words  | "a step takes at most two numbers"
  bad_number      | "a delay has to be 0 to 10000, in digits, with at most three after a point"
  no_maximum      | "this step can't have a maximum, since the panel may rest before it"
  below_minimum   | "the maximum is below the minimum"
}

// Lines are numbered from 1.
pub type Invalid = bad_line(number: Int, Problem) | missing(keywords: List<Text>)

Invalid is Shown {
  fn text(self) -> LogLine {
    match self {
      :bad_line(number, problem) => "line {number}: {problem.message}"
      :missing(keywords) => "it has no line for {system.unquoted_line(keywords.join(", "))}"
    }
  }
}

type Line = blank | name(Text) | timing(Step, Timing) | bad(Problem)

const separators = ascii_set(" \t")

// A step is spelled as it is for `--fail`.
fn keyword_of(step: Step) -> Text { step.name.replace("_", "-") }

fn parse_timing(step: Step, words: [[u8]]) -> Line {
  if words.is_empty() { return :bad(:no_minimum) }
  if words.size > 2 { return :bad(:too_many_words) }

  min_ms = millis.parse(words[0]) else return :bad(:bad_number)
  if words.size == 1 { return :timing(step, Timing { min_ms, max_ms: none }) }

  max_ms = millis.parse(words[1]) else return :bad(:bad_number)
  if max_ms < min_ms { return :bad(:below_minimum) }
  :timing(step, Timing { min_ms, max_ms })
}

// It takes bytes, since a comment needn't be UTF-8.
fn parse_line(line: [u8]) -> Line {
  content = line.cut('#').0.trim_chars(separators)
  if content.is_empty() { return :blank }

  keyword_end = content.find_in(separators) else content.size
  keyword = content[..keyword_end]
  rest = content[keyword_end..].trim_chars(separators)
  if keyword == "name" {
    return if rest.utf8() is some(name) { :name(name) } else { :bad(:bad_name) }
  }

  step = Step.all.first_where(step => keyword == keyword_of(step)) else return :bad(:unknown_word)
  parse_timing(step, rest.split_in(separators).filter(word => not word.is_empty()))
}

// The line is either blank, or says just what this name and these timings do.
spec fn is_used(line: Line, name: Text?, timings: Map<Step, Timing>) -> Bool {
  match line {
    :blank => true
    :bad(_) => false
    :name(given) => name == given
    :timing(step, timing) => timings.get(step) == timing
  }
}

fn assemble(lines: [Line]) -> Datasheet {
  // No line is passed over, and nothing comes from anywhere else.
  claim if succeeds {
    every line in lines { is_used(line, result.name, result.timings) }
  }

  claim if succeeds {
    lines.has(:name(result.name)) and every step: Step {
      result.timings.get(step) is some(timing) and lines.has(:timing(step, timing))
    }
  }

  var name: Text? = none, timings = Map<Step, Timing>()
  for index, line in lines {
    invariant every earlier in lines[..index] { is_used(earlier, name, timings) }
    invariant if name is some(given) { is_name(given) and lines.has(:name(given)) }
    invariant every step, timing in timings {
      lines.has(:timing(step, timing)) and (timing.max_ms is none or may_have_maximum(step))
    }

    number = index + 1
    match line {
      :blank => {}
      :bad(problem) => fail Invalid.bad_line(number, problem)
      :name(given) => {
        if name is not none { fail Invalid.bad_line(number, :repeated) }
        if not is_name(given) { fail Invalid.bad_line(number, :bad_name) }
        name = given
      }
      :timing(step, timing) => {
        if timings.has(step) { fail Invalid.bad_line(number, :repeated) }
        if timing.max_ms is not none and not may_have_maximum(step) {
          fail Invalid.bad_line(number, :no_maximum)
        }

        timings[step] = timing
      }
    }
  }

  missing = Step.all.filter(step => not timings.has(step)).map(step => keyword_of(step))
  found_name = name else fail Invalid.missing(["name"] + missing)
  if not missing.is_empty() { fail Invalid.missing(missing) }
  Datasheet { name: found_name, timings }
}

pub fn parse(contents: [u8]) -> Datasheet {
  assemble(contents.lines().map(line => parse_line(line)))
}
