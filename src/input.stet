// What a session remembers about its standard input.

pub port Input {
  // Input that can't be read is no answer, but it's reported, and it changes the exit code.
  report_error(reason: LogLine)

  // The end is final, though a named pipe can get another writer and a file can grow.
  note_end()
  has_ended() readonly -> Bool
}

pub type InputStatus { pub readonly has_error: Bool = false, has_ended: Bool = false }

pub fn InputStatus.new() -> InputStatus { InputStatus {} }

pub InputStatus is Input {
  fn report_error(edit self, reason: LogLine) {
    Log.line("can't read the answer: {reason}")
    @has_error = true
  }

  fn note_end(edit self) { @has_ended = true }
  fn has_ended(self) -> Bool { @has_ended }
}
