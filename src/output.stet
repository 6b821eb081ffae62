// Prints the program's lines.

import io
import tasks

// Waits until the text has been taken, even after a stop. Unlike Console.print, it lets other tasks
// run meanwhile, so they can act on a signal while the output is paused.
pub fn print(text: Str) {
  claim io.write_stdout.calls.size == 1
  claim before io.write_stdout(line) { line == "{text}\n".bytes }

  tasks.uncanceled(forever, () => io.write_stdout("{text}\n")) catch _ {
    // This fails too, and the runtime takes that for a closed pipe's signal or for lost output.
    Console.print(text)
    _ = Stdout.flush()
  }
}
