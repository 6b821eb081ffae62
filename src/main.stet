import ./board { Board, SimulatedBoard }
import ./sequencer { Sequencer }
import ./timeline

fn main() {
  with Board = SimulatedBoard([]) {
    var sequencer = Sequencer()
    Console.print(timeline.heading)
    while sequencer.lines().next_step(:on) is some(step) { _ = sequencer.attempt(step) }
  }
}
