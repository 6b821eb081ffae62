import ./panel
import ./timeline { Timeline, heading }

fn main() {
  var timeline = Timeline()
  Console.print(heading)
  for index, step in panel.plan(timeline.lines(), :on) {
    at = timeline.latest().at + step.delay
    if timeline.refuses(at, :done(step)) is some(refusal) { panic("{refusal.message}") }
    timeline.add(at, :done(step))
    Console.print(timeline.row(index))
  }
}
