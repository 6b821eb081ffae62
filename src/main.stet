import ./panel

fn main() {
  for step in panel.plan(panel.State.off.lines(), :on) {
    Console.print("wait {step.delay}, {step.label}")
  }
}
