// The main menu, and what each of its choices does.

import io
import ./board { Board }
import ./datasheet { Delays }
import ./millis { in_short_ms }
import ./panel { Lines, State, Step }
import ./menu { Choice }
import ./output
import ./questions
import ./recording
import ./recovery
import ./replay
import ./sequencer { Sequencer }
import ./stop
import ./timeline { heading }
import ./transition { driven, is_undisturbed }

table Action | meaning: Str {
  on         | "everything on"
  standby    | "rails up and reset released, backlight off"
  off        | "everything off"
  replay     | "play back the timeline so far"
  save       | "write the timeline so far to a file"
  clear      | "drop the timeline so far, and leave the panel alone"
  quit       | "power down in order, and leave"
}

fn describe(lines: Lines) -> Text {
  logic = if lines.logic { "on" } else { "off" }
  analog = if lines.analog { "on" } else { "off" }
  reset = if lines.is_reset_released { "released" } else { "asserted" }
  backlight = if lines.backlight { "on" } else { "off" }
  "logic {logic}, analog {analog}, reset {reset}, backlight {backlight}"
}

// With no answer, as when the input has ended, the session is over.
fn choose_action(state: State) -> Action {
  if stop.has_come() { return :quit }

  output.print("\nPanel: {state.name} ({describe(Board.read_lines())})")
  choices = Action.all.map(action => Choice { word: action.name, meaning: action.meaning })
  Action.all[questions.choose("What next?", choices) else return :quit]
}

fn plan_row(delays: Delays, step: Step) -> Text {
  limit = if delays.maximum(step) is some(maximum) {
    " (max {in_short_ms(maximum)} ms)"
  } else {
    ""
  }

  "  wait {in_short_ms(delays.minimum(step))} ms, {step.label}{limit}"
}

fn print_plan(delays: Delays, steps: [Step]) {
  claim output.print.calls.size == 1
  claim before output.print(text) { text == steps.map(step => plan_row(delays, step)).join("\n") }

  output.print(steps.map(step => plan_row(delays, step)).join("\n"))
}

// Returns the state that the panel ends in.
fn move_to(edit sequencer: Sequencer, state: State, target: State) -> State {
  proved require sequencer.lines() == state.lines()
  claim sequencer.lines() == result.lines()

  // It ends at the target, or with the lines as they stood, unless power was cut.
  claim if Board.cut_power called {
    result == :off
  } else {
    result == target or sequencer.lines() == old sequencer.lines()
  }

  // A plan is printed first. Unless a step fails or the program is stopped, the board gets just
  // those steps, in that order, and the panel reaches the target.
  claim before Board.drive { print_plan returned _ }
  claim after print_plan(_, steps) returned _ { not is_undisturbed() or driven() == steps }
  claim if is_undisturbed() { result == target }

  if target == state {
    output.print("The panel is already there.")
    return state
  }

  output.print("Plan, from {state.name} to {target.name}:")
  print_plan(sequencer.timeline.delays, panel.plan(state.lines(), target))
  output.print(heading)
  outcome = recovery.run_transition(edit sequencer, state, target)
  output.print(match outcome {
    :reached(end) => "Reached {end.name}."
    :rolled_back(end) => "Rolled back to {end.name}."
    :forced_off => "Power was FORCED off."
  })

  outcome.state()
}

// Returns whether it was saved.
fn save(sequencer: Sequencer) -> Bool {
  // Only a timeline that ends in a state can be read back.
  proved require sequencer.lines().state() is not none
  claim before io.save_new(_, contents) { contents == recording.encode(sequencer.timeline).bytes }
  claim result == io.save_new returned _

  name = questions.ask_for_text("Name for the new file, in this folder:") else {
    output.print("Nothing was saved.")
    return false
  }

  io.save_new("./{name}", recording.encode(sequencer.timeline)) catch e {
    why: LogLine = if e.reason is :invalid { "that isn't a plain file name" } else { "{e}" }
    Log.line("can't save the timeline: {why}")
    return false
  }

  output.print("Saved {sequencer.timeline.entries.size.with_noun("event", "events")}.")
  true
}

fn clear(edit sequencer: Sequencer) {
  proved require sequencer.lines().state() is not none
  claim never uses Board
  claim sequencer.timeline.entries.is_empty() and sequencer.lines() == old sequencer.lines()

  dropped = sequencer.timeline.entries.size
  sequencer.clear()
  output.print("Cleared {dropped.with_noun("event", "events")}.")
}

// How the operator's latest try at saving went. It has failed if it saved nothing, for any reason.
pub type LastSave = not_tried | saved | failed

// Shows the main menu until the operator leaves.
pub fn run(edit sequencer: Sequencer) -> LastSave {
  proved require sequencer.lines() == State.off.lines()
  claim sequencer.lines() == State.off.lines()

  // The timeline is only cleared if the operator chose that, and then before the menu comes back.
  claim before Sequencer.clear { last choose_action returned :clear }
  claim before choose_action {
    after choose_action returned :clear { Sequencer.clear called }
  }

  sequencer.timeline.delays.announce()
  var state = State.off, last_save = LastSave.not_tried
  loop {
    // The menu is only ever shown with the panel at rest in one of its states.
    invariant sequencer.lines() == state.lines()

    match choose_action(state) {
      :on => state = move_to(edit sequencer, state, :on)
      :standby => state = move_to(edit sequencer, state, :standby)
      :off => state = move_to(edit sequencer, state, :off)
      :replay => replay.play(sequencer.timeline)
      :save => last_save = if save(sequencer) { :saved } else { :failed }
      :clear => clear(edit sequencer)
      :quit => {
        if state != :off { state = move_to(edit sequencer, state, :off) }

        // If the operator rolled that back, the panel still has power, so the session goes on.
        if state == :off { return last_save }
      }
    }
  }
}
