// The panel's lines, its states, and the order of its steps.

// The four lines, in power-up order.
pub data Lines {
  logic: Bool = false,
  analog: Bool = false,
  is_reset_released: Bool = false,
  backlight: Bool = false,
}

// The states that the panel may be left in. `height` is how many of the lines are up.
pub table State | height: Int {
  off           | 0
  standby       | 3
  on            | 4
}

// A change to one line.
pub table Step  | label: Str {
  logic_on      | "logic rail on"
  analog_on     | "analog rail on"
  reset_release | "reset released"
  backlight_on  | "backlight on"
  backlight_off | "backlight off"
  reset_assert  | "reset asserted"
  analog_off    | "analog rail off"
  logic_off     | "logic rail off"
}

pub table State.lines(self) -> Lines {
  :off     => Lines {}
  :standby => Lines { logic: true, analog: true, is_reset_released: true }
  :on      => Lines { logic: true, analog: true, is_reset_released: true, backlight: true }
}

// Off has no line up, standby has all but the backlight, and on has all four.
claim every state: State {
  lines = state.lines()
  is_in_order(lines) and lines.height() == state.height
}

// Returns none while the panel is between two states.
pub fn Lines.state(self) -> State? {
  claim every state: State { (result == state) == (self == state.lines()) }

  State.all.first_where(state => state.lines() == self)
}

pub fn Lines.after(self, step: Step) -> Lines {
  // Each line is raised by its own step, lowered by its own step, and left alone by the others.
  claim result.logic == (step == :logic_on or (@logic and step != :logic_off))
  claim result.analog == (step == :analog_on or (@analog and step != :analog_off))
  claim result.is_reset_released
    == (step == :reset_release or (@is_reset_released and step != :reset_assert))
  claim result.backlight == (step == :backlight_on or (@backlight and step != :backlight_off))

  match step {
    :logic_on => Lines { ..self, logic: true }
    :analog_on => Lines { ..self, analog: true }
    :reset_release => Lines { ..self, is_reset_released: true }
    :backlight_on => Lines { ..self, backlight: true }
    :backlight_off => Lines { ..self, backlight: false }
    :reset_assert => Lines { ..self, is_reset_released: false }
    :analog_off => Lines { ..self, analog: false }
    :logic_off => Lines { ..self, logic: false }
  }
}

// No line is up without all of those that come before it.
pub spec fn is_in_order(lines: Lines) -> Bool {
  (lines.logic or not lines.analog)
    and (lines.analog or not lines.is_reset_released)
    and (lines.is_reset_released or not lines.backlight)
}

fn Lines.height(self) -> Int {
  [@logic, @analog, @is_reset_released, @backlight].count(is_up => is_up)
}

// Raises the first line that's down.
fn Lines.step_up(self) -> Step? {
  if not @logic { return :logic_on }
  if not @analog { return :analog_on }
  if not @is_reset_released { return :reset_release }
  if not @backlight { return :backlight_on }
  none
}

// Lowers the last line that's up.
fn Lines.step_down(self) -> Step? {
  if @backlight { return :backlight_off }
  if @is_reset_released { return :reset_assert }
  if @analog { return :analog_off }
  if @logic { return :logic_off }
  none
}

pub fn Lines.permits(self, step: Step) -> Bool {
  // The steps that are permitted are just those that change a line and keep the lines in order.
  claim if is_in_order(self) {
    result == (@after(step) != self and is_in_order(@after(step)))
  }

  @step_up() == step or @step_down() == step
}

// Returns none once the panel is in that state.
pub fn Lines.next_step(self, goal: State) -> Step? {
  claim if is_in_order(self) { (result is none) == (self == goal.lines()) }
  claim if result is some(step) { @permits(step) }

  claim if is_in_order(self) and result is some(step) {
    route(self, goal) == [step] + route(@after(step), goal)
  }

  // Each step gets closer.
  claim if result is some(step) {
    (@after(step).height() - goal.height).abs() < (@height() - goal.height).abs()
  }

  if @height() < goal.height { return @step_up() }
  if @height() > goal.height { return @step_down() }
  none
}

const power_up: [Step; 4] = [:logic_on, :analog_on, :reset_release, :backlight_on]
const power_down: [Step; 4] = [:backlight_off, :reset_assert, :analog_off, :logic_off]

// The part of the power-up or the power-down that lies between these lines and the goal.
pub spec fn route(start: Lines, goal: State) -> [Step] {
  from = start.height()
  if from <= goal.height {
    power_up[from..goal.height]
  } else {
    power_down[4 - from..4 - goal.height]
  }
}

// Lists the steps that lead from these lines to the goal.
pub fn plan(start: Lines, goal: State) -> List<Step> {
  proved require is_in_order(start)
  claim result == route(start, goal)

  var lines = start, steps = List<Step>()
  while lines.next_step(goal) is some(step) {
    invariant is_in_order(lines) and steps + route(lines, goal) == route(start, goal)

    steps.push(step)
    lines = lines.after(step)
  }

  steps
}
