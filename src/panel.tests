expect plan(State.off.lines(), :on) == [:logic_on, :analog_on, :reset_release, :backlight_on]
expect plan(State.on.lines(), :off) == [:backlight_off, :reset_assert, :analog_off, :logic_off]
expect plan(State.off.lines(), :standby) == [:logic_on, :analog_on, :reset_release]
expect plan(State.on.lines(), :standby) == [:backlight_off]
expect plan(Lines { logic: true }, :off) == [:logic_off]

expect Lines { logic: true, analog: true }.state() is none
expect not Lines { logic: true, analog: true }.permits(:backlight_on)
expect not State.on.lines().permits(:logic_off)

fn lines_along(start: State, goal: State) -> List<Lines> {
  var lines = start.lines(), seen: List<Lines> = [lines]
  for step in plan(lines, goal) {
    lines = lines.after(step)
    seen.push(lines)
  }

  seen
}

test "the way back passes through the same stages in reverse" {
  start = each(State.all)
  goal = each(State.all)
  expect lines_along(start, goal).last() == goal.lines()
  expect lines_along(goal, start) == lines_along(start, goal).reversed()
}
