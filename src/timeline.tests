import ./samples { acme, built_in }

fn in_standby() -> Timeline {
  var timeline = Timeline(built_in)
  timeline.add(500ms, :done(:logic_on))
  timeline.add(510ms, :done(:analog_on))
  timeline.add(530ms, :done(:reset_release))
  timeline
}

test "a step is refused until the last microsecond of its delay has passed" {
  expect Timeline(built_in).refuses(499_999us, :done(:logic_on)) == :too_soon
  expect in_standby().refuses(649_999us, :done(:backlight_on)) == :too_soon
  expect in_standby().refuses(650ms, :done(:backlight_on)) is none
  expect in_standby().refuses(579_999us, :done(:reset_assert)) == :too_soon
  expect in_standby().refuses(580ms, :done(:reset_assert)) is none
  expect in_standby().refuses(-1h, :done(:reset_assert)) == :too_soon
}

test "a datasheet's minimums take the place of the built-in ones, shorter or longer" {
  var timeline = Timeline(acme())
  expect timeline.refuses(199_999us, :done(:logic_on)) == :too_soon
  timeline.add(200ms, :done(:logic_on))
  expect timeline.refuses(200_499us, :failed(:analog_on)) == :too_soon
  timeline.add(200_500us, :done(:analog_on))
  expect timeline.refuses(240_499us, :done(:reset_release)) == :too_soon
  expect timeline.refuses(240_500us, :done(:reset_release)) is none
}

test "a step is refused out of its turn, however late it comes" {
  expect Timeline(built_in).refuses(1h, :done(:backlight_on)) == :out_of_order
  expect in_standby().refuses(1h, :failed(:logic_off)) == :out_of_order
  expect in_standby().refuses(1h, :done(:reset_release)) == :out_of_order
}

test "a failed step leaves the lines alone, and starts the delay again" {
  var timeline = in_standby()
  timeline.add(650ms, :failed(:backlight_on))
  expect timeline.lines().state() == :standby
  expect timeline.refuses(769ms, :done(:backlight_on)) == :too_soon
}

test "power can only be forced off after a failure, and then at once" {
  var timeline = in_standby()
  expect timeline.refuses(1s, :forced_off) == :nothing_failed
  timeline.add(650ms, :failed(:backlight_on))
  expect timeline.refuses(649ms, :forced_off) == :too_soon
  expect timeline.refuses(650ms, :forced_off) is none
}

test "rows show the time, the gap, the event and any state that it reached" {
  var timeline = in_standby()
  timeline.add(650_042us, :failed(:backlight_on))
  timeline.add(3s, :forced_off)
  expect timeline.row(0) == "     500.000     +500.000  logic rail on"
  expect timeline.row(2) == "     530.000      +20.000  reset released [standby]"
  expect timeline.row(3) == "     650.042     +120.042  FAILED: backlight on"
  expect timeline.row(4)
    == "    3000.000    +2349.958  FORCED power-off, ordered teardown skipped [off]"
}

fn with_logic_on() -> Timeline {
  var timeline = Timeline(acme())
  timeline.add(1h, :done(:logic_on))
  timeline
}

test "a step is late from the first microsecond past its maximum" {
  var on_time = with_logic_on(), late = with_logic_on()
  on_time.add(1h + 300ms, :done(:analog_on))
  late.add(1h + 300_001us, :done(:analog_on))
  expect on_time.row(1).ends_with("  analog rail on") and not on_time.has_late_step()
  expect late.row(1).ends_with("  analog rail on LATE (max 300 ms)") and late.has_late_step()
}

test "failed attempts count toward a maximum, even those at another step" {
  var timeline = with_logic_on()
  timeline.add(1h + 200ms, :failed(:analog_on))
  timeline.add(1h + 380ms, :failed(:logic_off))
  timeline.add(1h + 405ms, :done(:logic_off))
  expect timeline.row(3).ends_with("+25.000  logic rail off [off] LATE (max 400 ms)")
}

test "a failed attempt or a forced power-off is never late, and nor is the next power-up" {
  var timeline = with_logic_on()
  timeline.add(2h, :failed(:analog_on))
  timeline.add(3h, :forced_off)
  timeline.add(4h, :done(:logic_on))
  timeline.add(4h + 300ms, :done(:analog_on))
  expect not timeline.has_late_step()
}

test "a cleared timeline carries on from the panel's state, and from its last row's time" {
  var timeline = in_standby()
  timeline.clear()
  expect timeline.entries.is_empty() and timeline.lines().state() == :standby
  expect timeline.refuses(1h, :done(:logic_on)) == :out_of_order
  expect timeline.refuses(119_999us, :done(:backlight_on)) == :too_soon
  timeline.add(120ms, :done(:backlight_on))
  expect timeline.row(0) == "     120.000     +120.000  backlight on [on]"
}

test "a failure that's been cleared doesn't let power be forced off" {
  var timeline = in_standby()
  timeline.add(650ms, :failed(:backlight_on))
  timeline.clear()
  expect timeline.refuses(1s, :forced_off) == :nothing_failed
}
