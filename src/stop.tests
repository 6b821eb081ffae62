// Whole sessions are stopped in scenes/stops.tests, and by the scripts in test/.
import ./samples { acme, built_in }

expect time_limit_for([], built_in) == 5s + 185ms + 4 * spare_per_attempt

expect time_limit_for([:analog_off, :logic_on, :analog_off], acme())
  == 5s + 220ms + 6 * spare_per_attempt

test strongest_signal {
  false, none       => none
  false, some(:hup) => some(:hup)
  true, none        => some(:int)
  true, some(:quit) => some(:int)
  true, some(:pipe) => some(:int)
  true, some(:term) => some(:term)
}
