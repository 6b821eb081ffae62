# Notes

## Open questions
- **Which states does the panel allow?** We take them to be off, standby and on. The two stages
  between off and standby do no harm, but a transition never ends in one.
- **What if a step fails and nobody answers?** Power can't be forced off without a yes, and the
  panel can't be left partway. So the sequencer heads for the lower of the transition's two states,
  and retries until it gets there. That ends because a simulated fault lasts for one attempt. A real
  line that's stuck for good would need a rule that the spec doesn't give.

## Rules that must always hold
1. The backlight is never on unless both rails are up and reset was released at least its minimum
   delay earlier.
2. Powering down reverses the power-up order.
3. No step comes sooner after the change before it than its minimum delay, going up or coming down.
4. A transition that stops partway always ends in a state the panel allows.
5. Power is only forced off after I've said yes to the warning, and the timeline marks it as forced.
6. The timeline shows what really happened to the panel, and a saved one replays the same.
