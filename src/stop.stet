// Notices that the program has been stopped, and gives it a limited time to power down.
//
// The runtime can catch a signal as a request to stop, and it then keeps the time limit itself. But
// once it has had such a request, it kills the program at the next SIGINT, so a second Ctrl-C would
// cut the power-down short. That's why SIGINT is handled apart from the other stops: it goes to a
// plain queue, which has no effects of its own, and this module keeps the time limit after it.

import sockets
import tasks { Notify }
import unix { SignalKind }
import ./datasheet { Delays }
import ./panel { State, Step }

// A sleep can run a little over, and that adds up if there are thousands of faults.
const spare_per_attempt = 10ms

// How long a stop may take before the program is killed. It has to be set before the session, so
// it allows for a power-down from on, with none of the faults used up.
pub fn time_limit_for(faults: [Step], delays: Delays) -> Duration {
  var limit = 5s
  for step in panel.plan(State.on.lines(), :off) {
    attempts = 1 + faults.count(fault => fault == step)
    limit += (delays.minimum(step) + spare_per_attempt) * attempts
  }

  limit
}

// Gets each SIGINT. Reading one removes it, so whoever reads it has to tell `Stops`.
data SigintQueue { handle: Int }

// Catches the other stop signals, and a closed output pipe. It remembers the strongest of them.
data OtherStops { handle: Int }

data Watch { sigints: SigintQueue, others: OtherStops, time_limit: Duration }

// What the session and the tasks beside it know. There's no watch unless signals are being caught.
type StopState { active_watch: Watch? = none, has_had_sigint: Bool = false }

const sigint_waiters = Notify.new()

fn StopState.begin(edit self, watch: Watch) { @active_watch = watch }
fn StopState.watch(self) -> Watch? { @active_watch }
fn StopState.has_had_sigint(self) -> Bool { @has_had_sigint }

fn StopState.note_sigint(edit self) {
  @has_had_sigint = true
  sigint_waiters.wake_all()
}

shared port Stops = StopState { begin, watch, has_had_sigint, note_sigint }

default Stops = StopState {}

// A stop cancels the session, and its signal ends the program once that has returned, or else at
// the time limit.
pub fn run_until_stopped(time_limit: Duration, session: fn() -> u8) -> u8 {
  watch = Watch.start(time_limit) else return session()
  Stops.begin(watch)

  // `cancel_when` runs two functions, and cancels each when the other returns. The inner one uses
  // that to cancel the session at a stop. The time limit has to be kept beyond that moment, until
  // the session has powered down and returned, so it needs the outer one.
  code = tasks.cancel_when(
    () => tasks.cancel_when(session, () => watch.wait_for_stop()),
    () => watch.keep_time_limit_after_sigint(),
  )

  if watch.finish() is some(signal) { Signals.exit_with_signal(signal) }
  code
}

// The session is only canceled at some wait after the signal. So this asks for the signals too, to
// find one that came while the program was paused or suspended.
pub fn has_come() -> Bool {
  if tasks.is_canceled() { return true }

  watch = Stops.watch() else return false
  watch.sigints.read(0s)
  Stops.has_had_sigint() or watch.others.has_come_within(0s)
}

// terminal.prompt takes SIGINT away from the queue, and by itself would leave only 5 s after one.
pub fn around_prompt<E: Copy>(prompt: fn() fails E) {
  watch = Stops.watch() else return prompt()
  (failure, received) = sockets.until_signal([:int], watch.time_limit, () => {
    prompt() catch e { return some(e) }
    none
  })

  if received is not none { Stops.note_sigint() }
  if failure is some(e) { fail e }
}

// Returns none if signals can't be caught.
fn Watch.start(time_limit: Duration) -> Watch? {
  ms = time_limit.ms()

  // A SIGINT that was ignored at startup has to stay ignored. A queue would take it anyway, but
  // `catch` leaves it out, so it's caught for an instant just to find out. One may come meanwhile.
  :held(trial, unignored) = Signals.catch([:int], mutes: false, ms) else return none
  if Signals.release(trial, failed: false) is not none { Stops.note_sigint() }

  :held(others, _) = Signals.catch([:term, :hup, :quit, :xcpu], mutes: false, ms) else return none
  sigints = SigintQueue { handle: try Signals.open_queue(unignored) }
  Watch { sigints, others: OtherStops { handle: others }, time_limit }
}

// Stops catching signals, and returns the one that should end the program.
fn Watch.finish(self) -> SignalKind? {
  @sigints.read(0s)

  // They have to be released in the reverse of the order that they were opened in.
  _ = Signals.release(@sigints.handle, failed: false)
  other = Signals.release(@others.handle, failed: false)
  strongest_signal(Stops.has_had_sigint(), other)
}

// If several stops come, the program ends by the first in this order: SIGTERM, SIGINT, SIGQUIT,
// SIGHUP and the rest. The runtime ranks all but SIGINT, and `other` is the one that it chose.
fn strongest_signal(has_had_sigint: Bool, other: SignalKind?) -> SignalKind? {
  if has_had_sigint and other != :term { :int } else { other }
}

fn Watch.wait_for_stop(self) {
  _ = tasks.cancel_when(() => @others.has_come_within(forever), wait_for_sigint)
}

// Kills the program if it's still running at the time limit. The runtime does that for other stops.
fn Watch.keep_time_limit_after_sigint(self) {
  // This task usually reads the SIGINT, but `has_come` or `around_prompt` may get it first.
  tasks.cancel_when(() => @sigints.read(forever), wait_for_sigint)

  // The sleep is canceled once the session has returned.
  if tasks.sleep(@time_limit) is not :woke { return }

  Signals.exit_with_signal(:int)
  tasks.quit(130)
}

// Waits until some task has noted one.
fn wait_for_sigint() {
  _ = sigint_waiters.wait_until(forever, () => Stops.has_had_sigint())
}

fn SigintQueue.read(self, patience: Duration) {
  if Signals.received(@handle, patience.ms()) is :ok(_) { Stops.note_sigint() }
}

fn OtherStops.has_come_within(self, patience: Duration) -> Bool {
  Signals.received(@handle, patience.ms()) is :ok(_)
}
