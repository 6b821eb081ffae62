// Notices that the program has been stopped, and gives it time to power down.
//
// Where the runtime catches SIGINT as a request to stop, as in sockets.until_signal, a later one
// kills the program. So SIGINT is read from a queue instead, and its time limit is kept here.

import sockets
import tasks { Notify }

// `queue` gets SIGINT, and `level` catches the other signals and a closed output pipe.
data Watch { queue: Int, level: Int, time_limit: Duration }

type StopState { active: Watch? = none, has_had_sigint: Bool = false }

const sigint_came = Notify.new()

fn StopState.begin(edit self, watch: Watch) { @active = watch }
fn StopState.watch(self) -> Watch? { @active }
fn StopState.is_interrupted(self) -> Bool { @has_had_sigint }

fn StopState.interrupt(edit self) {
  @has_had_sigint = true
  sigint_came.wake_all()
}

shared port Stops = StopState { begin, watch, is_interrupted, interrupt }

default Stops = StopState {}

// A stop cancels the session, and its signal ends the program once that has returned, or else at
// the time limit.
pub fn run_until_stopped(time_limit: Duration, session: fn() -> u8) -> u8 {
  watch = catch_signals(time_limit) else return session()
  Stops.begin(watch)
  code = tasks.cancel_when(
    () => tasks.cancel_when(session, () => wait_for_stop(watch)),
    () => quit_when_overdue(watch),
  )

  read_queue(watch, 0s)
  _ = Signals.release(watch.queue, failed: false)
  other = Signals.release(watch.level, failed: false)
  strongest = if Stops.is_interrupted() and other != :term { some(:int) } else { other }
  if strongest is some(signal) { Signals.exit_with_signal(signal) }
  code
}

fn catch_signals(time_limit: Duration) -> Watch? {
  ms = time_limit.ms()

  // `catch` leaves SIGINT out if it was ignored at startup, which a queue wouldn't.
  :held(probe, queued) = Signals.catch([:int], mutes: false, ms) else return none
  if Signals.release(probe, failed: false) is not none { Stops.interrupt() }

  :held(level, _) = Signals.catch([:term, :hup, :quit, :xcpu], mutes: false, ms) else return none
  Watch { queue: try Signals.open_queue(queued), level, time_limit }
}

// The session is only canceled at some wait after the signal. So this asks for the signals too, to
// find one that came while the program was paused or suspended.
pub fn has_come() -> Bool {
  if tasks.is_canceled() { return true }

  watch = Stops.watch() else return false
  read_queue(watch, 0s)
  Stops.is_interrupted() or Signals.received(watch.level, 0) is :ok(_)
}

fn read_queue(watch: Watch, wait: Duration) {
  if Signals.received(watch.queue, wait.ms()) is :ok(_) { Stops.interrupt() }
}

fn wait_for_interrupt() {
  _ = sigint_came.wait_until(forever, () => Stops.is_interrupted())
}

fn wait_for_stop(watch: Watch) {
  _ = tasks.cancel_when(() => Signals.received(watch.level, forever.ms()), wait_for_interrupt)
}

fn quit_when_overdue(watch: Watch) {
  tasks.cancel_when(() => read_queue(watch, forever), wait_for_interrupt)
  if tasks.sleep(watch.time_limit) is not :woke { return }

  Signals.exit_with_signal(:int)
  tasks.quit(130)
}

// terminal.prompt takes SIGINT away from the queue, and by itself would leave only 5 s after one.
pub fn around_prompt<E: Copy>(prompt: fn() fails E) {
  watch = Stops.watch() else return prompt()
  (failure, received) = sockets.until_signal([:int], watch.time_limit, () => {
    prompt() catch e { return some(e) }
    none
  })

  if received is not none { Stops.interrupt() }
  if failure is some(e) { fail e }
}
