// Holds back Ctrl-C, a termination signal or a hangup, so that a save can remove its unfinished
// file.
//
// sockets.until_signal would need a task of its own. With a second task, a file isn't sent to the
// disk until its last sync, which makes a long render a third slower.
import sockets { Signals }
import unix

// The program has to end by this signal.
pub data Interrupted { signal: unix.SignalKind }

// `level` is none if the system wouldn't hold signals back, and they then have their usual effect.
pub type Watch { level: Int? }

// Fails if a signal has arrived.
pub fn Watch.check(self) {
  if @level is some(level) and Signals.received(level, 0) is :ok(signal) {
    fail Interrupted { signal }
  }
}

// Runs work that checks for signals now and then. If one arrives, this fails with it, however the
// work ends. Only a second Ctrl-C cuts the work short.
pub fn watch<R, E>(work: fn(Watch) -> R fails E) -> R {
  caught = Signals.catch([:int, :term, :hup], false, forever.ms())
  watch = Watch { level: if caught is :held(level, _) { level } else { none } }
  outcome = work(watch) catch failure {
    watch.end()
    fail failure
  }

  watch.end()
  outcome
}

fn Watch.end(self) {
  if @level is some(level) and Signals.release(level, false) is some(signal) {
    fail Interrupted { signal }
  }
}
