// How the scripts in this folder check answers and times. It has no main, so it isn't run itself.

import tow { Run }

pub data Wrong { what: Text, found: F64, expected: F64 }

pub data Slow { what: Text, took: Duration, allowed: Duration }

pub fn check(what: Str, found: F64, expected: F64, tolerance: F64) {
  if not found.is_near(expected, tolerance) { fail Wrong { what, found, expected } }
}

pub fn check_time(what: Str, took: Duration, allowed: Duration) {
  if took > allowed { fail Slow { what, took, allowed } }
}

// Returns the work's answer, and how long it took.
pub fn timed<T, E>(work: fn() -> T fails E) -> (T, Duration) {
  start = Clock.monotonic()
  answer = work()
  (answer, Clock.monotonic() - start)
}

pub fn time_of_swept(run: Run) -> Duration { timed(() => run.swept()).1 }

// Other scripts run beside this one, so a timing may be slow by chance. This returns the best of
// three tries, or the first that's `good_enough`.
pub fn best_of_three<E>(time: fn() -> Duration fails E, good_enough: Duration = 0s) -> Duration {
  var best = time()
  for _ in 0..2 {
    if best > good_enough { best = min(best, time()) }
  }

  best
}
