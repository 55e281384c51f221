// Clocks a piece of work for the benchmarks.

// Returns the work's result, and how long it took.
pub fn timed<T: Owned, E>(work: fn() -> T fails E) -> (T, Duration) {
  start = Clock.monotonic()
  outcome = work()
  (outcome, Clock.monotonic() - start)
}

pub fn time_of<T: Owned, E>(work: fn() -> T fails E) -> Duration { timed(work).1 }
