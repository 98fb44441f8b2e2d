// Times work for the scripts and the benchmark. It's no use in a test, whose clock is simulated.

// Returns the work's result, and how long it took.
pub fn timed<T, E>(work: fn() -> T fails E) -> (T, Duration) {
  started = Clock.monotonic()
  outcome = work()
  (outcome, Clock.monotonic() - started)
}

// Prints how long some work took, and panics unless that's less than is allowed.
pub fn confirm_time(title: Str, elapsed: Duration, allowed: Duration) {
  Console.print("{title}: {elapsed.ms()} ms")
  if elapsed >= allowed { panic("{title} took too long") }
}
