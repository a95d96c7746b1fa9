// How the scripts in this folder check answers and times. They're programs, so they can't `expect`.

pub fn check_that(is_true: Bool, what: Str) {
  if is_true { return }

  // A built program's panic doesn't print the values in its message.
  Log.line("expected that {what}")
  panic("a check failed")
}

// Times two jobs in turn, and returns the best time of each, so that a busy machine matters less.
pub fn best_times<E>(
  first: fn() -> Duration fails E,
  second: fn() -> Duration fails E,
) -> (Duration, Duration) fails E {
  var best = (first(), second())
  for _ in 1..7 { best = (min(best.0, first()), min(best.1, second())) }
  best
}
