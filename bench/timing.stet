// Times a piece of work, for the benchmark and for the check in tests/sampled.stet.

pub fn timed<E>(work: fn() fails E) -> Duration fails E {
  start = Clock.monotonic()
  work()
  Clock.monotonic() - start
}
