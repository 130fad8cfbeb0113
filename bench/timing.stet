// What the benchmarks share.

// The microseconds that an action takes.
pub fn micros(action: fn()) -> Int {
  start = Clock.monotonic()
  action()
  (Clock.monotonic() - start).micros()
}
