// Scripts run side by side, so a limit is on processor time, which the others don't use up.

import unix

pub fn processor_time() -> Duration { unix.Process.read_clock(:thread) / 1000 * 1us }

pub fn time_of<T, E>(call: fn() -> T fails E) -> Duration fails E {
  start = processor_time()
  _ = call()
  processor_time() - start
}

// Returns what a call returns, and panics if it took longer than the limit.
pub fn within<T, E>(limit: Duration, name: Str, call: fn() -> T fails E) -> T fails E {
  start = processor_time()
  answer = call()
  elapsed = processor_time() - start
  Console.print("{name}: {elapsed}, of {limit} allowed")
  if elapsed > limit { panic("{name} took too long") }
  answer
}
