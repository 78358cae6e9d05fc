// Prints how long some work takes, and returns its answer.
pub fn timed<T, E>(label: Str, work: fn() -> T fails E) -> T fails E {
  start = Clock.monotonic()
  answer = work()
  Console.print("  {label}: {(Clock.monotonic() - start).ms()} ms")
  answer
}
