// The stopwatch that the programs in speed/ share.

// Runs a check, prints how it went, and returns whether it was right within the limit.
pub fn is_quick(name: Str, limit: Duration, is_right: fn() -> Bool) -> Bool {
  start = Clock.monotonic()
  was_right = is_right()
  taken = Clock.monotonic() - start
  Console.print("{name}: {if was_right { "right" } else { "WRONG" }}, in {taken.ms()} ms")
  was_right and taken <= limit
}
