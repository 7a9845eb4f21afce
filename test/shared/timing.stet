// Checks and times the calls in the scripts.

// Most take under a second. This leaves room for a slow or busy machine, and the tests in tests/
// count the work exactly.
const time_limit = 20s

data WrongAnswer { name: Text }
data TooSlow { name: Text }

pub fn check<E>(name: Str, is_right: fn() -> Bool fails E) {
  start = Clock.monotonic()
  if not is_right() { fail WrongAnswer { name } }
  time = Clock.monotonic() - start
  Console.print("{name}: {time.ms()} ms")
  if time > time_limit { fail TooSlow { name } }
}
