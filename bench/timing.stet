// How the programs in this folder time their work, and fail if it's too slow.
import moran { Problem }

pub data Timed<T> { answer: T, took: Duration }

pub data TooSlow { limit: Duration }

pub fn time<T: Owned>(work: fn() -> T fails Problem) -> Timed<T> {
  start = Clock.monotonic()
  answer = work()
  Timed { answer, took: Clock.monotonic() - start }
}

// Prints a time, and fails unless it's under the limit.
pub fn report(title: Str, took: Duration, limit: Duration? = none) {
  Console.print("{title} in {took}")
  if limit is some(longest) and took >= longest { fail TooSlow { limit: longest } }
}
