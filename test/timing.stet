// What the checks of time share. It has no `main`, so it isn't run as a script.
import ant_colony { Colony }

const tries = 5

// Times some work on a copy of the colony.
pub fn time_of<Piece: Key + Copy + Owned, E>(
  colony: Colony<Piece>,
  work: fn(edit Colony<Piece>) fails E,
) -> Duration fails E {
  var tried = copy colony
  started = Clock.monotonic()
  work(edit tried)
  Clock.monotonic() - started
}

// Returns whether `timed` takes at most `max_slowdown` times as long as `yardstick`, and says so if
// not. They take turns, and each one's best try counts, so that a busy machine doesn't fail a
// check.
pub fn keeps_pace<E>(
  name: Str,
  max_slowdown: Int,
  timed: fn() -> Duration fails E,
  yardstick: fn() -> Duration fails E,
) -> Bool fails E {
  var taken = 24h, expected = 24h
  for _ in 0..tries {
    taken = min(taken, timed())
    expected = min(expected, yardstick())
  }

  if taken <= expected * max_slowdown { return true }
  Console.print("{name} took {taken}, which is over {max_slowdown} times {expected}")
  false
}
