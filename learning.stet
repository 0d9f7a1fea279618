// The arithmetic of learning: where a strength starts, and how it moves.
import ./settings { Settings }

// Every choice starts halfway, so that the first round can move it either way.
internal fn starting_strength(settings: Settings) -> F64 {
  claim settings.floor <= result <= settings.ceiling

  halfway = settings.floor + (settings.ceiling - settings.floor) / 2.0
  halfway.clamp(settings.floor, settings.ceiling)
}

internal fn faded(settings: Settings, strength: F64) -> F64 {
  claim if settings.floor <= strength <= settings.ceiling { settings.floor <= result <= strength }
  claim if settings.floor <= strength <= settings.ceiling {
    result == strength_after(settings, strength, false)
  }

  (strength * (1.0 - settings.rate)).clamp(settings.floor, strength)
}

// The clamp only undoes rounding.
internal fn reinforced(settings: Settings, strength: F64) -> F64 {
  claim if settings.floor <= strength <= settings.ceiling { strength <= result <= settings.ceiling }
  claim if settings.floor <= strength <= settings.ceiling {
    result == strength_after(settings, strength, true)
  }

  (strength + (settings.ceiling - strength) * settings.rate).clamp(strength, settings.ceiling)
}

// What a round should make of a strength, as the comment on `Settings.rate` says. It repeats
// `faded` and `reinforced` on purpose, so that a slip in one of those fails a proof.
internal spec fn strength_after(settings: Settings, strength: F64, is_in_best: Bool) -> F64 {
  if is_in_best {
    min(strength + (settings.ceiling - strength) * settings.rate, settings.ceiling)
  } else {
    max(strength * (1.0 - settings.rate), settings.floor)
  }
}

// What that many rounds with the same best answer should make of a strength.
internal spec fn strength_after_rounds(
  settings: Settings,
  strength: F64,
  is_in_best: Bool,
  rounds: Int,
) -> F64 {
  if rounds <= 0 { return strength }
  before_last = strength_after_rounds(settings, strength, is_in_best, rounds - 1)
  strength_after(settings, before_last, is_in_best)
}

// Whatever the formula is, only the choices in a round's best answer can gain, and none of those
// loses. So a dead end earns nothing.
pub proof fn only_the_best_gains(settings: Settings, strength: F64) {
  require settings.floor <= strength <= settings.ceiling

  claim strength_after_rounds(settings, strength, false, 1) <= strength
  claim strength_after_rounds(settings, strength, true, 1) >= strength
}

// Rounding doesn't keep a strength from moving, unless the rate or the limits are extreme.
pub proof fn strengths_move(settings: Settings, strength: F64) {
  require settings.rate >= 1e-6
  require 1e-50 <= settings.floor <= strength <= settings.ceiling <= 1e50

  claim if strength > settings.floor { faded(settings, strength) < strength }
  claim if strength <= 0.999999 * settings.ceiling { reinforced(settings, strength) > strength }
}
