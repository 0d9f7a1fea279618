// What a user can tune. A value that's out of range panics where it's made, but a change to one
// fails with `BadSettings`.

pub type AntCount = Int where it >= 1
pub type Rate = F64 where 0.0 < it <= 1.0
pub type Strength = F64 where 0.0 < it and it.is_finite()

// Which two pieces of an answer count as a pairing.
pub type Pairing =
  // A piece and the next one, as in a schedule.
  | in_order
  // The same, but a then b counts as b then a, as on roads that are as long in both directions.
  | either_way
  // Any two pieces, in any order, as in picking a team.
  | together
  // None do, so only single pieces are learned, as in packing a bag.
  | unpaired

pub data Settings {
  // How many answers a round tries to build.
  ants: AntCount = 20,

  // The share of its strength that a choice loses in a round, unless it's in the best answer. If it
  // is, it gains this share of its distance to the ceiling.
  rate: Rate = 0.1,

  // The further apart these are, the less often the ants stray from what they've learned.
  floor: Strength = 0.003,
  ceiling: Strength = 1.0,

  pairing: Pairing = :in_order,
} where floor <= ceiling

// Settings as a colony holds them. Any will do, but a reader doesn't fill these in from the
// defaults, so a save that has lost one is refused.
pub type WholeSettings = Settings where true

pub data SavedSettings {
  ants: AntCount,
  rate: Rate,
  floor: Strength,
  ceiling: Strength,
  pairing: Pairing,
} where floor <= ceiling

// This is on the settings alone, since a stand-in that holds a Map can't be proved to read back.
pub WholeSettings is StandIn {
  is_lossless = true

  fn stand_in(self) -> SavedSettings {
    SavedSettings { ants: @ants, rate: @rate, floor: @floor, ceiling: @ceiling, pairing: @pairing }
  }

  fn from_stand_in(take saved: SavedSettings) -> WholeSettings? {
    SavedSettings { ants, rate, floor, ceiling, pairing } = saved
    Settings { ants, rate, floor, ceiling, pairing }
  }
}

// Why a change of settings was refused. Each case holds the value that's out of range.
pub type BadSettings =
  | ants(Int)
  | rate(F64)
  | floor(F64)
  | ceiling(F64)
  // The floor and then the ceiling, each of which would do alone.
  | floor_above_ceiling(F64, F64)

BadSettings is Shown {
  fn text(self) -> Text {
    match self {
      :ants(ants) => "ants must be 1 or more, but is {ants}"
      :rate(rate) => "rate must be above 0 and at most 1, but is {rate}"
      :floor(floor) => "floor must be finite and above 0, but is {floor}"
      :ceiling(ceiling) => "ceiling must be finite and above 0, but is {ceiling}"
      :floor_above_ceiling(floor, ceiling) =>
        "floor must be at most ceiling, but floor is {floor} and ceiling is {ceiling}"
    }
  }
}

// Makes settings from any numbers, or fails with the first that's out of range.
internal fn Settings.checked(
  ants: Int,
  rate: F64,
  floor: F64,
  ceiling: F64,
  pairing: Pairing,
) -> Settings fails BadSettings {
  good_ants = AntCount.of(ants) else fail :ants(ants)
  good_rate = Rate.of(rate) else fail :rate(rate)
  good_floor = Strength.of(floor) else fail :floor(floor)
  good_ceiling = Strength.of(ceiling) else fail :ceiling(ceiling)
  if floor > ceiling { fail :floor_above_ceiling(floor, ceiling) }
  Settings { ants: good_ants, rate: good_rate, floor: good_floor, ceiling: good_ceiling, pairing }
}

// Every choice starts halfway, so that the first round can move it either way.
internal fn Settings.starting_strength(self) -> F64 {
  claim @floor <= result <= @ceiling

  (@floor + (@ceiling - @floor) / 2.0).clamp(@floor, @ceiling)
}

internal fn Settings.faded(self, strength: F64) -> F64 {
  claim if @floor <= strength <= @ceiling { @floor <= result <= strength }
  claim if @floor <= strength <= @ceiling { result == @strength_after(strength, false) }

  (strength * (1.0 - @rate)).clamp(@floor, strength)
}

// The clamp only undoes rounding.
internal fn Settings.reinforced(self, strength: F64) -> F64 {
  claim if @floor <= strength <= @ceiling { strength <= result <= @ceiling }
  claim if @floor <= strength <= @ceiling { result == @strength_after(strength, true) }

  (strength + (@ceiling - strength) * @rate).clamp(strength, @ceiling)
}

// What a round should make of a strength, as the comment on `rate` says.
internal spec fn Settings.strength_after(self, strength: F64, is_in_best: Bool) -> F64 {
  if is_in_best {
    min(strength + (@ceiling - strength) * @rate, @ceiling)
  } else {
    max(strength * (1.0 - @rate), @floor)
  }
}

// What that many rounds with the same best answer should make of a strength.
internal spec fn Settings.strength_after_rounds(
  self,
  strength: F64,
  is_in_best: Bool,
  rounds: Int,
) -> F64 {
  if rounds <= 0 { return strength }
  @strength_after(@strength_after_rounds(strength, is_in_best, rounds - 1), is_in_best)
}

// Rounding doesn't keep a strength from moving, unless the rate or the limits are extreme.
pub proof fn strengths_move(settings: Settings, strength: F64) {
  require settings.rate >= 1e-6
  require 1e-50 <= settings.floor <= strength <= settings.ceiling <= 1e50

  claim if strength > settings.floor { settings.faded(strength) < strength }
  claim if strength <= 0.999999 * settings.ceiling { settings.reinforced(strength) > strength }
}
