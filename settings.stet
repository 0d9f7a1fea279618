// What a user can tune. A value that's out of range panics where it's made.

pub type AntCount = Int where it >= 1
pub type Rate = F64 where 0.0 < it <= 1.0
pub type Strength = F64 where 0.0 < it and it.is_finite()

// Which two pieces of an answer count as a pairing.
pub type Pairing =
  // A piece and the next one, as in a schedule.
  | in_order
  // The same, but a then b counts as b then a, as on roads that are as long in both directions.
  | either_way
  // Any two pieces, in any order, as in picking a team.
  | together
  // None do, so only single pieces are learned, as in packing a bag.
  | unpaired

pub data Settings {
  // How many answers a round tries to build.
  ants: AntCount = 20,

  // The share of its strength that a choice loses in a round, unless it's in the best answer. If it
  // is, it gains this share of its distance to the ceiling.
  rate: Rate = 0.1,

  // The further apart these are, the less often the ants stray from what they've learned.
  floor: Strength = 0.003,
  ceiling: Strength = 1.0,

  pairing: Pairing = :in_order,
} where floor <= ceiling

// Every choice starts halfway, so that the first round can move it either way.
internal fn Settings.starting_strength(self) -> F64 {
  claim @floor <= result <= @ceiling

  (@floor + (@ceiling - @floor) / 2.0).clamp(@floor, @ceiling)
}

internal fn Settings.faded(self, strength: F64) -> F64 {
  claim if @floor <= strength <= @ceiling { @floor <= result <= strength }

  (strength * (1.0 - @rate)).clamp(@floor, strength)
}

// The clamp only undoes rounding.
internal fn Settings.reinforced(self, strength: F64) -> F64 {
  claim if @floor <= strength <= @ceiling { strength <= result <= @ceiling }

  (strength + (@ceiling - strength) * @rate).clamp(strength, @ceiling)
}
