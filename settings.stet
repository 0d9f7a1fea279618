// What a user can tune. A value that's out of range panics where it's made, but a change to one
// fails with `BadSettings`.

pub type AntCount = Int where it >= 1
pub type Rate = F64 where 0.0 < it <= 1.0
pub type Strength = F64 where 0.0 < it and it.is_finite()

// Which two pieces of an answer count as a pairing.
pub type Pairing =
  // A piece and the next one, as in a schedule.
  | in_order
  // The same, but a then b counts as b then a, as on roads that are as long in both directions.
  | either_way
  // Any two pieces, in any order, as in picking a team.
  | together
  // None do, so only single pieces are learned, as in packing a bag.
  | unpaired

pub data Settings {
  // How many answers a round tries to build.
  ants: AntCount = 20,

  // The share of its strength that a choice loses in a round, unless it's in the best answer. If it
  // is, it gains this share of its distance to the ceiling.
  rate: Rate = 0.1,

  // The further apart these are, the less often the ants stray from what they've learned.
  floor: Strength = 0.003,
  ceiling: Strength = 1.0,

  pairing: Pairing = :in_order,
} where floor <= ceiling

// Why a change of settings was refused. Each case holds the value that's out of range.
pub type BadSettings =
  | ants(Int)
  | rate(F64)
  | floor(F64)
  | ceiling(F64)
  // The floor and then the ceiling, each of which would do alone.
  | floor_above_ceiling(F64, F64)

BadSettings is Shown {
  fn text(self) -> Text {
    match self {
      :ants(ants) => "ants must be 1 or more, but is {ants}"
      :rate(rate) => "rate must be above 0 and at most 1, but is {rate}"
      :floor(floor) => "floor must be finite and above 0, but is {floor}"
      :ceiling(ceiling) => "ceiling must be finite and above 0, but is {ceiling}"
      :floor_above_ceiling(floor, ceiling) =>
        "floor must be at most ceiling, but floor is {floor} and ceiling is {ceiling}"
    }
  }
}

// Makes settings from any numbers, or fails with the first that's out of range.
internal fn Settings.checked(
  ants: Int,
  rate: F64,
  floor: F64,
  ceiling: F64,
  pairing: Pairing,
) -> Settings fails BadSettings {
  good_ants = AntCount.of(ants) else fail :ants(ants)
  good_rate = Rate.of(rate) else fail :rate(rate)
  good_floor = Strength.of(floor) else fail :floor(floor)
  good_ceiling = Strength.of(ceiling) else fail :ceiling(ceiling)
  if floor > ceiling { fail :floor_above_ceiling(floor, ceiling) }
  Settings { ants: good_ants, rate: good_rate, floor: good_floor, ceiling: good_ceiling, pairing }
}
