// How a colony's settings are saved.
//
// A reader fills in a missing field from its default. That suits `Settings` in a user's own record,
// but a colony's save that has lost a setting has to be refused. So a colony holds its settings as
// `WholeSettings`, which are written and read as `SavedSettings`, which have no defaults.
import ./settings { AntCount, Pairing, Rate, Settings, Strength }

// Any `Settings` will do here. `where true` rules none out, but it makes this a type of its own,
// which can have a saved form that plain `Settings` don't. Users never need to name it. It's only
// public because the public field `strengths.settings` has this type.
pub type WholeSettings = Settings where true

// These names and their order are part of both saved forms.
pub data SavedSettings {
  ants: AntCount,
  rate: Rate,
  floor: Strength,
  ceiling: Strength,
  pairing: Pairing,
} where floor <= ceiling

// This is on the settings alone, since a stand-in that holds a Map can't be proved to read back.
pub WholeSettings is StandIn {
  is_lossless = true

  fn stand_in(self) -> SavedSettings {
    SavedSettings { ants: @ants, rate: @rate, floor: @floor, ceiling: @ceiling, pairing: @pairing }
  }

  fn from_stand_in(take saved: SavedSettings) -> WholeSettings? {
    SavedSettings { ants, rate, floor, ceiling, pairing } = saved
    Settings { ants, rate, floor, ceiling, pairing }
  }
}
