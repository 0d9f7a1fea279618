// Reading a saved colony, in each format.
import ant_colony { Colony }
import bytes { Anywhere, Bytes }
import json { Json }

pub type Format = json | bytes

// This is how README.md says to read JSON.
pub fn open_json<Piece: Key + Copy + Owned + Json>(saved: Str) -> Colony<Piece> {
  json.decode_strict<Colony<Piece>>(saved)
}

// Saves a colony, and reads it again.
pub fn read_back<Piece: Key + Copy + Owned + Json + Bytes<Anywhere>>(
  colony: Colony<Piece>,
  format: Format,
) -> Colony<Piece> {
  match format {
    :json => open_json<Piece>(json.encode(colony))
    :bytes => bytes.try_decode<Colony<Piece>>(bytes.encode(colony)) else panic("unreadable")
  }
}
