// Saving and resuming, with each kind of piece that README.md suggests.
import ant_colony { Colony, Offer, Pairing, Rules, Settings }
import bytes { Anywhere, Bytes }
import json { Json }
import random

// Picks three of its pieces, and may repeat one. The cost depends on which, and on their order.
data Picks<Piece> { pieces: List<Piece> }

Picks<Piece: Key + Copy + Owned> is Rules<Piece> {
  fn start(self) -> List<Int> { [] }

  fn offers(self, positions: List<Int>) -> List<Offer<Piece>> {
    if positions.size < 3 { @pieces.map(piece => Offer<Piece> { piece }) } else { [] }
  }

  fn add(self, edit positions: List<Int>, piece: Piece) {
    positions.push(@pieces.find(piece) else panic("that piece wasn't offered"))
  }

  fn cost(self, positions: List<Int>) -> F64? {
    var cost = 0.0
    for at, position in positions { cost += F64(position) / F64(at + 3) }
    -cost
  }
}

fn expect_resumes<Piece: Key + Copy + Owned + Json + Bytes<Anywhere>>(pieces: [Piece], seed: Int) {
  rules = Picks<Piece> { pieces }
  settings = Settings { ants: 2, rate: 0.3, floor: 0.2, ceiling: 3.0, pairing: each(Pairing.all) }
  var rng = random.new(seed), unbroken = Colony<Piece>.new(settings)
  unbroken.run(rules, 8, n => rng.below(n))

  // This one is saved and read back before every round, in each format by turns.
  var same_rng = random.new(seed), resumed = Colony<Piece>.new(settings)
  for round in 0..8 {
    read_back = if round % 2 == 0 {
      json.decode<Colony<Piece>>(json.encode(resumed))
    } else {
      bytes.try_decode<Colony<Piece>>(bytes.encode(resumed)) else panic("unreadable")
    }

    expect read_back == resumed
    resumed = read_back
    resumed.run(rules, 1, n => same_rng.below(n))
  }

  expect resumed == unbroken and resumed.best is not none
}

data Item { name: Text, kilos: Int, note: Text? }

Item is Json
Item is Bytes

test "records can be saved as pieces" (pieces: List<Item>, seed: Int) {
  expect_resumes(pieces, seed)
}

test "pairs can be saved as pieces" (pieces: List<(Int, Text)>, seed: Int) {
  expect_resumes(pieces, seed)
}

type Move = visit(Text) | stop

Move is Json
Move is Bytes

test "variants can be saved as pieces" (pieces: List<Move>, seed: Int) {
  expect_resumes(pieces, seed)
}

test "pieces that a format could mix up stay apart" (seed: Int) {
  match each(0..4) {
    0 => expect_resumes<Int?>([none, 0, 1], seed)
    1 => expect_resumes<Int>([1 << 53, (1 << 53) + 1, Int.min_value(), Int.max_value()], seed)
    2 => expect_resumes<Text>(["", "null", "\"", "\\", "a\n", "é", "🐜"], seed)
    else => expect_resumes<List<Int>>([[], [0], [0, 0]], seed)
  }
}
