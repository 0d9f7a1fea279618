// Rules whose `cost` fails with an error of their own, if they have no price.
import ant_colony { Offer, Rules }

// It offers nothing, so its only answer is the empty one.
pub data Quote { price: F64? }
pub data NoQuote {}

pub Quote is Rules<Int> {
  fn start(self) -> Bool { true }
  fn offers(self, _partial: Bool) -> List<Offer<Int>> { [] }
  fn add(self, edit _partial: Bool, _piece: Int) {}
  fn cost(self, _partial: Bool) -> F64? fails NoQuote { @price else fail NoQuote {} }
}
