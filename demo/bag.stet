import ant_colony { Colony, Offer, Rules, Settings }
import random

data Item { name: Text, kilos: Int, value: Int }
data Packing { items: List<Item>, max_kilos: Int, fee: Int = 0 }

// A piece is an item's position in the list, so that items that are alike can each be packed.
// A partial answer is the list of those that are packed.
Packing is Rules<Int> {
  fn start(self) -> List<Int> { [] }

  fn offers(self, bag: List<Int>) -> List<Offer<Int>> {
    room = @max_kilos - bag.sum(at => @items[at].kilos)
    var offers = List<Offer<Int>>()
    for at, item in @items {
      if item.kilos > room or bag.has(at) { continue }

      // The appeal is the value for each kilo. The `max` keeps it from being 0 / 0.
      offers.push(Offer { piece: at, appeal: F64(item.value) / F64(max(item.kilos, 1)) })
    }

    offers
  }

  fn add(self, edit bag: List<Int>, at: Int) { bag.push(at) }

  // Lower is better, so a value counts as a negative cost.
  fn cost(self, bag: List<Int>) -> F64? { -@worth(bag) }
}

fn Packing.worth(self, bag: [Int]) -> F64 { bag.sum(at => F64(@items[at].value)) - F64(@fee) }

fn Packing.describe(self, bag: [Int]) -> Text {
  "{bag.map(at => @items[at].name).sorted().join(" and ")}: {@worth(bag)}"
}

// Searches for 50 rounds. The order of a bag's items doesn't matter, so no pairings are learned.
fn pack(packing: Packing) -> Colony<Int> {
  var rng = random.new(1), colony = Colony<Int>.new(Settings { pairing: :unpaired })
  colony.run(packing, 50, n => rng.below(n))
  colony
}

fn main() {
  packing = Packing {
    items: [
      Item { name: "tent", kilos: 6, value: 60 },
      Item { name: "stove", kilos: 5, value: 45 },
      Item { name: "food", kilos: 5, value: 40 },
    ],
    max_kilos: 10,
  }

  if pack(packing).best is some(best) { Console.print(packing.describe(best.pieces)) }
}

// Goes on searching under rules that have changed.
fn go_on(edit colony: Colony<Int>, changed: Packing, edit rng: random.Rng) {
  colony = colony.restarted()
  colony.change_settings(floor: colony.strengths.settings.ceiling / 10.0)
  colony.run(changed, 500, n => rng.below(n))
}
