// Rules for packing a camping bag, whose pieces are records. Its fields are ways to change the
// rules, and it panics if it's asked to add a piece that it hasn't offered.
import ant_colony { Choice, Colony, Offer, Pairing, Rules, Settings }
import bytes { Bytes }
import json { Json }

pub data Item { name: Text, kilos: Int, value: Int }

pub Item is Json
pub Item is Bytes

pub const tent = Item { name: "tent", kilos: 6, value: 60 }
pub const stove = Item { name: "stove", kilos: 5, value: 45 }
pub const food = Item { name: "food", kilos: 5, value: 40 }

// With the defaults, the stove and the food are best. Numbers that are all 0 pack the tent.
pub data Packing {
  items: List<Item> = [tent, stove, food],
  max_kilos: Int = 10,
  appeal_power: Int = 1,
  fee: F64 = 0.0,
  is_food_banned: Bool = false,
}

pub Packing is Rules<Item> {
  fn start(self) -> List<Item> { [] }

  fn offers(self, bag: List<Item>) -> List<Offer<Item>> {
    room = @max_kilos - bag.sum(item => item.kilos)
    allowed = @items.filter(item => item.kilos <= room and not bag.has(item))
    allowed.map(item => {
      Offer { piece: item, appeal: (F64(item.value) / F64(item.kilos)).powi(@appeal_power) }
    })
  }

  fn add(self, edit bag: List<Item>, item: Item) {
    if not @offers(bag).any(offer => offer.piece == item) { panic("that wasn't offered") }
    bag.push(item)
  }

  fn cost(self, bag: List<Item>) -> F64? {
    if @is_food_banned and bag.has(food) { return none }
    @fee - F64(bag.sum(item => item.value))
  }
}

// Every strength starts at 0.6.
pub fn new_colony(pairing: Pairing = :unpaired) -> Colony<Item> {
  Colony.new(Settings { ants: 20, rate: 0.5, floor: 0.2, ceiling: 1.0, pairing })
}

pub fn expect_strength(colony: Colony<Item>, choice: Choice<Item>, strength: F64) {
  expect (colony.strengths.get(choice) - strength).abs() < 1e-12
}
