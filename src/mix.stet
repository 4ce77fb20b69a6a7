// Chooses the notes that make an amount. It tries every mix, of which there are at most 23,426, so
// it can't miss one as a greedy choice would.
must not panic

import ./money { NotesBySlot, Slot, slot_count }

pub const max_bundle_size = 50

pub type BundleSize = Int where 0 <= it <= max_bundle_size

// How many notes to take from each slot.
pub type Mix = [BundleSize; slot_count]

// What taking one note from each slot costs.
type Prices = [Price; slot_count]
type Price = Int where 1 <= it <= 1 << 54

// Whether the mix makes exactly the amount, in at most `room` notes that the supply has.
pub spec fn is_permitted(mix: Mix, supply: NotesBySlot, amount: Int, room: Int) -> Bool {
  mix[0] <= supply[0].count
    and mix[1] <= supply[1].count
    and mix[2] <= supply[2].count
    and mix[3] <= supply[3].count
    and mix[0] + mix[1] + mix[2] + mix[3] <= room
    and mix[0] * supply[0].denomination
        + mix[1] * supply[1].denomination
        + mix[2] * supply[2].denomination
        + mix[3] * supply[3].denomination
      == amount
}

pub spec fn is_payable(supply: NotesBySlot, amount: Int, room: Int) -> Bool {
  any mix: Mix { is_permitted(mix, supply, amount, room) }
}

// Returns the mix that takes the smallest share of what's left of each denomination, added up. Of
// equal mixes it prefers the one with fewer notes, and then the one that takes more from earlier
// slots.
pub fn choose(supply: NotesBySlot, amount: u32, room: BundleSize) -> Mix? {
  claim if result is some(mix) { is_permitted(mix, supply, amount, room) }
  claim if result is none { not is_payable(supply, amount, room) }

  prices = scarcity_prices(supply)
  var best: Mix? = none
  for first in 0..min(supply[0].count, room) + 1 {
    for second in 0..min(supply[1].count, room - first) + 1 {
      for third in 0..min(supply[2].count, room - first - second) + 1 {
        // Until a mix is found, the search hasn't passed any that is permitted.
        invariant best is not none or every mix: Mix {
          if is_permitted(mix, supply, amount, room) {
            (mix[0], mix[1], mix[2]) >= (first, second, third)
          }
        }

        candidate = complete([first, second, third], supply, amount, room) else continue
        if best is some(rival) and rank(rival, prices) < rank(candidate, prices) { continue }
        best = candidate
      }
    }
  }

  best
}

// Given the notes from all slots but the last, finds those that the last one has to add.
fn complete(start: [BundleSize; 3], supply: NotesBySlot, amount: u32, room: BundleSize) -> Mix? {
  [first, second, third] = start
  rest = amount
    - first * supply[0].denomination
    - second * supply[1].denomination
    - third * supply[2].denomination
  if rest == 0 { return [first, second, third, 0] }

  last = supply[3]
  if rest < 0 or last.count == 0 or rest % last.denomination != 0 { return none }
  fourth = rest / last.denomination
  if fourth > last.count or first + second + third + fourth > room { return none }
  [first, second, third, fourth]
}

// Lower is better.
fn rank(mix: Mix, prices: Prices) -> (Int, Int) {
  cost = mix[0] * prices[0] + mix[1] * prices[1] + mix[2] * prices[2] + mix[3] * prices[3]
  (cost, mix.sum())
}

// A note costs one over its denomination's stock. To keep that exact, every price is multiplied by
// the product of the four stocks.
fn scarcity_prices(supply: NotesBySlot) -> Prices {
  (a, b, c, d) = (stock(supply, 0), stock(supply, 1), stock(supply, 2), stock(supply, 3))
  [b * c * d, a * c * d, a * b * d, a * b * c]
}

type Stock = Int where 1 <= it <= 1 << 18

// How many notes of this slot's denomination are left in all the slots. An empty slot is never
// picked from, so its price doesn't matter, but it mustn't make the others' 0.
fn stock(supply: NotesBySlot, slot: Slot) -> Stock {
  if supply[slot].count == 0 { return 1 }
  supply.sum(notes => if notes.denomination == supply[slot].denomination { notes.count } else { 0 })
}
