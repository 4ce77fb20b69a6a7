// Chooses the notes that make an amount. It tries every mix, of which there are at most 23,426, so
// it can't miss one as a greedy choice would.
must not panic

import ./money { NotesBySlot, Slot, slot_count }

pub const max_bundle_size = 50

pub type BundleSize = Int where 0 <= it <= max_bundle_size

// How many notes to take from each slot.
pub type Mix = [BundleSize; slot_count]

// What taking one note from each slot costs.
type Prices = [Price; slot_count]
type Price = Int where 1 <= it <= 1 << 54

// Returns the mix that takes the smallest share of what's left of each denomination, added up. Of
// equal mixes it prefers the one with fewer notes, and then the one that takes more from earlier
// slots.
pub fn choose(supply: NotesBySlot, amount: u32, room: BundleSize) -> Mix? {
  claim if result is some(mix) { is_best(mix, supply, amount, room) }
  claim if result is none { not is_payable(supply, amount, room) }

  prices = scarcity_prices(supply)
  var best: Mix? = none
  for first in 0..min(supply[0].count, room) + 1 {
    for second in 0..min(supply[1].count, room - first) + 1 {
      for third in 0..min(supply[2].count, room - first - second) + 1 {
        invariant is_best_so_far(best, (first, second, third), supply, amount, room)

        candidate = complete([first, second, third], supply, amount, room) else continue
        if best is some(rival) and rank(rival, prices) < rank(candidate, prices) { continue }
        best = candidate
      }
    }
  }

  best
}

// Given the notes from all slots but the last, finds those that the last one has to add.
fn complete(start: [BundleSize; 3], supply: NotesBySlot, amount: u32, room: BundleSize) -> Mix? {
  proved require start[0] <= supply[0].count
    and start[1] <= supply[1].count
    and start[2] <= supply[2].count
    and start.sum() <= room
  claim if result is some(mix) {
    is_permitted(mix, supply, amount, room) and [mix[0], mix[1], mix[2]] == start
  }

  claim every other: Mix {
    if is_permitted(other, supply, amount, room) and [other[0], other[1], other[2]] == start {
      result == other
    }
  }

  [first, second, third] = start
  rest = amount
    - first * supply[0].denomination
    - second * supply[1].denomination
    - third * supply[2].denomination
  if rest == 0 { return [first, second, third, 0] }

  last = supply[3]
  if rest < 0 or last.count == 0 or rest % last.denomination != 0 { return none }
  fourth = rest / last.denomination
  if fourth > last.count or first + second + third + fourth > room { return none }
  [first, second, third, fourth]
}

// Lower is better.
fn rank(mix: Mix, prices: Prices) -> (Int, Int) {
  cost = mix[0] * prices[0] + mix[1] * prices[1] + mix[2] * prices[2] + mix[3] * prices[3]
  (cost, mix.sum())
}

// A note costs one over its denomination's stock. To keep that exact, every price is multiplied by
// the product of the four stocks.
fn scarcity_prices(supply: NotesBySlot) -> Prices {
  claim every mix: Mix { rank(mix, result).0 == share_taken(mix, supply) }

  (a, b, c, d) = (stock(supply, 0), stock(supply, 1), stock(supply, 2), stock(supply, 3))
  [b * c * d, a * c * d, a * b * d, a * b * c]
}

type Stock = Int where 1 <= it <= 1 << 18

// How many notes of this slot's denomination are left in all the slots. An empty slot is never
// picked from, so its price doesn't matter, but it mustn't make the others' 0.
fn stock(supply: NotesBySlot, slot: Slot) -> Stock {
  claim result == denominator(supply, slot)

  if supply[slot].count == 0 { return 1 }
  supply.sum(notes => if notes.denomination == supply[slot].denomination { notes.count } else { 0 })
}

// ## Terms for the claims

// Whether the mix makes exactly the amount, in at most `room` notes that the supply has.
pub spec fn is_permitted(mix: Mix, supply: NotesBySlot, amount: Int, room: Int) -> Bool {
  mix[0] <= supply[0].count
    and mix[1] <= supply[1].count
    and mix[2] <= supply[2].count
    and mix[3] <= supply[3].count
    and mix[0] + mix[1] + mix[2] + mix[3] <= room
    and mix[0] * supply[0].denomination
        + mix[1] * supply[1].denomination
        + mix[2] * supply[2].denomination
        + mix[3] * supply[3].denomination
      == amount
}

pub spec fn is_payable(supply: NotesBySlot, amount: Int, room: Int) -> Bool {
  any mix: Mix { is_permitted(mix, supply, amount, room) }
}

// The shares that the mix takes of what's left of each denomination, added up. That's a sum of four
// fractions, and this is its numerator over the product of their denominators.
spec fn share_taken(mix: Mix, supply: NotesBySlot) -> Int {
  opaque
  (a, b, c, d) =
    (denominator(supply, 0), denominator(supply, 1), denominator(supply, 2), denominator(supply, 3))
  mix[0] * (b * c * d) + mix[1] * (a * c * d) + mix[2] * (a * b * d) + mix[3] * (a * b * c)
}

// The notes that are left of a slot's denomination. An empty slot gives none, so its share is 0/1.
spec fn denominator(supply: NotesBySlot, slot: Slot) -> Int {
  if supply[slot].count == 0 { return 1 }
  range_list(0, 4).sum(other => {
    if supply[other].denomination == supply[slot].denomination { supply[other].count } else { 0 }
  })
}

// Ties go to fewer notes, and then to more from earlier slots.
spec fn is_no_worse(mix: Mix, other: Mix, supply: NotesBySlot) -> Bool {
  (share_taken(mix, supply), mix.sum(), other[0], other[1], other[2])
    <= (share_taken(other, supply), other.sum(), mix[0], mix[1], mix[2])
}

pub spec fn is_best(mix: Mix, supply: NotesBySlot, amount: Int, room: Int) -> Bool {
  is_permitted(mix, supply, amount, room) and every other: Mix {
    if is_permitted(other, supply, amount, room) { is_no_worse(mix, other, supply) }
  }
}

// Whether `best` is the best of the permitted mixes that come before `next` in the search.
spec fn is_best_so_far(
  best: Mix?,
  next: (Int, Int, Int),
  supply: NotesBySlot,
  amount: Int,
  room: Int,
) -> Bool {
  (best is not some(mix)
      or (is_permitted(mix, supply, amount, room) and (mix[0], mix[1], mix[2]) < next))
    and every other: Mix {
      if is_permitted(other, supply, amount, room) and (other[0], other[1], other[2]) < next {
        best is some(mix) and is_no_worse(mix, other, supply)
      }
    }
}
