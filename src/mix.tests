import random
import ./money { Denomination, NoteCount, Notes }

fn supply_of(cassettes: [(Denomination, NoteCount)]) -> NotesBySlot {
  var supply: NotesBySlot = [Notes {}; slot_count]
  for slot, (denomination, count) in cassettes { supply[slot] = Notes { denomination, count } }
  supply
}

fn choose_from(cassettes: [(Denomination, NoteCount)], amount: u32) -> Mix? {
  choose(supply_of(cassettes), amount, max_bundle_size)
}

test "it finds a mix that a greedy choice misses" {
  expect choose_from([(50, 100), (20, 100)], 60) == [0, 3, 0, 0]
  expect choose_from([(50, 100), (20, 100)], 110) == [1, 3, 0, 0]
  expect choose_from([(50, 100), (20, 100)], 30) is none
}

test "with equal stocks it takes the fewest notes" {
  expect choose_from([(10, 500), (20, 500), (50, 500), (100, 500)], 180) == [1, 1, 1, 1]
}

test "a scarce denomination is spared, unless nothing else makes the amount" {
  expect choose_from([(50, 10), (20, 1000)], 100) == [0, 5, 0, 0]
  expect choose_from([(50, 1000), (20, 10)], 100) == [2, 0, 0, 0]
  expect choose_from([(50, 1), (20, 1000)], 90) == [1, 2, 0, 0]
}

test "cassettes of one denomination count together, and the first is emptied first" {
  expect choose_from([(50, 1), (20, 1000), (50, 999)], 100) == [1, 0, 1, 0]
}

test "of two mixes that cost the same, the one with fewer notes wins" {
  expect choose_from([(10, 200), (20, 100)], 40) == [0, 2, 0, 0]
}

test "a bundle has at most 50 notes" {
  expect choose_from([(10, 100)], 500) == [50, 0, 0, 0]
  expect choose_from([(10, 100)], 510) is none
  expect choose_from([(10, 1000), (100, 1)], 510) == [41, 1, 0, 0]
}

test "the largest stocks and amounts" {
  expect choose_from([(0xFFFF_FFFF, 0xFFFF); 4], 0xFFFF_FFFF) == [1, 0, 0, 0]
  expect choose_from([(1, 0xFFFF); 4], 50) == [50, 0, 0, 0]
  expect choose_from([], 1) is none
}

// ## A plain version

// Every way to take at most `room` notes from the supply, and what each is worth.
fn all_mixes(supply: [Notes], room: Int) -> List<(List<Int>, Int)> {
  last = supply.last() else return [([], 0)]
  var found = List<(List<Int>, Int)>()
  for count in 0..=min(last.count, room) {
    for (start, value) in all_mixes(supply[..supply.size - 1], room - count) {
      found.push((start + [count], value + count * last.denomination))
    }
  }

  found
}

// The shares of each denomination that the mix takes, added up, in billionths.
fn share_taken(mix: [Int], supply: [Notes]) -> Int {
  var share = 0.0
  for slot, count in mix {
    if count == 0 { continue }
    alike = supply.filter(notes => notes.denomination == supply[slot].denomination)
    share += F64(count) / F64(alike.sum(notes => notes.count))
  }

  (share * 1e9).round().to_int() else panic("a share is small")
}

type SmallDenomination = Int where 1 <= it <= 6
type SmallCount = Int where 0 <= it <= 9

test "it takes the smallest share of any mix" (
  cassettes: [(SmallDenomination, SmallCount); 4],
  room: SmallCount,
) {
  supply = supply_of(cassettes.map(((denomination, count)) => (denomination, count)))
  mixes = all_mixes(supply, room)
  for amount in 0..=55 {
    best = mixes
      .filter(((_, value)) => value == amount)
      .map(((mix, _)) => mix)
      .min_by(mix => (share_taken(mix, supply), mix.sum(), -mix[0], -mix[1], -mix[2]))
    expect choose(supply, u32(amount), room).map(mix => mix.map(count => Int(count))) == best
  }
}

// ## At full size

// The product of the stocks of the different denominations, which each of them divides.
fn common_multiple(stocks: Map<Int, Int>) -> i128 {
  var product: i128 = 1
  for _, left in stocks { product *= left }
  product
}

// Tries every count from every slot. A float can't tell large stocks' shares apart, so this one
// adds up exact fractions.
fn best_by_trial(supply: NotesBySlot, amount: Int) -> List<Int>? {
  var stocks = Map<Int, Int>()
  for notes in supply {
    if notes.count > 0 { stocks.get_or_insert(notes.denomination, 0) += notes.count }
  }

  whole = common_multiple(stocks)
  mixes_for(supply, amount, 50).min_by(mix => {
    var share: i128 = 0
    for slot, count in mix {
      if count > 0 { share += whole / stocks[supply[slot].denomination] * count }
    }

    (share, mix.sum(), -mix[0], -mix[1], -mix[2])
  })
}

fn mixes_for(supply: [Notes], amount: Int, room: Int) -> List<List<Int>> {
  last = supply.last() else return if amount == 0 { [[]] } else { [] }
  var found = List<List<Int>>()
  for count in 0..=min(last.count, room) {
    rest = amount - count * last.denomination
    if rest < 0 { break }
    for start in mixes_for(supply[..supply.size - 1], rest, room - count) {
      found.push(start + [count])
    }
  }

  found
}

// Stocks are scarce, near a bundle's size, or so large and close that their prices nearly tie.
test "it takes the smallest share with full cassettes and bundles" (seed: u64) {
  var rng = random.new(seed), supply: NotesBySlot = [Notes {}; slot_count], amount = 0
  unit = [1, 10, 10_000_000][rng.below(3)]
  for edit notes in supply {
    count = [0, 45, 1000, 0xFFFF - 9][rng.below(4)] + rng.below(10)
    notes = Notes { denomination: unit * (1 + rng.below(5)), count }
    amount += notes.denomination * rng.below(21)
  }

  chosen = choose(supply, u32(amount), 50).map(mix => mix.map(count => Int(count)))
  expect chosen == best_by_trial(supply, amount)
}
