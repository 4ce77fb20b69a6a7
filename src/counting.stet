// Picks an order's notes from the cassettes into the stacker.
import ./cassette { Cassettes, is_clear, notes_in, value_in }
import ./mix { is_payable, max_bundle_size }
import ./money { Amount, slot_count }
import ./order { Fate }

// Returns the order's fate.
pub fn stack(edit cassettes: Cassettes, amount: Amount) -> Fate {
  require is_clear(cassettes, :stacker)
  claim result is :stacked | :unpayable
  claim if result is :stacked {
    value_in(cassettes, :stacker) == amount
  } else {
    is_clear(cassettes, :stacker)
  }

  claim notes_in(cassettes, :shutter) == notes_in(old cassettes, :shutter)

  plan =
    mix.choose(notes_in(cassettes, :cassette), u32(amount), max_bundle_size) else return :unpayable
  for slot in 0..slot_count { cassettes[slot].move(plan[slot], :cassette, :stacker) }
  :stacked
}
