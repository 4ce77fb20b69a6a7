// An order, and what became of it.
import ./cassette { Cassettes, Place, move_all, value_in }
import ./money { Amount, NotesBySlot }

// The caller chooses it, and it's remembered forever.
pub type OrderId = u64

// PROTOCOL.md explains each fate. `place` is where it leaves the order's notes.
pub table Fate | code: u8 | is_open: Bool | place: Place {
  stacked      | 1        | true          | :stacker
  presented    | 2        | true          | :shutter
  taken        | 3        | false         | :customer
  canceled     | 4        | false         | :reject_bin
  retracted    | 5        | false         | :retract_bin
  uncollected  | 6        | false         | :retract_bin
  unpayable    | 7        | false         | :cassette
  ran_out      | 8        | false         | :reject_bin
  jammed       | 9        | false         | :stacker
  power_lost   | 10       | false         | :stacker
  uncertain    | 11       | false         | :uncertain
  reserved     | 12       | false         | :cassette
  expired      | 13       | false         | :cassette
  broken       | 14       | false         | :cassette
}

pub fn Fate.can_become(self, next: Fate) -> Bool {
  match self {
    :stacked => next is :presented | :canceled | :jammed | :power_lost | :uncertain
    :presented => next is :taken | :retracted | :uncollected | :uncertain
    else => false
  }
}

pub data Order {
  id: OrderId,
  amount: Amount,
  fate: Fate,
  cycle: u32,
  // The notes that were in the stacker when counting ended, or else those that it last held.
  bundle: NotesBySlot,
}

// Gives an open order its next fate, and moves its notes to match.
pub fn Order.move_bundle(edit self, edit cassettes: Cassettes, fate: Fate) {
  proved require @fate.can_become(fate)
  claim value_in(cassettes, :customer)
    == value_in(old cassettes, :customer)
      + if fate is :taken { value_in(old cassettes, :shutter) } else { 0 }

  if fate.place != @fate.place { move_all(edit cassettes, @fate.place, fate.place) }
  @fate = fate
}
