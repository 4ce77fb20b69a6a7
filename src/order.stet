// An order, and what became of it.
import ./money { Amount, NotesBySlot }

// The caller chooses it, and it's remembered forever.
pub type OrderId = u64

// PROTOCOL.md explains each fate. An open order has its bundle in the machine.
pub table Fate | code: u8 | is_open: Bool {
  stacked      | 1        | true
  unpayable    | 7        | false
}

pub data Order {
  id: OrderId,
  amount: Amount,
  fate: Fate,
  cycle: u32,
  bundle: NotesBySlot,  // The counts are 0 unless the whole amount was stacked.
}
