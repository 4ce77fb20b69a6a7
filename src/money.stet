// Amounts and counts. Each range is that of the protocol's field. Money is a whole number in any
// one unit that the caller chooses, such as euros or cents.

pub const slot_count = 4

// A cassette's position in the machine.
pub type Slot = Int where 0 <= it < slot_count

pub fn by_slot<T>(item_for: fn(Slot) -> T) -> [T; slot_count] {
  [item_for(0), item_for(1), item_for(2), item_for(3)]
}

pub type NoteCount = Int where 0 <= it <= 0xFFFF
pub type Denomination = Int where 0 <= it <= 0xFFFF_FFFF  // Only an empty slot has 0.

// Some notes of one denomination.
pub data Notes { denomination: Denomination = 0, count: NoteCount = 0 }
  where denomination > 0 or count == 0

// The notes that each slot holds, or gives to a bundle.
pub type NotesBySlot = [Notes; slot_count]

pub type Amount = Int where 1 <= it <= 0xFFFF_FFFF
