// The notes that are held for reserved orders. A held note stays in its cassette.
import ./cassette { Cassettes }
import ./mix { Mix }
import ./money { Amount, Notes, NotesBySlot, by_slot, slot_count }
import ./order { Fate, Order, OrderId }

pub const max_reservations = 255

pub data Reservation { amount: Amount, cycle: u32, bundle: NotesBySlot }

pub fn Reservation.as_order(self, id: OrderId, fate: Fate) -> Order {
  Order { id, amount: @amount, fate, cycle: @cycle, bundle: @bundle }
}

// Oldest first, so remove them with `retain`, which keeps their order.
pub type Reservations = Map<OrderId, Reservation>

// How many notes are held in each slot.
pub type Held = [Size; slot_count]

pub fn held_by(reservations: Reservations) -> Held {
  all = reservations.values()
  by_slot(slot => all.sum(each => each.bundle[slot].count))
}

// During a count, a fault can leave a cassette with fewer notes than are held.
pub fn free_notes(cassettes: Cassettes, held: Held) -> NotesBySlot {
  by_slot(slot => Notes {
    denomination: cassettes[slot].denomination,
    count: max(cassettes[slot].count_in(:cassette) - held[slot], 0),
  })
}

pub fn bundle_of(chosen: Mix, cassettes: Cassettes) -> NotesBySlot {
  by_slot(slot => Notes { denomination: cassettes[slot].denomination, count: chosen[slot] })
}
