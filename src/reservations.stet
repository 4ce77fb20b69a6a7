// The notes that are held for reserved orders. A held note stays in its cassette.
part settlement

import ./cassette { Cassettes, notes_in }
import ./mix { Mix, is_payable, is_permitted, max_bundle_size }
import ./money { Amount, Notes, NotesBySlot, Slot, by_slot, slot_count }
import ./order { Fate, Order, OrderId }

pub const max_reservations = 255

pub data Reservation { amount: Amount, cycle: u32, bundle: NotesBySlot, expires_at: Moment? }

pub fn Reservation.as_order(self, id: OrderId, fate: Fate) -> Order {
  Order { id, amount: @amount, fate, cycle: @cycle, bundle: @bundle }
}

pub fn Reservation.mix(self) -> Mix {
  proved require makes(@bundle, @amount)
  claim every slot in 0..slot_count { result[slot] == @bundle[slot].count }
  claim is_permitted(result, @bundle, @amount, 50)

  by_slot(slot => @bundle[slot].count)
}

pub fn Reservation.has_lapsed(self, now: Moment) -> Bool {
  @expires_at is some(deadline) and now >= deadline
}

// Oldest first.
pub type Reservations = Map<OrderId, Reservation>

// Frees an order's notes, and returns its reservation if it had one. The others keep their order.
pub fn release(edit reservations: Reservations, id: OrderId) -> Reservation? {
  claim result == (old reservations).get(id)
  claim reservations.size <= (old reservations).size
  claim if result is none { identical(reservations, old reservations) }
  claim every other: OrderId {
    reservations.get(other) == if other == id { none } else { (old reservations).get(other) }
  }

  claim every slot in 0..slot_count {
    held_in(reservations, slot) == held_for_others(old reservations, id, slot)
  }

  released = copy try reservations.get(id)
  reservations.retain((other, _) => other != id)
  released
}

// How many notes are held in each slot.
pub type Held = [Size; slot_count]

pub fn held_by(reservations: Reservations) -> Held {
  claim every slot in 0..slot_count { result[slot] == held_in(reservations, slot) }

  all = reservations.values()
  by_slot(slot => all.sum(each => each.bundle[slot].count))
}

// During a count, a fault can leave a cassette with fewer notes than are held.
pub fn free_notes(cassettes: Cassettes, held: Held) -> NotesBySlot {
  by_slot(slot => Notes {
    denomination: cassettes[slot].denomination,
    count: max(cassettes[slot].count_in(:cassette) - held[slot], 0),
  })
}

pub fn bundle_of(chosen: Mix, supply: NotesBySlot) -> NotesBySlot {
  require every slot in 0..slot_count { chosen[slot] <= supply[slot].count }
  claim every slot in 0..slot_count {
    result[slot].denomination == supply[slot].denomination and result[slot].count == chosen[slot]
  }

  claim every amount: Amount {
    if is_permitted(chosen, supply, amount, 50) { makes(result, amount) }
  }

  by_slot(slot => Notes { ..supply[slot], count: chosen[slot] })
}

// ## Terms for the claims

pub spec fn held_in(reservations: Reservations, slot: Slot) -> Int {
  reservations.values().sum(each => each.bundle[slot].count)
}

spec fn held_for_others(reservations: Reservations, id: OrderId, slot: Slot) -> Int {
  held_in(reservations, slot) - (reservations.get(id)?.bundle[slot].count else 0)
}

// The notes that this order may have, which are all that no other order holds.
pub spec fn free_for(id: OrderId, cassettes: Cassettes, reservations: Reservations) -> NotesBySlot {
  by_slot(slot => {
    left = cassettes[slot].count_in(:cassette)
    Notes {
      denomination: cassettes[slot].denomination,
      count: min(max(left - held_for_others(reservations, id, slot), 0), left),
    }
  })
}

// Each holds a permitted mix for its amount. Those notes are in the cassettes, and none is held
// twice.
pub spec fn are_backed(reservations: Reservations, cassettes: Cassettes, cycle: u32) -> Bool {
  (every _, each in reservations { each.cycle == cycle and is_whole(each, cassettes) })
    and every slot in 0..slot_count {
      held_in(reservations, slot) <= cassettes[slot].count_in(:cassette)
    }
}

spec fn is_whole(reservation: Reservation, cassettes: Cassettes) -> Bool {
  makes(reservation.bundle, reservation.amount) and every slot in 0..slot_count {
    reservation.bundle[slot].denomination == cassettes[slot].denomination
  }
}

pub spec fn makes(bundle: NotesBySlot, amount: Amount) -> Bool {
  bundle.sum(notes => notes.count * notes.denomination) == amount
    and bundle.sum(notes => notes.count) <= 50
}
