// The notes that are held for reserved orders. A held note stays in its cassette.
import ./cassette { Cassettes, notes_in }
import ./mix { Mix, max_bundle_size }
import ./money { Amount, Notes, NotesBySlot, by_slot, slot_count }
import ./order { Fate, Order, OrderId }

pub const max_reservations = 255

pub data Reservation { amount: Amount, cycle: u32, bundle: NotesBySlot, expires_at: Moment? }

pub fn Reservation.as_order(self, id: OrderId, fate: Fate) -> Order {
  Order { id, amount: @amount, fate, cycle: @cycle, bundle: @bundle }
}

pub fn Reservation.mix(self) -> Mix { by_slot(slot => @bundle[slot].count) }

pub fn Reservation.has_lapsed(self, now: Moment) -> Bool {
  @expires_at is some(deadline) and now >= deadline
}

// Oldest first.
pub type Reservations = Map<OrderId, Reservation>

// Frees an order's notes, and returns its reservation if it had one. The others keep their order.
pub fn release(edit reservations: Reservations, id: OrderId) -> Reservation? {
  released = copy try reservations.get(id)
  reservations.retain((other, _) => other != id)
  released
}

// How many notes are held in each slot.
pub type Held = [Size; slot_count]

pub fn held_by(reservations: Reservations) -> Held {
  all = reservations.values()
  by_slot(slot => all.sum(each => each.bundle[slot].count))
}

// During a count, a fault can leave a cassette with fewer notes than are held.
pub fn free_notes(cassettes: Cassettes, held: Held) -> NotesBySlot {
  by_slot(slot => Notes {
    denomination: cassettes[slot].denomination,
    count: max(cassettes[slot].count_in(:cassette) - held[slot], 0),
  })
}

pub fn bundle_of(chosen: Mix, cassettes: Cassettes) -> NotesBySlot {
  by_slot(slot => Notes { denomination: cassettes[slot].denomination, count: chosen[slot] })
}

// ## After a count or a load

// Oldest first, each reservation keeps its mix if the cassettes have it, and then each of the rest
// holds the cheapest mix of the free notes. Removes and returns those for which there's none. No
// mix is kept from an earlier cycle, since those cassettes are gone.
pub fn settle(edit reservations: Reservations, cassettes: Cassettes, cycle: u32) -> Reservations {
  var free = notes_in(cassettes, :cassette), intact = Reservations()
  for id, each in reservations {
    if each.cycle == cycle and has_all(free, each.bundle) {
      free = without(free, each.bundle)
      intact[id] = each
    }
  }

  var settled = Reservations(), broken = Reservations()
  for id, each in reservations {
    if intact.swap_remove(id) is some(kept) {
      settled[id] = kept
    } else if mix.choose(free, u32(each.amount), max_bundle_size) is some(chosen) {
      bundle = bundle_of(chosen, cassettes)
      free = without(free, bundle)
      settled[id] = Reservation { ..each, cycle, bundle }
    } else {
      broken[id] = each
    }
  }

  reservations = settled
  broken
}

fn has_all(supply: NotesBySlot, bundle: NotesBySlot) -> Bool {
  every slot in 0..slot_count { bundle[slot].count <= supply[slot].count }
}

fn without(supply: NotesBySlot, bundle: NotesBySlot) -> NotesBySlot {
  by_slot(slot => Notes { ..supply[slot], count: supply[slot].count - bundle[slot].count })
}
