// The notes that are held for reserved orders. A held note stays in its cassette.
import ./cassette { Cassettes, notes_in }
import ./mix { Mix, is_payable, is_permitted, max_bundle_size }
import ./money { Amount, Notes, NotesBySlot, Slot, by_slot, slot_count }
import ./order { Fate, Order, OrderId }

pub const max_reservations = 255

pub data Reservation { amount: Amount, cycle: u32, bundle: NotesBySlot, expires_at: Moment? }

pub fn Reservation.as_order(self, id: OrderId, fate: Fate) -> Order {
  Order { id, amount: @amount, fate, cycle: @cycle, bundle: @bundle }
}

pub fn Reservation.mix(self) -> Mix {
  proved require makes(@bundle, @amount)
  claim every slot in 0..slot_count { result[slot] == @bundle[slot].count }
  claim is_permitted(result, @bundle, @amount, 50)

  by_slot(slot => @bundle[slot].count)
}

pub fn Reservation.has_lapsed(self, now: Moment) -> Bool {
  @expires_at is some(deadline) and now >= deadline
}

// Oldest first.
pub type Reservations = Map<OrderId, Reservation>

// Frees an order's notes, and returns its reservation if it had one. The others keep their order.
pub fn release(edit reservations: Reservations, id: OrderId) -> Reservation? {
  claim result == (old reservations).get(id)
  claim reservations.size <= (old reservations).size
  claim if result is none { identical(reservations, old reservations) }
  claim every other: OrderId {
    reservations.get(other) == if other == id { none } else { (old reservations).get(other) }
  }

  claim every slot in 0..slot_count {
    held_in(reservations, slot) == held_for_others(old reservations, id, slot)
  }

  released = copy try reservations.get(id)
  reservations.retain((other, _) => other != id)
  released
}

// How many notes are held in each slot.
pub type Held = [Size; slot_count]

pub fn held_by(reservations: Reservations) -> Held {
  claim every slot in 0..slot_count { result[slot] == held_in(reservations, slot) }

  all = reservations.values()
  by_slot(slot => all.sum(each => each.bundle[slot].count))
}

// During a count, a fault can leave a cassette with fewer notes than are held.
pub fn free_notes(cassettes: Cassettes, held: Held) -> NotesBySlot {
  by_slot(slot => Notes {
    denomination: cassettes[slot].denomination,
    count: max(cassettes[slot].count_in(:cassette) - held[slot], 0),
  })
}

pub fn bundle_of(chosen: Mix, supply: NotesBySlot) -> NotesBySlot {
  require every slot in 0..slot_count { chosen[slot] <= supply[slot].count }
  claim every slot in 0..slot_count {
    result[slot].denomination == supply[slot].denomination and result[slot].count == chosen[slot]
  }

  claim every amount: Amount {
    if is_permitted(chosen, supply, amount, 50) { makes(result, amount) }
  }

  by_slot(slot => Notes { ..supply[slot], count: chosen[slot] })
}

// ## After faults or a load

// Oldest first, each reservation keeps its mix if the cassettes have it, and then each of the rest
// holds the cheapest mix of the free notes. Those for which there's none are left in `mixless`, and
// any that were there already are among the rest. No mix is kept from an earlier cycle, since those
// cassettes are gone. `by_age` has them all, as they were when the count or the load began.
pub fn settle(
  edit reservations: Reservations,
  edit mixless: Reservations,
  by_age: Reservations,
  cassettes: Cassettes,
  cycle: u32,
) {
  proved require every id: OrderId { is_in_just_one(id, by_age, reservations, mixless) }
  proved require every _, each in reservations { each.cycle != cycle or is_whole(each, cassettes) }
  claim never panics
  claim are_backed(reservations, cassettes, cycle)
  claim reservations.size <= max(by_age.size, (old reservations).size)
  claim every id: OrderId { is_in_just_one(id, by_age, reservations, mixless) }
  claim every id, each in mixless {
    (old reservations).get(id) == each or (old mixless).get(id) == each
  }

  claim cannot_be_paid(mixless, free_notes(cassettes, held_by(reservations)))
  claim if are_backed(old reservations, cassettes, cycle) and (old mixless).is_empty() {
    identical(reservations, old reservations) and mixless.is_empty()
  }

  // Usually nothing has touched the held notes.
  var free = notes_in(cassettes, :cassette)
  held = held_by(reservations)
  if mixless.is_empty()
      and reservations.all((_, each) => each.cycle == cycle)
      and every slot in 0..slot_count { held[slot] <= free[slot].count } {
    return
  }

  var intact = Reservations()
  for id, each in reservations {
    invariant every slot in 0..slot_count {
      free[slot].denomination == cassettes[slot].denomination
        and free[slot].count + held_in(intact, slot) == cassettes[slot].count_in(:cassette)
    }

    invariant every key, kept in intact {
      not _rest.has(key) and reservations.get(key) == kept and kept.cycle == cycle
    }

    if each.cycle == cycle and has_all(free, each.bundle) {
      free = without(free, each.bundle)
      intact[id] = each
    }
  }

  var settled = Reservations(), left_out = Reservations()
  for id, _ in by_age {
    invariant every slot in 0..slot_count {
      free[slot].denomination == cassettes[slot].denomination
        and free[slot].count + held_in(intact, slot) + held_in(settled, slot)
          == cassettes[slot].count_in(:cassette)
    }

    invariant every key, kept in intact {
      _rest.has(key) and reservations.get(key) == kept and kept.cycle == cycle
    }

    invariant cannot_be_paid(left_out, free)
    invariant every key: OrderId {
      if _rest.has(key) {
        not settled.has(key) and not left_out.has(key)
      } else {
        is_in_just_one(key, by_age, settled, left_out)
      }
    }

    each = reservations.get(id) else mixless[id]
    if intact.swap_remove(id) is some(kept) {
      settled[id] = kept
    } else if cheapest_bundle(free, each.amount) is some(bundle) {
      free = without(free, bundle)
      settled[id] = Reservation { ..each, cycle, bundle }
    } else {
      left_out[id] = each
    }
  }

  reservations = settled
  mixless = left_out
}

fn cheapest_bundle(free: NotesBySlot, amount: Amount) -> NotesBySlot? {
  claim never panics
  claim (result is not none) == is_payable(free, amount, 50)
  claim if result is some(bundle) {
    makes(bundle, amount) and every slot in 0..slot_count {
      bundle[slot].denomination == free[slot].denomination
        and bundle[slot].count <= free[slot].count
    }
  }

  bundle_of(try mix.choose(free, u32(amount), max_bundle_size), free)
}

fn has_all(supply: NotesBySlot, bundle: NotesBySlot) -> Bool {
  [0, 1, 2, 3].all(slot => bundle[slot].count <= supply[slot].count)
}

fn without(supply: NotesBySlot, bundle: NotesBySlot) -> NotesBySlot {
  proved require has_all(supply, bundle)
  claim never panics

  by_slot(slot => Notes { ..supply[slot], count: supply[slot].count - bundle[slot].count })
}

// ## Terms for the claims

pub spec fn held_in(reservations: Reservations, slot: Slot) -> Int {
  reservations.values().sum(each => each.bundle[slot].count)
}

spec fn held_for_others(reservations: Reservations, id: OrderId, slot: Slot) -> Int {
  held_in(reservations, slot) - (reservations.get(id)?.bundle[slot].count else 0)
}

// The notes that this order may have, which are all that no other order holds.
pub spec fn free_for(id: OrderId, cassettes: Cassettes, reservations: Reservations) -> NotesBySlot {
  by_slot(slot => {
    left = cassettes[slot].count_in(:cassette)
    Notes {
      denomination: cassettes[slot].denomination,
      count: min(max(left - held_for_others(reservations, id, slot), 0), left),
    }
  })
}

// Each holds a permitted mix for its amount. Those notes are in the cassettes, and none is held
// twice.
pub spec fn are_backed(reservations: Reservations, cassettes: Cassettes, cycle: u32) -> Bool {
  (every _, each in reservations { each.cycle == cycle and is_whole(each, cassettes) })
    and every slot in 0..slot_count {
      held_in(reservations, slot) <= cassettes[slot].count_in(:cassette)
    }
}

spec fn is_whole(reservation: Reservation, cassettes: Cassettes) -> Bool {
  makes(reservation.bundle, reservation.amount) and every slot in 0..slot_count {
    reservation.bundle[slot].denomination == cassettes[slot].denomination
  }
}

pub spec fn makes(bundle: NotesBySlot, amount: Amount) -> Bool {
  bundle.sum(notes => notes.count * notes.denomination) == amount
    and bundle.sum(notes => notes.count) <= 50
}

pub spec fn cannot_be_paid(broken: Reservations, free: NotesBySlot) -> Bool {
  every _, each in broken { not is_payable(free, each.amount, 50) }
}

// A reservation either has a mix or has none, and it keeps its amount and its deadline. None is
// lost or made up.
pub spec fn is_in_just_one(
  id: OrderId,
  before: Reservations,
  holding: Reservations,
  mixless: Reservations,
) -> Bool {
  was = before.get(id) else return not holding.has(id) and not mixless.has(id)
  now = (holding.get(id) else mixless.get(id)) else return false
  now.amount == was.amount
    and now.expires_at == was.expires_at
    and holding.has(id) != mixless.has(id)
}
