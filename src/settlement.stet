// Decides which notes each reservation holds, after faults or a load may have taken some away.
part of reservations

const no_notes: NotesBySlot = [Notes {}; slot_count]

// The reservations during one count or load. A count may settle them several times.
pub type Settlement {
  // All of them, oldest first. One that has no mix keeps its place, but holds no notes.
  pub readonly reservations: Reservations,

  // Those that have no mix, as they were when they last had one.
  pub readonly mixless: Reservations = Map(),
}
  claim every id, last in @mixless {
    @reservations.get(id) == Reservation { ..last, bundle: no_notes }
  }

pub fn Settlement.new(take reservations: Reservations) -> Settlement { Settlement { reservations } }

pub fn Settlement.held(self) -> Held { held_by(@reservations) }

// Every reservation that can keep its mix does so, before any looks for a new one.
pub fn Settlement.settle(edit self, cassettes: Cassettes, cycle: u32) {
  proved require @has_whole_mixes(cassettes, cycle)
  claim never panics
  claim @is_backed(cassettes, cycle)
  claim differ_only_in_mixes(old @reservations, @reservations)
  claim every id, each in @mixless { (old self).last_mix(id) == each }
  claim cannot_be_paid(@mixless, free_notes(cassettes, @held()))
  claim if are_backed(old @reservations, cassettes, cycle) and (old @mixless).is_empty() {
    identical(self, old self)
  }

  @give_up_missing_mixes(cassettes, cycle)
  if not @mixless.is_empty() { @find_new_mixes(cassettes, cycle) }
}

// Oldest first, each keeps its mix if the cassettes have it, beyond what older ones kept.
fn Settlement.give_up_missing_mixes(edit self, cassettes: Cassettes, cycle: u32) {
  proved require @has_whole_mixes(cassettes, cycle)
  claim never panics
  claim @is_backed(cassettes, cycle)
  claim differ_only_in_mixes(old @reservations, @reservations)
  claim every id, each in @mixless { (old self).last_mix(id) == each }
  claim if are_backed(old @reservations, cassettes, cycle) { identical(self, old self) }

  // The prover can't follow the sum over `_rest` if the loop edits the map that it's reading.
  unsettled = copy @reservations
  var free = notes_in(cassettes, :cassette)
  for id, each in unsettled {
    invariant every slot in 0..slot_count {
      free[slot].denomination == cassettes[slot].denomination
        and free[slot].count
            + held_in(@reservations, slot)
            - _rest.entry_list().sum(entry => entry.value.bundle[slot].count)
          == cassettes[slot].count_in(:cassette)
    }

    invariant every key, later in _rest { @reservations.get(key) == later }
    invariant every key, kept in @reservations {
      _rest.has(key) or @mixless.has(key) or (kept.cycle == cycle and is_whole(kept, cassettes))
    }

    invariant differ_only_in_mixes(old @reservations, @reservations)
    invariant every key, last in @mixless {
      (old self).last_mix(key) == last
        and @reservations.get(key) == Reservation { ..last, bundle: no_notes }
    }

    invariant every key, _ in old @mixless { @mixless.has(key) }
    invariant if are_backed(old @reservations, cassettes, cycle) { identical(self, old self) }

    if @mixless.has(id) { continue }

    // If the cassettes have all the held notes, they have this mix, so nothing changes.
    prove every slot in 0..slot_count {
      if held_in(@reservations, slot) <= cassettes[slot].count_in(:cassette) {
        each.bundle[slot].count <= free[slot].count
      }
    }

    prove if are_backed(old @reservations, cassettes, cycle) { has_all(free, each.bundle) }
    if has_all(free, each.bundle) {
      free = without(free, each.bundle)
    } else {
      @mixless[id] = each
      @reservations[id].bundle = no_notes
    }
  }
}

// Oldest first, each that has no mix holds the cheapest mix of the free notes, if there is one.
fn Settlement.find_new_mixes(edit self, cassettes: Cassettes, cycle: u32) {
  proved require @is_backed(cassettes, cycle)
  claim never panics
  claim @is_backed(cassettes, cycle)
  claim differ_only_in_mixes(old @reservations, @reservations)
  claim every id, each in @mixless { (old @mixless).get(id) == each }
  claim cannot_be_paid(@mixless, free_notes(cassettes, @held()))

  var free = free_notes(cassettes, @held())
  for id, edit each in @reservations {
    invariant every slot in 0..slot_count {
      free[slot].denomination == cassettes[slot].denomination
        and free[slot].count + held_in(@reservations, slot) == cassettes[slot].count_in(:cassette)
    }

    invariant every key, later in _rest { @reservations.get(key) == later }
    invariant every key, kept in @reservations {
      @mixless.has(key) or (kept.cycle == cycle and is_whole(kept, cassettes))
    }

    invariant differ_only_in_mixes(old @reservations, @reservations)
    invariant every key, last in @mixless {
      (old @mixless).get(key) == last
        and @reservations.get(key) == Reservation { ..last, bundle: no_notes }
    }

    invariant every key, last in @mixless {
      _rest.has(key) or not is_payable(free, last.amount, 50)
    }

    if @mixless.has(id) and cheapest_bundle(free, each.amount) is some(bundle) {
      free = without(free, bundle)
      each = Reservation { ..each, cycle, bundle }
      @mixless.swap_remove(id)
    }
  }
}

pub data Outcome { standing: Reservations, broken: Reservations }

// Those that still have no mix are broken.
pub fn Settlement.finish(take self) -> Outcome {
  claim never panics
  claim identical(result.broken, old @mixless)
  claim result.standing.size <= (old @reservations).size
  claim every id: OrderId {
    result.standing.get(id)
      == if result.broken.has(id) { none } else { (old @reservations).get(id) }
  }

  claim every slot in 0..slot_count {
    held_in(result.standing, slot) == held_in(old @reservations, slot)
  }

  claim if result.broken.is_empty() { identical(result.standing, old @reservations) }

  // These two follow from the above, but they shorten the callers' proofs.
  claim every id, each in result.standing {
    not result.broken.has(id) and (old @reservations).get(id) == each
  }

  claim every id: OrderId {
    is_in_just_one(id, old @reservations, result.standing, result.broken)
  }

  Settlement { reservations, mixless } = take self
  var standing = reservations
  if not mixless.is_empty() { standing.retain((id, _) => not mixless.has(id)) }
  Outcome { standing, broken: mixless }
}

// After a load, no reservation has a mix to keep, since its cassettes are gone.
pub fn settle_after_load(
  take reservations: Reservations,
  cassettes: Cassettes,
  cycle: u32,
) -> Outcome {
  var emptied = copy reservations
  for _, edit each in emptied { each.bundle = no_notes }
  var settlement = Settlement { reservations: emptied, mixless: reservations }
  settlement.find_new_mixes(cassettes, cycle)
  settlement.finish()
}

fn cheapest_bundle(free: NotesBySlot, amount: Amount) -> NotesBySlot? {
  claim never panics
  claim (result is not none) == is_payable(free, amount, 50)
  claim if result is some(bundle) {
    makes(bundle, amount) and every slot in 0..slot_count {
      bundle[slot].denomination == free[slot].denomination
        and bundle[slot].count <= free[slot].count
    }
  }

  bundle_of(try mix.choose(free, u32(amount), max_bundle_size), free)
}

fn has_all(supply: NotesBySlot, bundle: NotesBySlot) -> Bool {
  [0, 1, 2, 3].all(slot => bundle[slot].count <= supply[slot].count)
}

fn without(supply: NotesBySlot, bundle: NotesBySlot) -> NotesBySlot {
  proved require has_all(supply, bundle)
  claim never panics

  by_slot(slot => Notes { ..supply[slot], count: supply[slot].count - bundle[slot].count })
}

// ## Terms for the claims

// Each mix is of this cycle's denominations, and makes its amount.
spec fn Settlement.has_whole_mixes(self, cassettes: Cassettes, cycle: u32) -> Bool {
  every id, each in @reservations {
    @mixless.has(id) or (each.cycle == cycle and is_whole(each, cassettes))
  }
}

// Like `are_backed`, for those that have a mix.
pub spec fn Settlement.is_backed(self, cassettes: Cassettes, cycle: u32) -> Bool {
  @has_whole_mixes(cassettes, cycle) and every slot in 0..slot_count {
    held_in(@reservations, slot) <= cassettes[slot].count_in(:cassette)
  }
}

// The reservation with the mix that it holds, or last held.
spec fn Settlement.last_mix(self, id: OrderId) -> Reservation? {
  @mixless.get(id) else @reservations.get(id)
}

pub spec fn cannot_be_paid(reservations: Reservations, free: NotesBySlot) -> Bool {
  every _, each in reservations { not is_payable(free, each.amount, 50) }
}

// They're the same orders, with the same amounts and deadlines.
pub spec fn differ_only_in_mixes(before: Reservations, after: Reservations) -> Bool {
  after.size == before.size
    and (every id: OrderId { after.has(id) == before.has(id) })
    and keep_their_terms(before, after)
}

// Each one in `after` has the amount and the deadline that it had before.
pub spec fn keep_their_terms(before: Reservations, after: Reservations) -> Bool {
  every id, now in after {
    before.get(id) is some(was) and now.amount == was.amount and now.expires_at == was.expires_at
  }
}

// A reservation either stands or is broken, and not both. None is lost or made up.
pub spec fn is_in_just_one(
  id: OrderId,
  before: Reservations,
  standing: Reservations,
  broken: Reservations,
) -> Bool {
  if before.has(id) {
    standing.has(id) != broken.has(id)
  } else {
    not standing.has(id) and not broken.has(id)
  }
}
