// What every saved change is proved to do, whichever request made it. None of this is run.
import ./cassette { Place, all_moved, is_clear, notes_in, only_move_onward, value_in }
import ./counting { can_pay, picked_best_mix, prefers_free_notes }
import ./machine { Machine }
import ./mix { Mix, is_best, is_payable }
import ./money { Amount, Slot }
import ./order { Fate, Order, OrderId }
import ./reservations { free_for, held_in, makes }
import ./state { State }

// A change may begin by expiring reservations. The rest of it keeps all the promises.
pub spec fn are_kept_by_change(before: State, after: State) -> Bool {
  any between: State {
    only_expires(before, between) and are_all_kept(between, after)
  }
}

pub spec fn are_all_kept(before: State, after: State) -> Bool {
  fates_only_advance(before, after)
    and pays_only_stacked_orders(before, after)
    and taken_means_paid(before, after)
    and notes_go_where_the_fate_says(before.machine, after.machine)
    and (any purged: Slot? { idle_notes_stay_put(before.machine, after.machine, purged) })
    and unpaid_means_nothing_got_out(before, after)
    and deadline_stays_fixed(before.machine, after.machine)
    and refuses_only_the_unpayable(before, after)
    and runs_out_honestly(before, after)
    and new_orders_are_as_counted(before, after)
    and held_notes_go_to_no_other_order(before, after)
    and spares_scarce_notes(before, after)
    and lifetimes_stay_fixed(before.machine, after.machine)
    and breaks_only_the_unpayable(before, after)
    and notes_stay_on_the_books(before, after)
    and closed_cycles_never_change(before, after)
}

// An order is never forgotten, and only takes the steps below.
pub spec fn fates_only_advance(before: State, after: State) -> Bool {
  is_count = just_counted(before, after) is not none
  every id: OrderId {
    if before.recorded(id) is some(was) {
      after.recorded(id) is some(now) and may_follow(was, now, is_count)
    }
  }
}

// The life of an order, apart from the one step in `only_expires`. Its fate never goes back, or
// leaves a final one. This doesn't use Fate's `can_become`, which the code does.
spec fn may_follow(was: Order, now: Order, is_count: Bool) -> Bool {
  keeps_the_rest = now == Order { ..was, fate: now.fate }
  match (was.fate, now.fate) {
    // As it gets a new mix or is counted, its bundle and its cycle may change.
    (:reserved, :reserved | :stacked | :ran_out | :jammed | :power_lost) =>
      now.id == was.id and now.amount == was.amount

    // A count may give it a new mix before breaking it.
    (:reserved, :broken) if is_count =>
      now == Order { ..was, fate: :broken, bundle: now.bundle } and makes(now.bundle, now.amount)

    (:reserved, :canceled | :broken) => keeps_the_rest
    (:stacked, :presented | :canceled | :jammed | :power_lost | :uncertain) => keeps_the_rest
    (:presented, :taken | :retracted | :uncollected | :uncertain) => keeps_the_rest
    else => now == was
  }
}

// Money only comes out as a stacked order becomes presented, and then it's that order's amount.
// With fates_only_advance, that happens at most once for each order.
pub spec fn pays_only_stacked_orders(before: State, after: State) -> Bool {
  if before.machine.latest is some(order)
      and order.fate is :stacked
      and after.recorded(order.id)?.fate is some(:presented) {
    value_let_out(after) == value_let_out(before) + order.amount
  } else {
    value_let_out(after) <= value_let_out(before)
  }
}

// The customer gains an order's amount as it becomes taken, and gains nothing at any other time.
pub spec fn taken_means_paid(before: State, after: State) -> Bool {
  gain =
    value_in(after.machine.cassettes, :customer) - value_in(before.machine.cassettes, :customer)
  if after.machine.latest is some(order)
      and order.fate is :taken
      and before.recorded(order.id)?.fate is not some(:taken) {
    gain == order.amount
  } else {
    gain == 0 or (gain < 0 and after.machine.cycle != before.machine.cycle)
  }
}

// An open order's notes move all together, to where its fate says, and no other note moves. This is
// written from PROTOCOL.md, and doesn't use Fate's `place` or `can_become`, which the code does.
pub spec fn notes_go_where_the_fate_says(before: Machine, after: Machine) -> Bool {
  order = before.open_order() else return true
  later = after.latest else return false
  if later != Order { ..order, fate: later.fate } or after.cycle != before.cycle { return false }
  (was, now) = (before.cassettes, after.cassettes)
  match (order.fate, later.fate) {
    (:stacked, :stacked) | (:presented, :presented) => now == was
    (:stacked, :presented) => all_moved(was, now, :stacker, :shutter)
    (:stacked, :canceled) => all_moved(was, now, :stacker, :reject_bin)
    (:stacked, :jammed) => now == was and after.is_jammed
    (:stacked, :power_lost) => now == was and not after.has_power
    (:stacked, :uncertain) => all_moved(was, now, :stacker, :uncertain) and is_stopped(after)
    (:presented, :taken) => all_moved(was, now, :shutter, :customer)
    (:presented, :retracted | :uncollected) => all_moved(was, now, :shutter, :retract_bin)
    (:presented, :uncertain) => all_moved(was, now, :shutter, :uncertain) and is_stopped(after)
    else => false
  }
}

// Notes move only as an order is counted or is open, with two exceptions. One is a purge, whose
// slot is `purged`. The other is what a stop left in the stacker, which goes to the reject bin so
// that it can't come out with a later bundle.
pub spec fn idle_notes_stay_put(before: Machine, after: Machine, purged: Slot?) -> Bool {
  if purged is some(slot) { return only_purges(slot, before, after) }
  (was, now) = (before.cassettes, after.cassettes)
  if before.open_order() is none and after.latest == before.latest and after.cycle == before.cycle {
    now == was or all_moved(was, now, :stacker, :reject_bin)
  } else {
    true
  }
}

// The reject bin gains just what this slot's cassette loses, and nothing else in the machine
// changes.
spec fn only_purges(slot: Slot, before: Machine, after: Machine) -> Bool {
  (was, now) = (before.cassettes[slot], after.cassettes[slot])
  moved = was.count_in(:cassette) - now.count_in(:cassette)
  moved >= 0
    and now.count_in(:reject_bin) == was.count_in(:reject_bin) + moved
    and (every place: Place {
      place is :cassette | :reject_bin or now.count_in(place) == was.count_in(place)
    })
    and (every other in 0..4 {
      other == slot or after.cassettes[other] == before.cassettes[other]
    })
    and identical(after.reservations, before.reservations)
    and after.differs_only_in_notes_and_holds(before)
}

// A bank gives the money back when an order ends unpaid, so the customer mustn't have it too. As an
// order ends that way, nothing is left at the shutter, and the customer has gained nothing.
// Whatever was at the shutter is in the retract bin, and no note of a counted bundle is uncertain.
// An order that ends without ever being counted had no notes to let out.
pub spec fn unpaid_means_nothing_got_out(before: State, after: State) -> Bool {
  (was, now) = (before.machine.cassettes, after.machine.cassettes)
  every id: OrderId {
    if after.recorded(id) is some(order)
        and says_unpaid(order.fate)
        and before.recorded(id) != order
        and (after.machine.latest == order or not is_uncounted(before, id)) {
      is_clear(now, :shutter) and every slot in 0..4 {
        now[slot].count_in(:customer) == was[slot].count_in(:customer)
          and now[slot].count_in(:retract_bin)
            == was[slot].count_in(:retract_bin) + was[slot].count_in(:shutter)
          and (is_uncounted(before, id)
            or now[slot].count_in(:uncertain) == was[slot].count_in(:uncertain))
      }
    }
  }
}

// A presented bundle keeps its deadline.
pub spec fn deadline_stays_fixed(before: Machine, after: Machine) -> Bool {
  before.latest?.fate is not some(:presented) or after.collect_by == before.collect_by
}

// Before its deadline a bundle is never called uncollected. From then on it can't be taken, and the
// next change ends its order. This one needs the time, so it's claimed by the methods that have it.
pub spec fn deadlines_are_kept(before: Machine, after: Machine, now: Moment) -> Bool {
  if before.latest?.fate is not some(:presented) { return true }
  if before.collect_by is some(deadline) and now >= deadline {
    after.latest?.fate is some(:uncollected | :uncertain)
  } else {
    after.latest?.fate is not some(:uncollected)
  }
}

// A new order is unpayable exactly when no permitted mix of the notes in the cassettes makes it,
// held notes included. Then nothing moves, and its bundle is empty.
pub spec fn refuses_only_the_unpayable(before: State, after: State) -> Bool {
  every id: OrderId {
    if before.recorded(id) is none and after.recorded(id) is some(order) {
      (order.fate is :unpayable) == not can_pay(before.machine.cassettes, order.amount)
        and (order.fate is not :unpayable
          or (after.machine.cassettes == before.machine.cassettes
            and order.bundle.all(notes => notes.count == 0)))
    }
  }
}

// An order only runs out if no permitted mix of the notes that are left free makes it, and without
// a fault a payable one can't fail in any way.
pub spec fn runs_out_honestly(before: State, after: State) -> Bool {
  order = just_counted(before, after) else return true
  free = free_for(order.id, after.machine.cassettes, after.machine.reservations)
  (order.fate is not :ran_out or not is_payable(free, order.amount, 50))
    and (order.fate is :stacked | :unpayable or not before.machine.faults.armed.is_empty())
}

// An order comes into being, or stops being reserved, in one of two ways. Either it's counted, in
// the current cycle and with no other order open. Then its bundle is what's in the stacker, and no
// note has come within the customer's reach. Or else it has a fate that needs no count.
pub spec fn new_orders_are_as_counted(before: State, after: State) -> Bool {
  every id: OrderId {
    if is_uncounted(before, id) and after.recorded(id) is some(order) {
      order.id == id
        and if after.machine.latest == order {
          before.machine.open_order() is none
            and order.fate is :stacked | :unpayable | :ran_out | :jammed | :power_lost
            and order.cycle == before.machine.cycle
            and order.cycle == after.machine.cycle
            and order.bundle == notes_in(after.machine.cassettes, :stacker)
            and is_clear(after.machine.cassettes, :shutter)
            and notes_in(after.machine.cassettes, :customer)
              == notes_in(before.machine.cassettes, :customer)
        } else if before.recorded(id) is none {
          order.cycle == before.machine.cycle
            and after.machine.cassettes == before.machine.cassettes
            and (order.fate is :unpayable or after.machine.reservations.has(id))
        } else {
          order.fate is :canceled | :broken or after.machine.reservations.has(id)
        }
    }
  }
}

pub spec fn held_notes_go_to_no_other_order(before: State, after: State) -> Bool {
  order = just_counted(before, after) else return true
  respects_holds(order.id, order.amount, before.machine, after.machine)
}

// Whatever faults strike, a count stacks no note that's still held. Nor does it stack one that was
// held for another order, unless faults have left too few of the others to make its amount.
pub spec fn respects_holds(id: OrderId, amount: Amount, before: Machine, after: Machine) -> Bool {
  (was, now) = (before.cassettes, after.cassettes)
  prefers_free_notes(was, now, amount, free_for(id, was, before.reservations))
    and every slot in 0..4 {
      now[slot].count_in(:stacker) + held_in(after.reservations, slot)
        <= was[slot].count_in(:cassette)
    }
}

// A new order's bundle is the mix of the free notes that best spares scarce ones, unless it's
// counted while a fault is armed.
pub spec fn spares_scarce_notes(before: State, after: State) -> Bool {
  (was, now) = (before.machine, after.machine)
  every id: OrderId {
    if before.recorded(id) is none and after.recorded(id) is some(order) {
      free = free_for(id, was.cassettes, was.reservations)
      match order.fate {
        :reserved => any mix: Mix {
          is_best(mix, free, order.amount, 50)
            and every slot in 0..4 { order.bundle[slot].count == mix[slot] }
        }
        :stacked if was.faults.armed.is_empty() =>
          picked_best_mix(was.cassettes, now.cassettes, free, order.amount)
        else => true
      }
    }
  }
}

// A reservation is only broken if no permitted mix of the notes that are left free makes it.
pub spec fn breaks_only_the_unpayable(before: State, after: State) -> Bool {
  every id: OrderId {
    if before.machine.reservations.get(id) is some(reservation)
        and after.recorded(id)?.fate is some(:broken) {
      not is_payable(
        free_for(id, after.machine.cassettes, after.machine.reservations),
        reservation.amount,
        50,
      )
    }
  }
}

// A reservation keeps its deadline, even if it's given a new mix.
pub spec fn lifetimes_stay_fixed(before: Machine, after: Machine) -> Bool {
  every id: OrderId {
    if before.reservations.get(id) is some(was) and after.reservations.get(id) is some(now) {
      now.expires_at == was.expires_at
    }
  }
}

// Some reserved orders may have become expired, and nothing else has changed.
pub spec fn only_expires(before: State, after: State) -> Bool {
  changes_only_holds(before.machine, after.machine)
    and (every cycle: u32 { after.counters_of(cycle) == before.counters_of(cycle) })
    and every id: OrderId {
      if before.machine.reservations.has(id) and not after.machine.reservations.has(id) {
        before.recorded(id) is some(was) and after.recorded(id) == Order { ..was, fate: :expired }
      } else {
        after.recorded(id) == before.recorded(id)
          and after.machine.reservations.get(id) == before.machine.reservations.get(id)
      }
    }
}

pub spec fn changes_only_holds(before: Machine, after: Machine) -> Bool {
  after.cassettes == before.cassettes and after.differs_only_in_notes_and_holds(before)
}

// Within a cycle, notes only move onward. The next one begins with every note in its cassette, and
// with no bundle left behind. The cycle that it closes keeps the counters that it ended with.
pub spec fn notes_stay_on_the_books(before: State, after: State) -> Bool {
  (was, now) = (before.machine, after.machine)
  if now.cycle == was.cycle {
    only_move_onward(was.cassettes, now.cassettes)
  } else {
    now.cycle == was.cycle + 1
      and is_clear(was.cassettes, :stacker)
      and is_clear(was.cassettes, :shutter)
      and after.counters_of(was.cycle) == was.cassettes
      and now.cassettes.all(each => each.count_in(:cassette) == each.loaded)
  }
}

// Only the current cycle's counters change, and none appear for a cycle that hasn't begun.
pub spec fn closed_cycles_never_change(before: State, after: State) -> Bool {
  every cycle: u32 {
    cycle == before.machine.cycle
      or cycle == after.machine.cycle
      or after.counters_of(cycle) == before.counters_of(cycle)
  }
}

// The fates that PROTOCOL.md marks "no" under Paid.
spec fn says_unpaid(fate: Fate) -> Bool {
  fate is not :reserved | :stacked | :presented | :taken | :uncertain
}

spec fn is_uncounted(state: State, id: OrderId) -> Bool {
  state.recorded(id) is none or state.machine.reservations.has(id)
}

// The order that this change counted, whether it was new or reserved.
spec fn just_counted(before: State, after: State) -> Order? {
  if after.machine.latest is some(order) and is_uncounted(before, order.id) { order } else { none }
}

spec fn is_stopped(machine: Machine) -> Bool { machine.is_jammed or not machine.has_power }

spec fn value_let_out(state: State) -> Int {
  value_in(state.machine.cassettes, :shutter) + value_in(state.machine.cassettes, :customer)
}
