// What every saved change is proved to do, whichever request made it. None of this is run.
import ./cassette { is_clear, notes_in, only_move_onward, value_in }
import ./counting { can_pay, picked_best_mix }
import ./order { Order, OrderId }
import ./state { State }

// An order is never forgotten. Only its fate changes, and that never goes back or leaves a final
// one.
pub spec fn fates_only_advance(before: State, after: State) -> Bool {
  every id: OrderId {
    if before.recorded(id) is some(was) {
      after.recorded(id) is some(now)
        and now == Order { ..was, fate: now.fate }
        and (now.fate == was.fate
          or was.fate is :stacked
          or (was.fate is :presented and now.fate is not :stacked))
    }
  }
}

// Money only comes out as a stacked order becomes presented, and then it's that order's amount.
// With fates_only_advance, that happens at most once for each order.
pub spec fn pays_only_stacked_orders(before: State, after: State) -> Bool {
  if before.machine.latest is some(order)
      and order.fate is :stacked
      and after.recorded(order.id)?.fate is some(:presented) {
    value_let_out(after) == value_let_out(before) + order.amount
  } else {
    value_let_out(after) <= value_let_out(before)
  }
}

// The customer gains an order's amount as it becomes taken, and gains nothing at any other time.
pub spec fn taken_means_paid(before: State, after: State) -> Bool {
  gain =
    value_in(after.machine.cassettes, :customer) - value_in(before.machine.cassettes, :customer)
  if after.machine.latest is some(order)
      and order.fate is :taken
      and before.recorded(order.id)?.fate is not some(:taken) {
    gain == order.amount
  } else {
    gain == 0 or (gain < 0 and after.machine.cycle != before.machine.cycle)
  }
}

// A new order is unpayable exactly when no permitted mix of the notes in the cassettes makes it. It
// only runs out if none of the rest does, and without a fault it can't fail in any other way.
pub spec fn refuses_only_the_unpayable(before: State, after: State) -> Bool {
  if after.machine.latest is some(order) and before.recorded(order.id) is none {
    (order.fate is :unpayable) == not can_pay(before.machine.cassettes, order.amount)
      and (order.fate is not :ran_out or not can_pay(after.machine.cassettes, order.amount))
      and (order.fate is :stacked | :unpayable or not before.machine.faults.armed.is_empty())
  } else {
    true
  }
}

// An order only comes into being by being counted, in the current cycle and with no other order
// open. Its bundle is what's in the stacker, and no note has come within the customer's reach.
pub spec fn new_orders_are_as_counted(before: State, after: State) -> Bool {
  every id: OrderId {
    if before.recorded(id) is none and after.recorded(id) is some(order) {
      after.machine.latest == order
        and order.id == id
        and before.machine.open_order() is none
        and order.fate is :stacked | :unpayable | :ran_out | :jammed | :power_lost
        and order.cycle == before.machine.cycle
        and order.cycle == after.machine.cycle
        and order.bundle == notes_in(after.machine.cassettes, :stacker)
        and is_clear(after.machine.cassettes, :shutter)
        and notes_in(after.machine.cassettes, :customer)
          == notes_in(before.machine.cassettes, :customer)
    }
  }
}

// Unless a fault is armed, a new order's bundle is the mix that best spares scarce notes.
pub spec fn spares_scarce_notes(before: State, after: State) -> Bool {
  if after.machine.latest is some(order)
      and before.recorded(order.id) is none
      and order.fate is :stacked
      and before.machine.faults.armed.is_empty() {
    picked_best_mix(before.machine.cassettes, after.machine.cassettes, order.amount)
  } else {
    true
  }
}

// Within a cycle, notes only move onward. The next one begins with every note in its cassette, and
// with no bundle left behind. The cycle that it closes keeps the counters that it ended with.
pub spec fn notes_stay_on_the_books(before: State, after: State) -> Bool {
  (was, now) = (before.machine, after.machine)
  if now.cycle == was.cycle {
    only_move_onward(was.cassettes, now.cassettes)
  } else {
    now.cycle == was.cycle + 1
      and is_clear(was.cassettes, :stacker)
      and is_clear(was.cassettes, :shutter)
      and after.counters_of(was.cycle) == was.cassettes
      and now.cassettes.all(each => each.count_in(:cassette) == each.loaded)
  }
}

// Only the current cycle's counters change, and none appear for a cycle that hasn't begun.
pub spec fn closed_cycles_never_change(before: State, after: State) -> Bool {
  every cycle: u32 {
    cycle == before.machine.cycle
      or cycle == after.machine.cycle
      or after.counters_of(cycle) == before.counters_of(cycle)
  }
}

spec fn value_let_out(state: State) -> Int {
  value_in(state.machine.cassettes, :shutter) + value_in(state.machine.cassettes, :customer)
}
