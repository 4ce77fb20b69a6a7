// Picks an order's notes from the cassettes into the stacker, one at a time and in slot order.
import ./cassette { Cassettes, is_clear, move_all, notes_in, only_move_onward, value_in }
import ./faults { Faults }
import ./mix { BundleSize, Mix, is_best, is_payable, is_permitted, max_bundle_size }
import ./money { Amount, Notes, NotesBySlot, by_slot, slot_count }
import ./order { Fate, OrderId }
import ./reservations {
  Held, Outcome, Reservations, Settlement, are_backed, cannot_be_paid, free_notes,
  differ_only_in_mixes, held_by, is_in_just_one, keep_their_terms, makes,
}

// The order's fate, and the reservations that its count broke.
pub data Counted { fate: Fate, broken: Reservations = Map() }

// Stacks an order's notes, and then settles the other orders' reservations. If it ran out, and
// they've given up notes that make the amount, it starts again.
pub fn count_out(
  edit cassettes: Cassettes,
  edit faults: Faults,
  edit reservations: Reservations,
  cycle: u32,
  amount: Amount,
  first_plan: Mix,
) -> Counted {
  proved require is_clear(cassettes, :stacker) and are_backed(reservations, cassettes, cycle)
  proved require completes(first_plan, cassettes, amount, held_by(reservations))
  claim never panics
  claim terminates
  claim result.fate is :stacked | :ran_out | :jammed | :power_lost
  claim keeps_notes_inside(old cassettes, cassettes)
  claim only_move_onward(old cassettes, cassettes)
  claim stacks_only_picked_notes(old cassettes, cassettes)
  claim if result.fate is :stacked {
    value_in(cassettes, :stacker) == amount and stacked_count(cassettes) <= max_bundle_size
  }

  // **Failed orders.** The notes that are left free can pay none of them.
  claim cannot_be_paid(result.broken, free_notes(cassettes, held_by(reservations)))
  claim if result.fate is :ran_out {
    not can_pay_from_free(cassettes, amount, held_by(reservations))
      and is_clear(cassettes, :stacker)
  }

  // **The reservations.** Each still has its notes, or else is broken.
  claim are_backed(reservations, cassettes, cycle) and reservations.size <= (old reservations).size
  claim every id: OrderId {
    is_in_just_one(id, old reservations, reservations, result.broken)
  }

  claim keep_their_terms(old reservations, reservations)
    and keep_their_terms(old reservations, result.broken)
  claim every _, each in result.broken { each.cycle == cycle and makes(each.bundle, each.amount) }
  claim prefers_free_notes(
    old cassettes,
    cassettes,
    amount,
    free_notes(old cassettes, held_by(old reservations)),
  )

  claim if (old faults).armed.is_empty() {
    result.fate is :stacked
      and is_picking(first_plan, [0, 0, 0, 0], old cassettes, cassettes)
      and identical(reservations, old reservations)
  }

  var settlement = Settlement(replace(edit reservations, Map()))
  var plan = first_plan, fate: Fate = :ran_out
  loop {
    decreases cassettes.sum(each => each.count_in(:cassette))
    invariant is_clear(cassettes, :stacker) and settlement.is_backed(cassettes, cycle)
    invariant completes(plan, cassettes, amount, settlement.held())
    invariant keeps_notes_inside(old cassettes, cassettes)
    invariant only_move_onward(old cassettes, cassettes)
    invariant differ_only_in_mixes(old reservations, settlement.reservations)
    invariant every _, each in settlement.mixless {
      each.cycle == cycle and makes(each.bundle, each.amount)
    }

    invariant if cassettes == old cassettes {
      plan == first_plan
        and faults == old faults
        and identical(settlement.reservations, old reservations)
        and settlement.mixless.is_empty()
    } else {
      not (old faults).armed.is_empty()
        and not can_pay_from_free(cassettes, amount, held_by(old reservations))
    }

    // The notes that were free at the start only dwindle, so once they can't pay, they never can.
    spec unheld = free_notes(cassettes, held_by(old reservations))
    fate = stack(edit cassettes, edit faults, amount, plan, settlement.held())
    spec left =
      unwasted(old cassettes, cassettes, free_notes(old cassettes, held_by(old reservations)))
    prove every slot in 0..slot_count {
      left[slot].denomination == unheld[slot].denomination
        and left[slot].count <= unheld[slot].count
    }

    prove if is_payable(left, amount, 50) { is_payable(unheld, amount, 50) }
    settlement.settle(cassettes, cycle)
    if fate is not :ran_out { break }
    plan = plan_rest(cassettes, amount, settlement.held()) else break
  }

  prove settlement.is_backed(cassettes, cycle)
  prove differ_only_in_mixes(old reservations, settlement.reservations)
  prove every _, each in settlement.mixless {
    each.cycle == cycle and makes(each.bundle, each.amount)
  }

  Outcome { standing, broken } = settlement.finish()
  reservations = standing
  Counted { fate, broken }
}

// Begins with `first_plan`, and never plans on a note that's held.
fn stack(
  edit cassettes: Cassettes,
  edit faults: Faults,
  amount: Amount,
  first_plan: Mix,
  held: Held,
) -> Fate {
  require is_clear(cassettes, :stacker)
  proved require completes(first_plan, cassettes, amount, held)
  claim never panics
  claim terminates
  claim result is :stacked | :ran_out | :jammed | :power_lost
  claim keeps_notes_inside(old cassettes, cassettes)
  claim only_move_onward(old cassettes, cassettes)
  claim stacks_only_picked_notes(old cassettes, cassettes)

  // **Exact bundles.** Whatever went wrong on the way, a bundle has the amount and fits.
  claim if result is :stacked {
    value_in(cassettes, :stacker) == amount and stacked_count(cassettes) <= max_bundle_size
  }

  // **Held notes.** A fault may waste them, but none is ever stacked.
  claim stacks_only_free_notes(old cassettes, cassettes, held)

  // **Running out.** An order only fails for want of notes if no mix of the free ones makes it.
  claim if result is :ran_out {
    not can_pay_from_free(cassettes, amount, held) and is_clear(cassettes, :stacker)
  }

  // That takes at least one lost note, so a count can't start again forever.
  claim if result is :ran_out {
    cassettes.sum(each => each.count_in(:cassette))
      < (old cassettes).sum(each => each.count_in(:cassette))
  }

  // Without a fault, it picks the first plan and nothing else.
  claim if (old faults).armed.is_empty() {
    result is :stacked and is_picking(first_plan, [0, 0, 0, 0], old cassettes, cassettes)
  }

  var plan = first_plan
  while plan.find_where(count => count > 0) is some(slot) {
    decreases cassettes.sum(each => each.count_in(:cassette))
    invariant completes(plan, cassettes, amount, held)
    invariant keeps_notes_inside(old cassettes, cassettes)
    invariant only_move_onward(old cassettes, cassettes)
    invariant stacks_only_free_notes(old cassettes, cassettes, held)
    invariant stacks_only_picked_notes(old cassettes, cassettes)
    invariant if (old faults).armed.is_empty() {
      faults.armed.is_empty() and is_picking(first_plan, plan, old cassettes, cassettes)
    }

    edit cassette = cassettes[slot]
    left = cassette.count_in(:cassette)
    prove left >= plan[slot] > 0 by { cases slot }
    fault = faults.strike(:pick)
    match fault {
      some(:double) if left >= 2 => cassette.move(2, :cassette, :reject_bin)
      some(:runs_dry) => cassette.move(left, :cassette, :uncertain)
      some(:jam | :power_loss) => {
        cassette.move(1, :cassette, :uncertain)
        return if fault is some(:jam) { :jammed } else { :power_lost }
      }
      none | some(:double) => {
        cassette.move(1, :cassette, :stacker)
        plan[slot] -= 1
      }
    }

    // A pick can only spoil the plan by leaving its own cassette short, and that takes a fault.
    is_short = free_notes(cassettes, held)[slot].count < plan[slot]
    prove is_short or completes(plan, cassettes, amount, held) by { cases slot }
    prove if is_short { fault is not none }
    prove fits(cassettes, amount) by { cases slot }
    if is_short {
      plan = replan(edit cassettes, amount, held) else return :ran_out
    }
  }

  :stacked
}

// Notes can't be taken back out of the stacker. So if those that are in it can't be made up to the
// amount, they're all discarded, in case a different mix still can.
fn replan(edit cassettes: Cassettes, amount: Amount, held: Held) -> Mix? {
  proved require fits(cassettes, amount)
  claim never panics
  claim notes_in(cassettes, :cassette) == notes_in(old cassettes, :cassette)
  claim cassettes == old cassettes or is_clear(cassettes, :stacker)
  claim if result is some(plan) {
    completes(plan, cassettes, amount, held)
  } else {
    not can_pay_from_free(cassettes, amount, held) and is_clear(cassettes, :stacker)
  }

  claim keeps_notes_inside(old cassettes, cassettes)
  claim only_move_onward(old cassettes, cassettes)

  if plan_rest(cassettes, amount, held) is some(plan) { return plan }
  move_all(edit cassettes, :stacker, :reject_bin)
  plan_rest(cassettes, amount, held)
}

// Chooses the notes to add to those in the stacker.
fn plan_rest(cassettes: Cassettes, amount: Amount, held: Held) -> Mix? {
  proved require fits(cassettes, amount)
  claim if result is some(plan) { completes(plan, cassettes, amount, held) }
  claim if result is some(plan) {
    is_best(
      plan,
      free_notes(cassettes, held),
      amount - value_in(cassettes, :stacker),
      max_bundle_size - stacked_count(cassettes),
    )
  }

  claim if is_clear(cassettes, :stacker) {
    (result is not none) == can_pay_from_free(cassettes, amount, held)
  }

  rest = amount - value_in(cassettes, :stacker)
  room = max_bundle_size - stacked_count(cassettes)
  mix.choose(free_notes(cassettes, held), u32(rest), room)
}

fn stacked_count(cassettes: Cassettes) -> Int { cassettes.sum(each => each.count_in(:stacker)) }

// ## Terms for the claims

pub spec fn can_pay(cassettes: Cassettes, amount: Amount) -> Bool {
  is_payable(notes_in(cassettes, :cassette), amount, 50)
}

spec fn can_pay_from_free(cassettes: Cassettes, amount: Amount, held: Held) -> Bool {
  is_payable(free_notes(cassettes, held), amount, 50)
}

// The best mix of the supply has gone from the cassettes to the stacker, and no other note has.
pub spec fn picked_best_mix(
  before: Cassettes,
  after: Cassettes,
  supply: NotesBySlot,
  amount: Amount,
) -> Bool {
  any mix: Mix {
    is_best(mix, supply, amount, 50) and is_picking(mix, [0, 0, 0, 0], before, after)
  }
}

// The stacker has only notes that were `free` at the start, unless faults have wasted so many of
// those that no permitted mix of the rest makes the amount.
pub spec fn prefers_free_notes(
  before: Cassettes,
  after: Cassettes,
  amount: Amount,
  free: NotesBySlot,
) -> Bool {
  (every slot in 0..slot_count { after[slot].count_in(:stacker) <= free[slot].count })
    or not is_payable(unwasted(before, after, free), amount, 50)
}

spec fn unwasted(before: Cassettes, after: Cassettes, free: NotesBySlot) -> NotesBySlot {
  by_slot(slot => {
    left = after[slot].count_in(:cassette) + after[slot].count_in(:stacker)
    wasted = max(before[slot].count_in(:cassette) - left, 0)
    Notes { ..free[slot], count: max(free[slot].count - wasted, 0) }
  })
}

spec fn stacks_only_picked_notes(before: Cassettes, after: Cassettes) -> Bool {
  every slot in 0..slot_count {
    after[slot].count_in(:cassette) + after[slot].count_in(:stacker)
      <= before[slot].count_in(:cassette)
  }
}

spec fn stacks_only_free_notes(before: Cassettes, after: Cassettes, held: Held) -> Bool {
  every slot in 0..slot_count {
    after[slot].count_in(:stacker) <= free_notes(before, held)[slot].count
  }
}

// Only the mix's notes have left the cassettes. They're in the stacker, and `rest` have yet to
// come.
spec fn is_picking(mix: Mix, rest: Mix, before: Cassettes, after: Cassettes) -> Bool {
  every slot in 0..slot_count {
    picked = mix[slot] - rest[slot]
    after[slot].count_in(:stacker) == picked
      and after[slot].count_in(:cassette) == before[slot].count_in(:cassette) - picked
      and after[slot].count_in(:uncertain) == before[slot].count_in(:uncertain)
  }
}

// The stacker has no more than a bundle for the amount could.
spec fn fits(cassettes: Cassettes, amount: Amount) -> Bool {
  value_in(cassettes, :stacker) <= amount and stacked_count(cassettes) <= max_bundle_size
}

spec fn completes(plan: Mix, cassettes: Cassettes, amount: Amount, held: Held) -> Bool {
  rest = amount - value_in(cassettes, :stacker)
  room = max_bundle_size - stacked_count(cassettes)
  is_permitted(plan, free_notes(cassettes, held), rest, room)
}

pub spec fn keeps_notes_inside(before: Cassettes, after: Cassettes) -> Bool {
  every slot in 0..slot_count {
    after[slot].count_in(:shutter) == before[slot].count_in(:shutter)
      and after[slot].count_in(:customer) == before[slot].count_in(:customer)
      and after[slot].count_in(:retract_bin) == before[slot].count_in(:retract_bin)
  }
}
