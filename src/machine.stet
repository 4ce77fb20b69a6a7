// The mechanism. Nothing here waits or uses a port, so each motion happens in one step.
import server/store
import ./cassette { Cassette, Cassettes, is_clear, move_all, notes_in, only_move_onward, value_in }
import ./counting { Counted, can_pay, count_out, keeps_notes_inside, picked_best_mix }
import ./duties
import ./faults { Faults, Injection, Motion }
import ./mix { Mix, is_best, is_payable, is_permitted, max_bundle_size }
import ./money { Amount, NoteCount, Notes, NotesBySlot, Slot, by_slot, slot_count }
import ./order { Fate, Order, OrderId }
import ./promises
import ./refusal { Refusal }
import ./reservations {
  Outcome, Reservation, Reservations, are_backed, bundle_of, cannot_be_paid, free_for, free_notes,
  held_by, is_in_just_one, keep_their_terms, makes, max_reservations, release, settle_after_load,
}

pub type Machine {
  // A cycle lasts from one load of cassettes to the next. In cycle 0 there are none yet.
  pub readonly cycle: u32 = 0,
  pub readonly cassettes: Cassettes = [Cassette(Notes {}); slot_count],
  pub readonly latest: Order? = none,       // No earlier order can still be open.
  pub readonly collect_by: Moment? = none,  // The deadline of the bundle that was presented last.
  pub readonly faults: Faults = Faults(),
  pub readonly is_jammed: Bool = false,
  pub readonly has_power: Bool = true,
  pub readonly reservations: Reservations = Map(),
}
  // The shutter has exactly the amount of the order that's presented, and otherwise nothing.
  claim if @latest is some(order) and order.fate is :presented {
    value_in(@cassettes, :shutter) == order.amount
  } else {
    is_clear(@cassettes, :shutter)
  }
  // So does the stacker, for an order that's stacked. A stopped machine may have notes left in it.
  claim if @latest is some(order) and order.fate is :stacked {
    value_in(@cassettes, :stacker) == order.amount
  } else {
    is_clear(@cassettes, :stacker) or @is_jammed or not @has_power
  }
  // An open order's `bundle` is the very notes that are there, and it was counted in this cycle.
  claim if @latest is some(order) and order.fate.is_open {
    order.bundle == notes_in(@cassettes, if order.fate is :stacked { :stacker } else { :shutter })
      and order.bundle.sum(notes => notes.count) <= 50
      and order.cycle == @cycle
  }
  // Whatever stops the machine also ends its order.
  claim if @latest is some(order) and order.fate.is_open { @has_power and not @is_jammed }
  // Each reservation has its own notes in the cassettes, and hasn't been counted.
  claim are_backed(@reservations, @cassettes, @cycle)
  claim @reservations.size <= max_reservations
  claim if @latest is some(order) { not @reservations.has(order.id) }
  // Whatever it's asked to do, notes only go where an order's fate says, and never come back.
  claim every method { promises.notes_go_where_the_fate_says(old self, self) }
  claim every method except [load] { only_move_onward(old @cassettes, @cassettes) }
  // `purge` claims this with its slot. For `count`, State does, since it rules out a repeat.
  claim every method except [count, purge] {
    promises.idle_notes_stay_put(old self, self, purged: none)
  }

pub Machine is store.Row

pub fn Machine.new() -> Machine { Machine {} }

// The pattern has no `..`, so a new field can't be left out.
pub spec fn Machine.differs_only_in_notes_and_holds(self, other: Machine) -> Bool {
  Machine {
    cycle,
    latest,
    collect_by,
    faults,
    is_jammed,
    has_power,
    cassettes: _,
    reservations: _,
  } = other

  @cycle == cycle
    and @latest == latest
    and @collect_by == collect_by
    and @faults == faults
    and @is_jammed == is_jammed
    and @has_power == has_power
}

pub fn Machine.open_order(self) -> Order? {
  if @latest is some(order) and order.fate.is_open { order } else { none }
}

pub fn Machine.free_notes(self) -> NotesBySlot { free_notes(@cassettes, held_by(@reservations)) }

fn Machine.check_running(self) {
  if not @has_power { fail Refusal.no_power }
  if @is_jammed { fail Refusal.jammed }
}

fn Machine.check_idle(self) {
  @check_running()
  if @open_order() is not none { fail Refusal.busy }
}

// Exchanges all the cassettes and empties the bins, which begins a new cycle. Returns the
// reservations that it broke.
pub fn Machine.load(edit self, notes: NotesBySlot) -> Reservations {
  claim if succeeds { cannot_be_paid(result, @free_notes()) }
  claim if succeeds {
    every id: OrderId { is_in_just_one(id, old @reservations, @reservations, result) }
  }

  claim if succeeds { keep_their_terms(old @reservations, @reservations) }
  claim if succeeds {
    every id, each in result { (old @reservations).get(id) == each }
  }

  @check_idle()
  @cycle += 1
  @cassettes = by_slot(slot => Cassette(notes[slot]))
  Outcome { standing, broken } = settle_after_load(@reservations, @cassettes, @cycle)
  @reservations = standing
  broken
}

// Runs a cassette down to the level, into the reject bin. Held notes stay, even if that leaves it
// above the level, since their orders were promised them.
pub fn Machine.purge(edit self, slot: Slot, level: NoteCount) {
  claim never panics
  claim promises.idle_notes_stay_put(old self, self, purged: slot)
  claim @cassettes[slot].count_in(:cassette) >= level or @cassettes == old @cassettes

  @check_idle()
  kept = max(level, held_by(@reservations)[slot])
  surplus = @cassettes[slot].count_in(:cassette) - kept
  if surplus > 0 { @cassettes[slot].move(surplus, :cassette, :reject_bin) }
}

// Returns the cheapest mix of the free notes for a new order, or none if it's unpayable.
fn Machine.choose_mix(self, amount: Amount) -> Mix? {
  claim never panics
  claim if can_pay(@cassettes, amount) and not is_payable(@free_notes(), amount, 50) {
    fails Refusal.notes_held
  } else {
    succeeds and (result is none) == not can_pay(@cassettes, amount)
  }

  claim if succeeds and result is some(chosen) { is_best(chosen, @free_notes(), amount, 50) }

  if mix.choose(@free_notes(), u32(amount), max_bundle_size) is some(chosen) { return chosen }
  if @reservations.is_empty() { return none }
  _ = try mix.choose(notes_in(@cassettes, :cassette), u32(amount), max_bundle_size)
  fail Refusal.notes_held
}

// A reserved order gets the mix that it holds, even if another is now cheaper.
fn Machine.first_plan(self, id: OrderId, amount: Amount) -> Mix? {
  proved require if @reservations.get(id) is some(reservation) { reservation.amount == amount }
  claim never panics
  claim if succeeds and result is some(plan) {
    free = free_for(id, @cassettes, @reservations)
    is_permitted(plan, free, amount, 50)
      and (@reservations.has(id) or is_best(plan, free, amount, 50))
  }

  claim fails == (not @reservations.has(id) and duties.needs_held_notes(self, id, amount))
  claim if succeeds {
    (result is none) == (not @reservations.has(id) and not can_pay(@cassettes, amount))
  }

  if @reservations.get(id) is some(reservation) { reservation.mix() } else { @choose_mix(amount) }
}

// Counts a new or reserved order, which becomes the latest. Returns the reservations that its
// faults broke.
pub fn Machine.count(edit self, id: OrderId, amount: Amount) -> Reservations {
  proved require if @reservations.get(id) is some(reservation) { reservation.amount == amount }
  claim never panics

  // **Refusals.** One changes nothing, and an open order is never replaced.
  claim if fails { identical(self, old self) } else { (old self).open_order() is none }

  // **The notes.** None comes within the customer's reach.
  claim value_in(@cassettes, :customer) == value_in(old @cassettes, :customer)
  claim keeps_notes_inside(old @cassettes, @cassettes)

  // **The order.** Its bundle is what's in the stacker.
  claim if succeeds {
    @cycle == old @cycle
      and @latest is some(order)
      and order
        == Order { ..order, id, amount, cycle: @cycle, bundle: notes_in(@cassettes, :stacker) }
      and order.fate is :stacked | :unpayable | :ran_out | :jammed | :power_lost
  }

  // It's unpayable just if the cassettes can't make it, and any other failure takes a fault.
  claim if succeeds and @latest is some(order) {
    if (old @reservations).has(id) or can_pay(old @cassettes, amount) {
      order.fate is not :unpayable
        and (order.fate is :stacked or not (old @faults).armed.is_empty())
    } else {
      order.fate is :unpayable and @cassettes == old @cassettes and is_clear(@cassettes, :stacker)
    }
  }

  // **The reservations.** Its own is used up, and each other one either stands or is broken.
  claim if succeeds { not result.has(id) and not @reservations.has(id) }
  claim if succeeds {
    every other: OrderId {
      other == id or is_in_just_one(other, old @reservations, @reservations, result)
    }
  }

  claim if succeeds {
    keep_their_terms(old @reservations, @reservations)
      and keep_their_terms(old @reservations, result)
  }

  // A broken one can't be paid from the free notes, and still shows a mix for its amount.
  claim if succeeds { cannot_be_paid(result, @free_notes()) }
  claim if succeeds {
    every _, each in result { each.cycle == @cycle and makes(each.bundle, each.amount) }
  }

  // **With no fault armed,** no note becomes uncertain, the other reservations stay as they are,
  // and the order gets its own mix or else the best.
  claim if (old @faults).armed.is_empty() { duties.loses_no_notes(old self, self) }
  claim if succeeds and (old @faults).armed.is_empty() {
    every other: OrderId {
      other == id or @reservations.get(other) == (old @reservations).get(other)
    }
  }

  claim if succeeds
      and (old @faults).armed.is_empty()
      and (old @reservations).get(id) is some(reservation) {
    @latest is some(order) and order.fate is :stacked and order.bundle == reservation.bundle
  }

  claim if succeeds
      and (old @faults).armed.is_empty()
      and not (old @reservations).has(id)
      and @latest?.fate is some(:stacked) {
    picked_best_mix(
      old @cassettes,
      @cassettes,
      free_for(id, old @cassettes, old @reservations),
      amount,
    )
  }

  // **Whatever faults strike,** it gets no note that's still held, though it may get one that a
  // reservation gave up. It only runs out if the notes that are left free can't make it.
  claim if succeeds { promises.respects_holds(id, amount, old self, self) }
  claim if succeeds and @latest?.fate is some(:ran_out) {
    not is_payable(free_for(id, @cassettes, @reservations), amount, 50)
  }

  @check_idle()
  first_plan = @first_plan(id, amount)
  _ = release(edit @reservations, id)
  Counted { fate, broken } = match first_plan {
    some(plan) => count_out(edit @cassettes, edit @faults, edit @reservations, @cycle, amount, plan)
    none => Counted { fate: :unpayable }
  }

  @is_jammed = fate is :jammed
  @has_power = fate is not :power_lost
  bundle = notes_in(@cassettes, :stacker)
  @latest = Order { id, amount, fate, cycle: @cycle, bundle }
  broken
}

// ## Reservations

// Holds notes for a new order. If it's unpayable, the machine doesn't keep it, but returns it.
pub fn Machine.reserve(edit self, id: OrderId, amount: Amount, expires_at: Moment?) -> Order? {
  proved require @latest?.id != some(id) and not @reservations.has(id)

  @check_running()
  if @reservations.size == max_reservations { fail Refusal.too_many_reservations }
  free = @free_notes()
  chosen = @choose_mix(amount) else return Order {
    id,
    amount,
    fate: :unpayable,
    cycle: @cycle,
    bundle: bundle_of([0, 0, 0, 0], free),
  }

  bundle = bundle_of(chosen, free)
  @reservations[id] = Reservation { amount, cycle: @cycle, bundle, expires_at }
  none
}

// Returns the order if it was reserved. Nothing moves, so the machine needn't be running.
pub fn Machine.cancel(edit self, id: OrderId) -> Order? {
  release(edit @reservations, id).map(reservation => reservation.as_order(id, :canceled))
}

pub fn Machine.has_lapsed_holds(self, now: Moment) -> Bool {
  @reservations.any((_, reservation) => reservation.has_lapsed(now))
}

// Removes and returns the reservations whose lifetimes have ended.
pub fn Machine.expire(edit self, now: Moment) -> Reservations {
  expired = @reservations.filter((_, reservation) => reservation.has_lapsed(now))
  @reservations.retain((_, reservation) => not reservation.has_lapsed(now))
  expired
}

// ## Moving the latest order's bundle
// Each of these does nothing unless the bundle is where that motion starts.

pub fn Machine.present(edit self, collect_by: Moment?) {
  claim never panics

  if @latest?.fate is not some(:stacked) { return }
  @collect_by = collect_by
  @carry_bundle(:present, :presented)
}

// The customer takes the bundle.
pub fn Machine.hand_over(edit self) {
  claim never panics

  edit order = @latest else return
  if order.fate is :presented { order.move_bundle(edit @cassettes, :taken) }
}

pub fn Machine.retract(edit self) {
  claim never panics

  order = @open_order() else return
  @carry_bundle(:retract, if order.fate is :stacked { :canceled } else { :retracted })
}

pub fn Machine.is_overdue(self, now: Moment) -> Bool {
  @latest?.fate is some(:presented) and @collect_by is some(deadline) and now >= deadline
}

pub fn Machine.retract_if_overdue(edit self, now: Moment) {
  claim never panics

  if @is_overdue(now) { @carry_bundle(:retract, :uncollected) }
}

// Carries the open order's bundle toward its next fate. If a fault stops it on the way to or from
// the shutter, there's no telling whether the customer could reach it.
fn Machine.carry_bundle(edit self, motion: Motion, goal: Fate) {
  proved require @latest is some(order) and order.fate.can_become(goal)
  proved require goal is :presented | :canceled | :retracted | :uncollected
  claim old @latest is some(order) and duties.reaches(old self, self, order.id, goal)
  claim if (old @faults).armed.is_empty() {
    @has_power and not @is_jammed and duties.loses_no_notes(old self, self)
  }

  edit order = @latest else panic("an order is open")
  is_inside = goal is :canceled
  match @faults.strike(motion) {
    none => order.move_bundle(edit @cassettes, goal)
    some(:jam) => {
      order.move_bundle(edit @cassettes, if is_inside { :jammed } else { :uncertain })
      @is_jammed = true
    }
    some(:power_loss) => {
      order.move_bundle(edit @cassettes, if is_inside { :power_lost } else { :uncertain })
      @has_power = false
    }
    some(:double | :runs_dry) => panic("only a pick can have this fault")
  }
}

// ## Faults

pub fn Machine.inject(edit self, injection: Injection) { @faults.arm(injection) }

pub fn Machine.disarm(edit self) { @faults = Faults() }

// A presented bundle becomes uncertain, since the customer could take it with no sensor to see.
pub fn Machine.cut_power(edit self) {
  if edit @latest is some(order) and order.fate.is_open {
    order.move_bundle(
      edit @cassettes,
      if order.fate is :stacked { :power_lost } else { :uncertain },
    )
  }

  @has_power = false
}

// ## Recovering
// When the machine can run again, it discards the notes that were left in the stacker. Uncertain
// notes stay uncertain.

pub fn Machine.clear_jam(edit self) {
  if @is_jammed and @has_power { move_all(edit @cassettes, :stacker, :reject_bin) }
  @is_jammed = false
}

pub fn Machine.restore_power(edit self) {
  if not @has_power and not @is_jammed { move_all(edit @cassettes, :stacker, :reject_bin) }
  @has_power = true
}
