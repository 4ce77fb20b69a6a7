// The saved data, which is the machine and its history.
import server/saved_state
import server/store
import ./cassette { Cassettes }
import ./duties
import ./machine { Machine }
import ./money { Amount, NotesBySlot }
import ./order { Fate, Order, OrderId }
import ./promises
import ./refusal { Refusal }
import ./requests { Command, Query, Reply }
import ./reservations { Reservations }
import ./sensors

data ClosedCycle { cassettes: Cassettes }

pub type State {
  pub readonly machine: Machine = Machine(),
  closed_cycles: store.Table<u32, ClosedCycle> = store.Table(),

  // An order is *retired* once it has ended and the machine no longer keeps it. It's *unfiled* at
  // first, and the next new order files it as a *past* order. That's because a full memory refuses
  // any change that adds a row to a table. A new order may be refused, but an accepted one has to
  // be able to end.
  past_orders: store.Table<OrderId, Order> = store.Table(),
  unfiled_orders: Map<OrderId, Order> = Map(),
}

pub State is store.Tables

pub const database = saved_state.Database<State>.new()

pub State is saved_state.Stored {
  // This runs after every change, and nothing is saved if a rule is broken.
  fn rules(before: State, after: State, edit tx: saved_state.Tx) {
    cycles_are_fixed = after.closed_cycles.all_old_rows(before.closed_cycles, _ => false)
    tx.guard_rule("a closed cycle's counters never change", cycles_are_fixed)

    // This only sees the table. The promises say the same of every order, filed or not.
    orders_are_fixed = after.past_orders.all_old_rows(before.past_orders, _ => false)
    tx.guard_rule("a past order is never changed or forgotten", orders_are_fixed)

    proved require promises.are_kept_by_change(before, after)
  }
}

pub fn State.new() -> State { State {} }

// ## Changes

// Returns none if a power loss struck the command, which is then never answered.
pub fn State.run(edit self, command: Command, now: Moment) -> Reply? {
  proved require @has_nothing_due(now)
  claim promises.are_all_kept(old self, self)
  claim if succeeds { promises.deadlines_are_kept(old @machine, @machine, now) }
  claim if succeeds { duties.are_all_done(command, now, old self, self) }
  claim if duties.refusal_for(command, old self) is some(reason) {
    fails reason and identical(self, old self)
  } else {
    succeeds
  }

  claim if succeeds {
    match result {
      some(reply) => duties.is_true_reply(reply, command, self)
      none => (old @machine).has_power and not @machine.has_power and command is not :cut_power
    }
  }

  had_power = @machine.has_power
  @apply(command, now)
  was_struck = had_power and not @machine.has_power and command is not :cut_power
  if was_struck { none } else { @answer(command.follow_up()) }
}

// This is `run` without the reply. The prover can't follow both at once, so the claims about the
// change are proved here, and `run` repeats them for its callers.
fn State.apply(edit self, command: Command, now: Moment) {
  proved require not @machine.is_overdue(now)

  // The slowest promises are proved first, each on its own.
  claim if succeeds { promises.pays_only_stacked_orders(old self, self) }
  claim if succeeds { promises.taken_means_paid(old self, self) }
  claim if succeeds { promises.unpaid_means_nothing_got_out(old self, self) }

  // These are the four that `run` repeats.
  claim if succeeds { promises.are_all_kept(old self, self) }
  claim if succeeds { promises.deadlines_are_kept(old @machine, @machine, now) }
  claim if succeeds { duties.are_all_done(command, now, old self, self) }
  claim if duties.refusal_for(command, old self) is some(reason) {
    fails reason and identical(self, old self)
  } else {
    succeeds
  }

  match command {
    :load(notes) => @load(notes)
    :purge(slot, level) => @machine.purge(slot, level)
    :count(id, amount) => @count(id, amount)
    :reserve(id, amount, lifetime) => @reserve(id, amount, lifetime.map(wait => now + wait))
    :present(id, timeout) => if @is_latest(id) { @machine.present(timeout.map(wait => now + wait)) }
    :retract(id) => @retract(id)
    :clear_jam => @machine.clear_jam()
    :take_bundle(id) => if @is_latest(id) { @machine.hand_over() }
    :inject(injection) => @machine.inject(injection)
    :disarm => @machine.disarm()
    :cut_power => @machine.cut_power()
    :restore_power => @machine.restore_power()
  }
}

pub fn State.retract_if_overdue(edit self, now: Moment) {
  claim promises.are_all_kept(old self, self)
  claim promises.deadlines_are_kept(old @machine, @machine, now)
  claim duties.times_out(now, old @machine, @machine)
  claim @has_same_rows(old self)

  @machine.retract_if_overdue(now)
}

pub fn State.expire(edit self, now: Moment) {
  claim promises.only_expires(old self, self)
  claim duties.expires_on_time(now, old @machine, @machine)
  claim @has_same_rows(old self)

  expired = @machine.expire(now)
  @retire_reservations(expired, :expired)
}

fn State.load(edit self, notes: NotesBySlot) {
  claim if succeeds { promises.are_all_kept(old self, self) }

  cycle = @machine.cycle
  closed = ClosedCycle { cassettes: @machine.cassettes }
  broken = @machine.load(notes)
  @closed_cycles.insert(cycle, closed)
  @retire_reservations(broken, :broken)
}

fn State.count(edit self, id: OrderId, amount: Amount) {
  // The slowest promises are proved first, each on its own.
  claim if succeeds { promises.fates_only_advance(old self, self) }
  claim if succeeds { promises.pays_only_stacked_orders(old self, self) }
  claim if succeeds { promises.unpaid_means_nothing_got_out(old self, self) }
  claim if succeeds { promises.refuses_only_the_unpayable(old self, self) }
  claim if succeeds { promises.runs_out_honestly(old self, self) }
  claim if succeeds { promises.breaks_only_the_unpayable(old self, self) }
  claim if succeeds { promises.new_orders_are_as_counted(old self, self) }
  claim if succeeds { promises.spares_scarce_notes(old self, self) }
  claim if succeeds {
    promises.idle_notes_stay_put(old @machine, @machine, purged: none)
  }

  claim if succeeds { promises.are_all_kept(old self, self) }
  claim if duties.refusal_for(:count(id, amount), old self) is some(reason) {
    fails reason and identical(self, old self)
  } else {
    succeeds
  }

  is_new = not @is_repeat(id, amount)
  if not is_new and not @machine.reservations.has(id) { return }
  previous = @machine.latest
  broken = @machine.count(id, amount)
  if previous is some(ended) { @retire(ended) }
  @retire_reservations(broken, :broken)
  if is_new { @file_orders() }

  // Apart from this order, only reserved ones can have changed.
  prove every other: OrderId {
    other == id
      or (old @machine).reservations.has(other)
      or @recorded(other) == (old self).recorded(other)
  }
}

fn State.reserve(edit self, id: OrderId, amount: Amount, expires_at: Moment?) {
  claim if succeeds { promises.are_all_kept(old self, self) }
  claim duties.leaves_holds_alone(:reserve(id, amount, none), old @machine, @machine)
  claim if duties.refusal_for(:reserve(id, amount, none), old self) is some(reason) {
    fails reason and identical(self, old self)
  } else {
    succeeds
  }

  if @is_repeat(id, amount) { return }
  if @machine.reserve(id, amount, expires_at) is some(unpayable) { @retire(unpayable) }
  @file_orders()
}

fn State.retract(edit self, id: OrderId) {
  claim promises.are_all_kept(old self, self)

  if @is_latest(id) { return @machine.retract() }
  if @machine.cancel(id) is some(canceled) { @retire(canceled) }
}

// Fails if the id was used for another amount.
fn State.is_repeat(self, id: OrderId, amount: Amount) -> Bool {
  known = @order(id) else return false
  if known.amount != amount { fail Refusal.conflict }
  true
}

fn State.is_latest(self, id: OrderId) -> Bool { @machine.latest?.id == some(id) }

// ## Retired orders

// Every order that leaves the machine comes through here.
fn State.retire(edit self, ended: Order) { @unfiled_orders[ended.id] = ended }

fn State.retire_reservations(edit self, ended: Reservations, fate: Fate) {
  claim identical(@machine, old @machine) and identical(@closed_cycles, old @closed_cycles)
  claim identical(@past_orders, old @past_orders)
  claim every id: OrderId {
    @retired_order(id)
      == if ended.get(id) is some(reservation) {
        some(reservation.as_order(id, fate))
      } else {
        (old self).retired_order(id)
      }
  }

  for id, each in ended { @retire(each.as_order(id, fate)) }
}

// Turns the unfiled orders into past ones.
fn State.file_orders(edit self) {
  claim identical(@machine, old @machine) and identical(@closed_cycles, old @closed_cycles)
  claim every id: OrderId { @retired_order(id) == (old self).retired_order(id) }

  for id, ended in @unfiled_orders { @past_orders.insert(id, ended) }
  @unfiled_orders = Map()
}

pub fn State.row_count(self) -> Int { @past_orders.size() + @closed_cycles.size() }

// ## Queries

pub fn State.order(self, id: OrderId) -> Order? {
  claim result == @recorded(id)

  if @is_latest(id) { return @machine.latest }
  if @machine.reservations.get(id) is some(reservation) {
    return reservation.as_order(id, :reserved)
  }

  @unfiled_orders.get(id) else @past_orders.get(id)
}

pub fn State.answer(self, query: Query) -> Reply {
  claim if query is :order(id) { duties.reports(result, id, self) }
  claim if query is :counters(cycle) { result == @counters(cycle else @machine.cycle) }

  match query {
    :counters(cycle) => @counters(cycle else @machine.cycle)
    :order(id) => :order(@order(id) else return :refused(Refusal.unknown_order))
    :reservations => :reservations(@machine.free_notes(), @machine.reservations.keys())
    :sensors => :sensors(sensors.read(@machine))
  }
}

fn State.counters(self, cycle: u32) -> Reply {
  claim result
    == if @counters_of(cycle) is some(cassettes) {
      Reply.counters(cycle, cassettes)
    } else {
      Reply.refused(:unknown_cycle)
    }

  if cycle == @machine.cycle { return :counters(cycle, @machine.cassettes) }
  closed = @closed_cycles.get(cycle) else return :refused(Refusal.unknown_cycle)
  :counters(cycle, closed.cassettes)
}

// ## Terms for the claims

// No bundle is waiting for its timeout to be carried out, and no reservation for its expiry.
pub spec fn State.has_nothing_due(self, now: Moment) -> Bool {
  not @machine.is_overdue(now) and every _, each in @machine.reservations {
    each.expires_at is not some(deadline) or now < deadline
  }
}

// What `order` returns, for claims.
pub spec fn State.recorded(self, id: OrderId) -> Order? {
  if @machine.latest is some(latest) and latest.id == id { return latest }
  if @machine.reservations.get(id) is some(reservation) {
    return Order {
      id,
      amount: reservation.amount,
      fate: :reserved,
      cycle: reservation.cycle,
      bundle: reservation.bundle,
    }
  }

  @retired_order(id)
}

spec fn State.retired_order(self, id: OrderId) -> Order? {
  @unfiled_orders.get(id) else @past_orders.row(id)
}

// What GET_COUNTERS returns, for claims.
pub spec fn State.counters_of(self, cycle: u32) -> Cassettes? {
  if cycle == @machine.cycle { @machine.cassettes } else { @closed_cycles.row(cycle)?.cassettes }
}

pub spec fn State.has_same_rows(self, other: State) -> Bool {
  identical(@past_orders, other.past_orders) and identical(@closed_cycles, other.closed_cycles)
}
