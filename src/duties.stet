// What a command has to do, and what its reply has to say. A machine that did nothing would keep
// all the promises, but not these. They're written from PROTOCOL.md, and none of this is run.
import ./cassette { notes_in }
import ./counting { can_pay }
import ./machine { Machine }
import ./mix { is_payable }
import ./money { Amount, NoteCount, Slot }
import ./order { Fate, OrderId }
import ./promises { changes_only_holds, idle_notes_stay_put }
import ./refusal { Refusal }
import ./requests { Command, Reply }
import ./reservations { free_for, held_in }
import ./state { State }

// All the duties of a command that isn't refused, apart from its reply.
pub spec fn are_all_done(command: Command, now: Moment, before: State, after: State) -> Bool {
  is_carried_out(command, now, before, after)
    and purges_only_when_told(command, before.machine, after.machine)
    and stops_only_when_told(command, before.machine, after.machine)
    and leaves_holds_alone(command, before.machine, after.machine)
    and leaves_the_rest_alone(command, before.machine, after.machine)
    and (may_need_room(command, before) or after.has_same_rows(before))
}

// The only reasons to refuse a command.
pub spec fn refusal_for(command: Command, state: State) -> Refusal? {
  machine = state.machine
  match command {
    :count(id, amount) | :reserve(id, amount, _)
      if state.recorded(id) is some(known) and known.amount != amount => :conflict
    :count(id, _) if state.recorded(id) is not none and not machine.reservations.has(id) => none
    :reserve(id, _, _) if state.recorded(id) is not none => none
    :load(_) | :purge(_, _) | :count(_, _) | :reserve(_, _, _) if not machine.has_power => :no_power
    :load(_) | :purge(_, _) | :count(_, _) | :reserve(_, _, _) if machine.is_jammed => :jammed
    :load(_) | :purge(_, _) | :count(_, _) if machine.latest?.fate is some(:stacked | :presented) =>
      :busy
    :reserve(_, _, _) if machine.reservations.size == 255 => :too_many_reservations
    :count(id, amount) | :reserve(id, amount, _)
      if state.recorded(id) is none and needs_held_notes(machine, id, amount) => :notes_held
    :inject(_) if machine.faults.armed.size == 255 => :too_many_faults
    else => none
  }
}

// Only a command that begins a cycle or an order may be turned away by a full memory.
spec fn may_need_room(command: Command, state: State) -> Bool {
  command is :load(_)
    or (command is :count(id, _) | :reserve(id, _, _) and state.recorded(id) is none)
}

// What a command that isn't refused has done. The promises say where that leaves the notes.
spec fn is_carried_out(command: Command, now: Moment, before: State, after: State) -> Bool {
  (was, machine) = (before.machine, after.machine)
  match command {
    :load(notes) =>
      machine.cycle == was.cycle + 1 and notes_in(machine.cassettes, :cassette) == notes
    :purge(slot, level) => is_run_down(slot, level, was, machine)
    :count(id, amount) if before.recorded(id) is none =>
      machine.latest is some(order) and order.id == id and order.amount == amount
    :count(id, _) if was.reservations.get(id) is some(reservation) => machine.latest is some(order)
      and order.id == id
      and order.amount == reservation.amount
      and (not was.faults.armed.is_empty()
        or (order.fate is :stacked and order.bundle == reservation.bundle))
    :reserve(id, amount, lifetime) if before.recorded(id) is none => changes_only_holds(
      was, machine,
    )
      and after.recorded(id) is some(order)
      and order.id == id
      and order.amount == amount
      and if machine.reservations.get(id) is some(reservation) {
        if lifetime is some(wait) {
          reservation.expires_at == now + wait
        } else {
          reservation.expires_at is none
        }
      } else {
        order.fate is :unpayable
      }
    :retract(id) if was.reservations.has(id) =>
      changes_only_holds(was, machine) and after.recorded(id)?.fate is some(:canceled)
    :present(id, timeout) if is_at(was, id, :stacked) => reaches(was, machine, id, :presented)
      and if timeout is some(wait) {
        machine.collect_by == now + wait
      } else {
        machine.collect_by is none
      }
    :take_bundle(id) if is_at(was, id, :presented) => is_at(machine, id, :taken)
    :retract(id) if is_at(was, id, :stacked) => reaches(was, machine, id, :canceled)
    :retract(id) if is_at(was, id, :presented) => reaches(was, machine, id, :retracted)

    // A repeat, or a request for an order that isn't at that step, moves nothing.
    :count(_, _) | :reserve(_, _, _) | :present(_, _) | :take_bundle(_) | :retract(_) =>
      machine == was

    :inject(injection) =>
      machine.faults.armed == was.faults.armed + [injection] and machine.latest == was.latest
    :disarm => machine.faults.armed.is_empty() and machine.latest == was.latest
    :clear_jam => not machine.is_jammed and machine.latest == was.latest
    :cut_power => not machine.has_power
    :restore_power => machine.has_power and machine.latest == was.latest
  }
}

// The cassette is down to the level, or to its held notes if those are more. One that was already
// that low keeps what it had.
spec fn is_run_down(slot: Slot, level: NoteCount, before: Machine, after: Machine) -> Bool {
  had = before.cassettes[slot].count_in(:cassette)
  goal = max(level, held_in(before.reservations, slot))
  after.cassettes[slot].count_in(:cassette) == min(had, goal)
}

// No other command purges a cassette, and PURGE does nothing else, whatever faults are armed.
spec fn purges_only_when_told(command: Command, before: Machine, after: Machine) -> Bool {
  purged: Slot? = if command is :purge(slot, _) { slot } else { none }
  idle_notes_stay_put(before, after, purged)
}

// The machine never stops, or loses track of a note, unless a caller has asked it to.
spec fn stops_only_when_told(command: Command, before: Machine, after: Machine) -> Bool {
  if command is :cut_power or not before.faults.armed.is_empty() { return true }
  (before.is_jammed or not after.is_jammed)
    and (after.has_power or not before.has_power)
    and (command is :load(_) or loses_no_notes(before, after))
}

// A stopped machine stays stopped until the command that puts it right, and armed faults stay
// armed. Apart from the commands that are for that purpose, only a motion changes either.
spec fn leaves_the_rest_alone(command: Command, before: Machine, after: Machine) -> Bool {
  is_running = before.has_power and not before.is_jammed
  if is_running and command is :count(_, _) | :present(_, _) | :retract(_) { return true }
  (command is :clear_jam or after.is_jammed == before.is_jammed)
    and (command is :cut_power | :restore_power or after.has_power == before.has_power)
    and (command is :inject(_) | :disarm or after.faults.armed == before.faults.armed)
}

// A reservation stands just as it is, whatever other orders come and go, until its own COUNT or
// RETRACT. Only a LOAD, or a count while a fault is armed, can change its mix or break it.
pub spec fn leaves_holds_alone(command: Command, before: Machine, after: Machine) -> Bool {
  may_disturb =
    command is :load(_) or (command is :count(_, _) and not before.faults.armed.is_empty())
  every id: OrderId {
    is_named = command is :count(named, _) | :reserve(named, _, _) | :retract(named) and named == id
    may_disturb or is_named or after.reservations.get(id) == before.reservations.get(id)
  }
}

// A reservation expires just if the time has reached its deadline.
pub spec fn expires_on_time(now: Moment, before: Machine, after: Machine) -> Bool {
  every id, reservation in before.reservations {
    after.reservations.has(id) == (reservation.expires_at is not some(deadline) or now < deadline)
  }
}

// An overdue bundle is retracted, and it takes an armed fault for that to go wrong. Without an
// overdue bundle, nothing happens.
pub spec fn times_out(now: Moment, before: Machine, after: Machine) -> Bool {
  if before.latest is some(order)
      and order.fate is :presented
      and before.collect_by is some(deadline)
      and now >= deadline {
    reaches(before, after, order.id, :uncollected)
      and (not before.faults.armed.is_empty() or (after.has_power and not after.is_jammed))
  } else {
    after == before
  }
}

pub spec fn loses_no_notes(before: Machine, after: Machine) -> Bool {
  every slot in 0..4 {
    after.cassettes[slot].count_in(:uncertain) == before.cassettes[slot].count_in(:uncertain)
  }
}

// A reply about an order or about the counters says just what was saved.
pub spec fn is_true_reply(reply: Reply, command: Command, after: State) -> Bool {
  match command {
    :load(_) | :purge(_, _) => reply == :counters(after.machine.cycle, after.machine.cassettes)
    :count(id, _) | :reserve(id, _, _) | :present(id, _) | :take_bundle(id) | :retract(id) =>
      reports(reply, id, after)
    else => reply is :sensors(_)
  }
}

pub spec fn reports(reply: Reply, id: OrderId, state: State) -> Bool {
  match state.recorded(id) {
    some(order) => reply == :order(order)
    none => reply == :refused(:unknown_order)
  }
}

pub spec fn needs_held_notes(machine: Machine, id: OrderId, amount: Amount) -> Bool {
  can_pay(machine.cassettes, amount)
    and not is_payable(free_for(id, machine.cassettes, machine.reservations), amount, 50)
}

spec fn is_at(machine: Machine, id: OrderId, fate: Fate) -> Bool {
  machine.latest is some(order) and order.id == id and order.fate == fate
}

// The order gets to its goal, unless an armed fault ends it on the way. Only a bundle that's being
// canceled stays away from the shutter, so any other is then uncertain.
pub spec fn reaches(before: Machine, after: Machine, id: OrderId, goal: Fate) -> Bool {
  is_struck = if goal is :canceled {
    is_at(after, id, :jammed) or is_at(after, id, :power_lost)
  } else {
    is_at(after, id, :uncertain)
  }

  is_at(after, id, goal) or (is_struck and not before.faults.armed.is_empty())
}
