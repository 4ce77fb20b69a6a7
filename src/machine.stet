// The mechanism. Nothing here waits or uses a port, so each motion happens in one step.
import arrays
import server/store
import ./cassette { Cassette, Cassettes, is_clear, notes_in, value_in }
import ./counting
import ./faults { Faults, Injection }
import ./money { Amount, Notes, NotesBySlot, slot_count }
import ./order { Order, OrderId }
import ./refusal { Refusal }

pub type Machine {
  // A cycle lasts from one load of cassettes to the next. In cycle 0 there are none yet.
  pub readonly cycle: u32 = 0,
  pub readonly cassettes: Cassettes = [Cassette(Notes {}); slot_count],
  pub readonly latest: Order? = none,  // No earlier order can still be open.
  collect_by: Moment? = none,          // The deadline of the bundle that was presented last.
  pub readonly faults: Faults = Faults(),
}
  // The shutter has exactly the amount of the order that's presented, and otherwise nothing.
  claim if @latest is some(order) and order.fate is :presented {
    value_in(@cassettes, :shutter) == order.amount
  } else {
    is_clear(@cassettes, :shutter)
  }
  // So does the stacker, for an order that's stacked.
  claim if @latest is some(order) and order.fate is :stacked {
    value_in(@cassettes, :stacker) == order.amount
  } else {
    is_clear(@cassettes, :stacker)
  }

pub Machine is store.Row

pub fn Machine.new() -> Machine { Machine {} }

pub fn Machine.open_order(self) -> Order? {
  if @latest is some(order) and order.fate.is_open { order } else { none }
}

fn Machine.check_idle(self) {
  if @open_order() is not none { fail Refusal.busy }
}

// Exchanges all the cassettes and empties the bins, which begins a new cycle.
pub fn Machine.load(edit self, notes: NotesBySlot) {
  @check_idle()
  @cycle += 1
  @cassettes = arrays.map(notes, each => Cassette(each))
}

// Begins a new order, which becomes the latest.
pub fn Machine.count(edit self, id: OrderId, amount: Amount) {
  @check_idle()
  fate = counting.stack(edit @cassettes, edit @faults, amount)
  @latest = Order { id, amount, fate, cycle: @cycle, bundle: notes_in(@cassettes, :stacker) }
}

// ## Moving the latest order's bundle
// Each of these does nothing unless the bundle is where that motion starts.

pub fn Machine.present(edit self, collect_by: Moment?) {
  edit order = @latest else return
  if order.fate is not :stacked { return }
  order.move_bundle(edit @cassettes, :presented)
  @collect_by = collect_by
}

// The customer takes the bundle.
pub fn Machine.hand_over(edit self) {
  edit order = @latest else return
  if order.fate is :presented { order.move_bundle(edit @cassettes, :taken) }
}

pub fn Machine.retract(edit self) {
  edit order = @latest else return
  if not order.fate.is_open { return }
  order.move_bundle(edit @cassettes, if order.fate is :stacked { :canceled } else { :retracted })
}

pub fn Machine.is_overdue(self, now: Moment) -> Bool {
  @latest?.fate is some(:presented) and @collect_by is some(deadline) and now >= deadline
}

pub fn Machine.retract_if_overdue(edit self, now: Moment) {
  if not @is_overdue(now) { return }
  edit order = @latest else panic("an overdue bundle has an order")
  order.move_bundle(edit @cassettes, :uncollected)
}

// ## Faults

pub fn Machine.inject(edit self, injection: Injection) { @faults.arm(injection) }

pub fn Machine.disarm(edit self) { @faults = Faults() }
