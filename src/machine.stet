// The mechanism. Nothing here waits or uses a port, so each motion happens in one step.
import arrays
import server/store
import ./cassette { Cassette, Cassettes, notes_in }
import ./counting
import ./money { Amount, Notes, NotesBySlot, slot_count }
import ./order { Order, OrderId }
import ./refusal { Refusal }

pub type Machine {
  // A cycle lasts from one load of cassettes to the next. In cycle 0 there are none yet.
  pub readonly cycle: u32 = 0,
  pub readonly cassettes: Cassettes = [Cassette(Notes {}); slot_count],
  pub readonly latest: Order? = none,  // No earlier order can still be open.
}

pub Machine is store.Row

pub fn Machine.new() -> Machine { Machine {} }

fn Machine.check_idle(self) {
  if @latest is some(latest) and latest.fate.is_open { fail Refusal.busy }
}

// Exchanges all the cassettes and empties the bins, which begins a new cycle.
pub fn Machine.load(edit self, notes: NotesBySlot) {
  @check_idle()
  @cycle += 1
  @cassettes = arrays.map(notes, each => Cassette(each))
}

// Begins a new order, which becomes the latest.
pub fn Machine.count(edit self, id: OrderId, amount: Amount) {
  @check_idle()
  fate = counting.stack(edit @cassettes, amount)
  @latest = Order { id, amount, fate, cycle: @cycle, bundle: notes_in(@cassettes, :stacker) }
}
