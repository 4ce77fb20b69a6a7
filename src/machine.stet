// The mechanism. Nothing here waits or uses a port, so each motion happens in one step.
import arrays
import server/store
import ./cassette { Cassette }
import ./money { Notes, NotesBySlot, slot_count }

pub type Cassettes = [Cassette; slot_count]

pub type Machine {
  // A cycle lasts from one load of cassettes to the next. In cycle 0 there are none yet.
  pub readonly cycle: u32 = 0,
  pub readonly cassettes: Cassettes = [Cassette(Notes {}); slot_count],
}

pub Machine is store.Row

pub fn Machine.new() -> Machine { Machine {} }

// Exchanges all the cassettes and empties the bins, which begins a new cycle.
pub fn Machine.load(edit self, notes: NotesBySlot) {
  @cycle += 1
  @cassettes = arrays.map(notes, each => Cassette(each))
}
