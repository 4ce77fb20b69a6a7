// The saved data, which is the machine and its history.
import server/saved_state
import server/store
import ./machine { Cassettes, Machine }
import ./money { NotesBySlot }
import ./refusal { Refusal }
import ./requests { Command, Query, Reply }

data ClosedCycle { cassettes: Cassettes }

pub type State {
  pub readonly machine: Machine = Machine(),
  closed_cycles: store.Table<u32, ClosedCycle> = store.Table(),
}

pub State is store.Tables

pub const database = saved_state.Database<State>.new()

pub State is saved_state.Stored {
  // This runs after every change, and nothing is saved if a rule is broken.
  fn rules(before: State, after: State, edit tx: saved_state.Tx) {
    cycles_are_fixed = after.closed_cycles.all_old_rows(before.closed_cycles, _ => false)
    tx.guard_rule("a closed cycle's counters never change", cycles_are_fixed)
  }
}

pub fn State.new() -> State { State {} }

pub fn State.apply(edit self, command: Command) {
  match command {
    :load(notes) => @load(notes)
  }
}

fn State.load(edit self, notes: NotesBySlot) {
  cycle = @machine.cycle
  closed = ClosedCycle { cassettes: @machine.cassettes }
  @machine.load(notes)
  @closed_cycles.insert(cycle, closed)
}

pub fn State.answer(self, query: Query) -> Reply {
  match query {
    :counters(cycle) => @counters(cycle else @machine.cycle)
  }
}

fn State.counters(self, cycle: u32) -> Reply {
  if cycle == @machine.cycle { return :counters(cycle, @machine.cassettes) }
  closed = @closed_cycles.get(cycle) else return :refused(Refusal.unknown_cycle)
  :counters(cycle, closed.cassettes)
}
