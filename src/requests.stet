// What a caller can ask for, and what it's told, apart from how either is written as bytes.
import ./machine { Cassettes }
import ./money { NotesBySlot }
import ./refusal { Refusal }

pub type Request = command(Command) | query(Query)

pub type Command = | load(NotesBySlot)

pub type Query =
  | counters(cycle: u32?)  // With none, the current cycle.

pub type Reply = counters(cycle: u32, cassettes: Cassettes) | refused(Refusal)

// A command's reply is the answer to this query, just after the command.
pub fn Command.follow_up(self) -> Query {
  match self {
    :load(_) => :counters(none)
  }
}
