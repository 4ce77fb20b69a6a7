// What a caller can ask for, and what it's told, apart from how either is written as bytes.
import ./cassette { Cassettes }
import ./faults { Injection }
import ./money { Amount, NoteCount, NotesBySlot, Slot }
import ./order { Order, OrderId }
import ./refusal { Refusal }
import ./sensors { Sensors }

pub type Request = command(Command) | query(Query)

pub type Command =
  | load(NotesBySlot)
  | purge(slot: Slot, level: NoteCount)
  | count(id: OrderId, amount: Amount)
  | reserve(id: OrderId, amount: Amount, lifetime: Duration?)
  | present(id: OrderId, timeout: Duration?)
  | retract(OrderId)
  | clear_jam
  | take_bundle(OrderId)
  | inject(Injection)
  | disarm
  | cut_power
  | restore_power

pub type Query =
  | counters(cycle: u32?)  // With none, the current cycle.
  | order(OrderId)
  | reservations
  | sensors

pub type Reply =
  | counters(cycle: u32, cassettes: Cassettes)
  | order(Order)
  | reservations(free: NotesBySlot, ids: List<OrderId>)
  | sensors(Sensors)
  | refused(Refusal)

// A command's reply is the answer to this query, just after the command.
pub fn Command.follow_up(self) -> Query {
  match self {
    :load(_) | :purge(_, _) => :counters(none)
    :count(id, _) | :reserve(id, _, _) | :present(id, _) | :retract(id) | :take_bundle(id) =>
      :order(id)
    :clear_jam | :inject(_) | :disarm | :cut_power | :restore_power => :sensors
  }
}
