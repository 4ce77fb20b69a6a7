// What the machine's sensors show.
import ./cassette { Cassette, is_clear }
import ./machine { Machine }
import ./mix { max_bundle_size }
import ./money { by_slot, slot_count }
import ./order { OrderId }

pub table Level | code: u8 {
  empty         | 0
  low           | 1
  enough        | 2
}

pub data Sensors {
  has_power: Bool,
  is_jammed: Bool,
  has_notes_in_stacker: Bool,
  has_notes_at_shutter: Bool,
  levels: [Level; slot_count],
  open_order: OrderId?,
  armed_faults: u8,
}

pub fn read(machine: Machine) -> Sensors {
  Sensors {
    has_power: machine.has_power,
    is_jammed: machine.is_jammed,
    has_notes_in_stacker: not is_clear(machine.cassettes, :stacker),
    has_notes_at_shutter: not is_clear(machine.cassettes, :shutter),
    levels: by_slot(slot => level_of(machine.cassettes[slot])),
    open_order: machine.open_order()?.id,
    armed_faults: u8(machine.faults.armed.size),
  }
}

fn level_of(cassette: Cassette) -> Level {
  left = cassette.count_in(:cassette)
  if left == 0 { :empty } else if left < max_bundle_size { :low } else { :enough }
}
