// The tests' client, on top of the frames in test/wire.stet.
import codec
import server/scenarios { write_bytes }
import /test/wire
import ./requests { Request }

pub fn from_hex(text: Str) -> List<u8> {
  codec.from_hex(text.replace(" ", "")) else panic("not hex")
}

pub fn frame_for(request: Request) -> List<u8> {
  match request {
    :command(:load(slots)) =>
      wire.load(slots.map(each => (u32(each.denomination), u16(each.count))))
    :command(:purge(slot, level)) => wire.purge(u8(slot + 1), u16(level))
    :command(:count(id, amount)) => wire.count(id, u32(amount))
    :command(:reserve(id, amount, lifetime)) =>
      wire.reserve(id, u32(amount), u32((lifetime else 0s).ms()))
    :command(:present(id, timeout)) => wire.present(id, u32((timeout else 0s).ms()))
    :command(:retract(id)) => wire.retract(id)
    :command(:clear_jam) => wire.clear_jam()
    :command(:take_bundle(id)) => wire.take_bundle(id)
    :command(:inject(armed)) => wire.inject(armed.fault.name, armed.motion.name, armed.skip)
    :command(:disarm) => wire.disarm()
    :command(:cut_power) => wire.cut_power()
    :command(:restore_power) => wire.restore_power()
    :query(:sensors) => wire.sensors()
    :query(:order(id)) => wire.order(id)
    :query(:reservations) => wire.reservations()
    :query(:counters(cycle)) => wire.counters(cycle else 0)
  }
}

// Sends on the named connection, which stays open, and returns the replies as lines of text.
pub fn send(request: [u8], connection: Str = "host") -> Text {
  wire.describe(write_bytes(connection, request, 1s).bytes()) catch _ { "cut short" }
}
