// Reads requests from bytes, and writes replies as bytes. PROTOCOL.md describes the format.
import cursor { Cursor }
import ./cassette { Place }
import ./faults { Fault, Injection, Motion, can_strike }
import ./money { Amount, Notes, NotesBySlot, Slot, slot_count }
import ./order { Order }
import ./refusal { Refusal }
import ./requests { Reply, Request }

// No HTTP, TLS or STUN message begins with this byte, so the listener never takes a frame for one.
const marker: u8 = 0xBD

pub const header_size = 4

table RequestKind | code: u8 | payload_size: Size {
  load            | 0x01     | 24
  count           | 0x02     | 12
  present         | 0x03     | 12
  retract         | 0x04     | 8
  clear_jam       | 0x05     | 0
  reserve         | 0x06     | 16
  purge           | 0x07     | 3
  take_bundle     | 0x10     | 8
  inject          | 0x11     | 4
  disarm          | 0x12     | 0
  power           | 0x13     | 1
  sensors         | 0x20     | 0
  counters        | 0x21     | 4
  order           | 0x22     | 8
  reservations    | 0x23     | 0
}

pub type Header { kind: RequestKind }

// Returns none unless the bytes begin a known request, and give the size that it has.
pub fn parse_header(bytes: [u8]) -> Header? {
  [first, code, _, _] = bytes else return none
  kind = try RequestKind.all.first_where(each => each.code == code)
  if first == marker and Int(try bytes.be16(2)) == kind.payload_size {
    Header { kind }
  } else {
    none
  }
}

pub fn Header.payload_size(self) -> Size { @kind.payload_size }

pub fn parse_request(header: Header, payload: [u8]) -> Request {
  require payload.size == header.payload_size()
  claim if succeeds
      and header.kind is :count | :reserve | :present | :retract | :take_bundle | :order {
    is_order_request(result, header.kind.code, payload)
  }

  claim if header.kind is :count { fails == (big_endian(payload[8..]) == 0) }
  claim if header.kind is :reserve { fails == (big_endian(payload[8..12]) == 0) }
  claim if header.kind is :purge {
    if 1 <= payload[0] <= 4 {
      succeeds
        and result is :command(:purge(slot, level))
        and slot + 1 == payload[0]
        and level == big_endian(payload[1..])
    } else {
      fails Refusal.bad_value
    }
  }

  var fields = cursor.new(payload)
  read_request(header.kind, edit fields) catch cursor.Error(_) {
    panic("a request's fields fit in its payload_size")
  }
}

fn read_request(kind: RequestKind, edit fields: Cursor) -> Request {
  match kind {
    :load => :command(:load(read_notes(edit fields)))
    :purge => :command(:purge(read_slot(edit fields), fields.be16()))
    :count => :command(:count(fields.be64(), read_amount(edit fields)))
    :reserve =>
      :command(:reserve(fields.be64(), read_amount(edit fields), read_time_limit(edit fields)))
    :present => :command(:present(fields.be64(), read_time_limit(edit fields)))
    :retract => :command(:retract(fields.be64()))
    :clear_jam => :command(:clear_jam)
    :take_bundle => :command(:take_bundle(fields.be64()))
    :inject => :command(:inject(read_injection(edit fields)))
    :disarm => :command(:disarm)
    :power => match fields.u8() {
      0 => :command(:cut_power)
      1 => :command(:restore_power)
      else => fail Refusal.bad_value
    }
    :sensors => :query(:sensors)
    :order => :query(:order(fields.be64()))
    :reservations => :query(:reservations)
    :counters => {
      cycle = fields.be32()
      :query(:counters(if cycle == 0 { none } else { cycle }))
    }
  }
}

// Callers number the slots from 1.
fn read_slot(edit fields: Cursor) -> Slot {
  Slot.of(Int(fields.u8()) - 1) else fail Refusal.bad_value
}

fn read_amount(edit fields: Cursor) -> Amount {
  Amount.of(fields.be32()) else fail Refusal.bad_value
}

fn read_time_limit(edit fields: Cursor) -> Duration? {
  ms = fields.be32()
  if ms == 0 { none } else { Duration.from_ms(ms) }
}

fn read_notes(edit fields: Cursor) -> NotesBySlot {
  var notes: NotesBySlot = [Notes {}; slot_count]
  for edit each in notes {
    denomination = fields.be32()
    count = fields.be16()
    if denomination == 0 and count > 0 { fail Refusal.bad_value }
    each = Notes { denomination, count }
  }

  notes
}

fn read_injection(edit fields: Cursor) -> Injection {
  fault_code = fields.u8()
  motion_code = fields.u8()
  fault = Fault.all.first_where(each => each.code == fault_code) else fail Refusal.bad_value
  motion = Motion.all.first_where(each => each.code == motion_code) else fail Refusal.bad_value
  if not can_strike(fault, motion) { fail Refusal.bad_value }
  Injection { fault, motion, skip: fields.be16() }
}

pub fn encode_reply(reply: Reply) -> List<u8> {
  claim if reply is :order(order) { is_order_frame(result, order) }

  var payload = List<u8>()
  match reply {
    :sensors(sensors) => {
      payload.push(byte_of(not sensors.has_power))
      payload.push(byte_of(sensors.is_jammed))
      payload.push(byte_of(sensors.has_notes_in_stacker))
      payload.push(byte_of(sensors.has_notes_at_shutter))
      for level in sensors.levels { payload.push(level.code) }
      payload.push(byte_of(sensors.open_order is not none))
      payload.put_be64(sensors.open_order else 0)
      payload.push(sensors.armed_faults)
      frame(0xA0, payload)
    }
    :counters(cycle, cassettes) => {
      payload.put_be32(cycle)
      for cassette in cassettes {
        payload.put_be32(u32(cassette.denomination))
        payload.put_be16(u16(cassette.loaded))
        for place in Place.all { payload.put_be16(u16(cassette.count_in(place))) }
      }

      frame(0xA1, payload)
    }
    :order(order) => {
      payload.put_be64(order.id)
      payload.put_be32(u32(order.amount))
      payload.push(order.fate.code)
      payload.put_be32(order.cycle)
      for notes in order.bundle {
        payload.put_be32(u32(notes.denomination))
        payload.put_be16(u16(notes.count))
      }

      frame(0xA2, payload)
    }
    :reservations(free, ids) => {
      for notes in free { payload.put_be16(u16(notes.count)) }
      payload.push(u8(ids.size))
      for id in ids { payload.put_be64(id) }
      frame(0xA3, payload)
    }
    :refused(refusal) => frame(0xEE, [refusal.code])
  }
}

fn byte_of(flag: Bool) -> u8 {
  if flag { 1 } else { 0 }
}

fn frame(code: u8, payload: [u8]) -> List<u8> {
  concat([[marker, code], u16(payload.size).be_bytes(), payload])
}

// ## Terms for the claims

// The request is about the order, and for the amount, that its bytes give.
spec fn is_order_request(request: Request, code: u8, payload: [u8]) -> Bool {
  if payload.size < 8 { return false }
  (id, rest) = (big_endian(payload[..8]), big_endian(payload[8..]))
  match request {
    :command(:count(asked, amount)) => code == 0x02 and asked == id and amount == rest
    :command(:reserve(asked, amount, _)) =>
      code == 0x06 and asked == id and payload.size == 16 and amount == big_endian(payload[8..12])
    :command(:present(asked, _)) => code == 0x03 and asked == id
    :command(:retract(asked)) => code == 0x04 and asked == id
    :command(:take_bundle(asked)) => code == 0x10 and asked == id
    :query(:order(asked)) => code == 0x22 and asked == id
    else => false
  }
}

// The bytes are the ORDER reply for this order.
spec fn is_order_frame(bytes: [u8], order: Order) -> Bool {
  bytes.size == 45
    and bytes[..4] == [0xBD, 0xA2, 0, 41]
    and big_endian(bytes[4..12]) == order.id
    and big_endian(bytes[12..16]) == order.amount
    and bytes[16] == order.fate.code
    and big_endian(bytes[17..21]) == order.cycle
    and every slot in 0..4 {
      at = 21 + 6 * slot
      big_endian(bytes[at..at + 4]) == order.bundle[slot].denomination
        and big_endian(bytes[at + 4..at + 6]) == order.bundle[slot].count
    }
}
