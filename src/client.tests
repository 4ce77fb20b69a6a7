// A client for the tests. It's written from PROTOCOL.md, and shares nothing with protocol.stet.
import codec
import cursor { Cursor }
import server/scenarios { write_bytes }
import ./requests { Request }

pub fn from_hex(text: Str) -> List<u8> {
  codec.from_hex(text.replace(" ", "")) else panic("not hex")
}

fn frame(code: u8, payload: [u8]) -> List<u8> {
  concat([[0xBD, code], u16(payload.size).be_bytes(), payload])
}

// ## Requests

// Takes a denomination and a count for each of the first slots, and leaves the rest empty.
pub fn load(cassettes: [(u32, u16)]) -> List<u8> {
  var payload = List<u8>()
  for (denomination, count) in cassettes {
    payload.put_be32(denomination)
    payload.put_be16(count)
  }

  payload.grow_to(24, 0)
  frame(0x01, payload)
}

// The first slot is 1.
pub fn purge(slot: u8, level: u16) -> List<u8> { frame(0x07, concat([[slot], level.be_bytes()])) }

pub fn count(id: u64, amount: u32) -> List<u8> {
  frame(0x02, concat([id.be_bytes(), amount.be_bytes()]))
}

pub fn reserve(id: u64, amount: u32, lifetime_ms: u32 = 0) -> List<u8> {
  frame(0x06, concat([id.be_bytes(), amount.be_bytes(), lifetime_ms.be_bytes()]))
}

pub fn present(id: u64, timeout_ms: u32 = 0) -> List<u8> {
  frame(0x03, concat([id.be_bytes(), timeout_ms.be_bytes()]))
}

pub fn retract(id: u64) -> List<u8> { frame(0x04, id.be_bytes()) }

pub fn clear_jam() -> List<u8> { frame(0x05, []) }

pub fn take_bundle(id: u64) -> List<u8> { frame(0x10, id.be_bytes()) }

const faults: List<Text> = ["double", "runs_dry", "jam", "power_loss"]
const motions: List<Text> = ["pick", "present", "retract"]

pub fn inject(fault: Str, motion: Str = "pick", skip: u16 = 0) -> List<u8> {
  frame(0x11, concat([[code_in(faults, fault), code_in(motions, motion)], skip.be_bytes()]))
}

fn code_in(names: [Text], name: Str) -> u8 {
  u8(1 + (names.find_where(each => each == name) else panic("no such name")))
}

pub fn disarm() -> List<u8> { frame(0x12, []) }

pub fn cut_power() -> List<u8> { frame(0x13, [0]) }

pub fn restore_power() -> List<u8> { frame(0x13, [1]) }

pub fn sensors() -> List<u8> { frame(0x20, []) }

pub fn order(id: u64) -> List<u8> { frame(0x22, id.be_bytes()) }

pub fn counters(cycle: u32 = 0) -> List<u8> { frame(0x21, cycle.be_bytes()) }

pub fn reservations() -> List<u8> { frame(0x23, []) }

pub fn frame_for(request: Request) -> List<u8> {
  match request {
    :command(:load(slots)) => load(slots.map(each => (u32(each.denomination), u16(each.count))))
    :command(:purge(slot, level)) => purge(u8(slot + 1), u16(level))
    :command(:count(id, amount)) => count(id, u32(amount))
    :command(:reserve(id, amount, lifetime)) =>
      reserve(id, u32(amount), u32((lifetime else 0s).ms()))
    :command(:present(id, timeout)) => present(id, u32((timeout else 0s).ms()))
    :command(:retract(id)) => retract(id)
    :command(:clear_jam) => clear_jam()
    :command(:take_bundle(id)) => take_bundle(id)
    :command(:inject(armed)) => inject(armed.fault.name, armed.motion.name, armed.skip)
    :command(:disarm) => disarm()
    :command(:cut_power) => cut_power()
    :command(:restore_power) => restore_power()
    :query(:sensors) => sensors()
    :query(:order(id)) => order(id)
    :query(:reservations) => reservations()
    :query(:counters(cycle)) => counters(cycle else 0)
  }
}

// ## Replies

// Sends on the named connection, which stays open, and returns the replies as lines of text.
pub fn send(request: [u8], connection: Str = "host") -> Text {
  describe(write_bytes(connection, request, 1s).bytes()) catch _ { "cut short" }
}

pub fn describe(replies: [u8]) -> Text {
  var lines = List<Text>(), frames = cursor.new(replies)
  while not frames.is_at_end() {
    if frames.u8() != 0xBD { panic("a reply has no marker") }
    code = frames.u8()
    var fields = cursor.new(frames.bytes(Int(frames.be16())))
    lines.push(match code {
      0xA0 => describe_sensors(edit fields)
      0xA1 => describe_counters(edit fields)
      0xA2 => describe_order(edit fields)
      0xA3 => describe_reservations(edit fields)
      0xEE => "refused: {refusals[fields.u8() - 1]}"
      else => panic("a reply has an unknown code")
    })

    if not fields.is_at_end() { panic("a reply is too long") }
  }

  lines.join("\n")
}

const refusals: List<Text> = [
  "bad_frame", "bad_value", "not_saved", "unknown_cycle", "unknown_order", "conflict", "busy",
  "too_many_faults", "jammed", "no_power", "too_many_reservations", "notes_held",
]

// Lists the flags that are set, and has a digit for each slot's level, as in "stacker levels 2100".
fn describe_sensors(edit fields: Cursor) -> Text {
  var text = ""
  for flag in ["off", "jammed", "stacker", "shutter"] {
    if fields.u8() == 1 { text.add("{flag} ") }
  }

  text.add("levels ")
  for _ in 0..4 { text.add("{fields.u8()}") }
  has_order = fields.u8() == 1
  id = fields.be64()
  if has_order { text.add(" order {id}") }
  armed = fields.u8()
  if armed > 0 { text.add(" armed {armed}") }
  text
}

const places: List<Text> = [
  "cassette", "stacker", "shutter", "customer", "reject_bin", "retract_bin", "uncertain",
]

// Leaves out the empty slots and places, as in "cycle 1; 50x10: cassette 8 stacker 2".
fn describe_counters(edit fields: Cursor) -> Text {
  var text = "cycle {fields.be32()}"
  for _ in 0..4 {
    denomination = fields.be32()
    loaded = fields.be16()
    if loaded > 0 { text.add("; {denomination}x{loaded}:") }
    for place in places {
      count = fields.be16()
      if count > 0 { text.add(" {place} {count}") }
    }
  }

  text
}

const fates: List<Text> = [
  "stacked", "presented", "taken", "canceled", "retracted", "uncollected", "unpayable", "ran_out",
  "jammed", "power_lost", "uncertain", "reserved", "expired", "broken",
]

// As in "order 7 for 120 stacked 50x2 20x1". The cycle is left out if it's 1.
fn describe_order(edit fields: Cursor) -> Text {
  var text = "order {fields.be64()} for {fields.be32()} {fates[fields.u8() - 1]}"
  cycle = fields.be32()
  for _ in 0..4 {
    denomination = fields.be32()
    notes = fields.be16()
    if notes > 0 { text.add(" {denomination}x{notes}") }
  }

  if cycle == 1 { text } else { "{text} in cycle {cycle}" }
}

// As in "free 1 5 0 0; ids 7 9".
fn describe_reservations(edit fields: Cursor) -> Text {
  var text = "free"
  for _ in 0..4 { text.add(" {fields.be16()}") }
  text.add("; ids")
  for _ in 0..fields.u8() { text.add(" {fields.be64()}") }
  text
}
