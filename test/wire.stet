// Writes requests and reads replies, for the tests and the scripts. It's written from PROTOCOL.md,
// and shares nothing with protocol.stet.
import cursor { Cursor }

fn frame(code: u8, payload: [u8]) -> List<u8> {
  concat([[0xBD, code], u16(payload.size).be_bytes(), payload])
}

// ## Requests

// Takes a denomination and a count for each of the first slots, and leaves the rest empty.
pub fn load(cassettes: [(u32, u16)]) -> List<u8> {
  var payload = List<u8>()
  for (denomination, count) in cassettes {
    payload.put_be32(denomination)
    payload.put_be16(count)
  }

  payload.grow_to(24, 0)
  frame(0x01, payload)
}

// The first slot is 1.
pub fn purge(slot: u8, level: u16) -> List<u8> { frame(0x07, concat([[slot], level.be_bytes()])) }

pub fn count(id: u64, amount: u32) -> List<u8> {
  frame(0x02, concat([id.be_bytes(), amount.be_bytes()]))
}

pub fn reserve(id: u64, amount: u32, lifetime_ms: u32 = 0) -> List<u8> {
  frame(0x06, concat([id.be_bytes(), amount.be_bytes(), lifetime_ms.be_bytes()]))
}

pub fn present(id: u64, timeout_ms: u32 = 0) -> List<u8> {
  frame(0x03, concat([id.be_bytes(), timeout_ms.be_bytes()]))
}

pub fn retract(id: u64) -> List<u8> { frame(0x04, id.be_bytes()) }

pub fn clear_jam() -> List<u8> { frame(0x05, []) }

pub fn take_bundle(id: u64) -> List<u8> { frame(0x10, id.be_bytes()) }

const faults: List<Text> = ["double", "runs_dry", "jam", "power_loss"]
const motions: List<Text> = ["pick", "present", "retract"]

pub fn inject(fault: Str, motion: Str = "pick", skip: u16 = 0) -> List<u8> {
  frame(0x11, concat([[code_in(faults, fault), code_in(motions, motion)], skip.be_bytes()]))
}

fn code_in(names: [Text], name: Str) -> u8 {
  u8(1 + (names.find_where(each => each == name) else panic("no such name")))
}

pub fn disarm() -> List<u8> { frame(0x12, []) }

pub fn cut_power() -> List<u8> { frame(0x13, [0]) }

pub fn restore_power() -> List<u8> { frame(0x13, [1]) }

pub fn sensors() -> List<u8> { frame(0x20, []) }

pub fn order(id: u64) -> List<u8> { frame(0x22, id.be_bytes()) }

pub fn counters(cycle: u32 = 0) -> List<u8> { frame(0x21, cycle.be_bytes()) }

pub fn reservations() -> List<u8> { frame(0x23, []) }

// ## Replies

// Returns the next reply's code and payload.
fn read_frame(edit frames: Cursor) -> (u8, List<u8>) {
  if frames.u8() != 0xBD { panic("a reply has no marker") }
  code = frames.u8()
  (code, frames.bytes(Int(frames.be16())))
}

pub fn has_whole_frame(bytes: [u8]) -> Bool {
  bytes.be16(2) is some(size) and bytes.size >= 4 + size
}

// Returns a line of text for each reply.
pub fn describe(replies: [u8]) -> Text {
  var lines = List<Text>(), frames = cursor.new(replies)
  while not frames.is_at_end() {
    (code, payload) = read_frame(edit frames)
    var fields = cursor.new(payload)
    lines.push(match code {
      0xA0 => describe_sensors(edit fields)
      0xA1 => describe_counters(edit fields)
      0xA2 => describe_order(edit fields)
      0xA3 => describe_reservations(edit fields)
      0xEE => "refused: {refusals[fields.u8() - 1]}"
      else => panic("a reply has an unknown code")
    })

    if not fields.is_at_end() { panic("a reply is too long") }
  }

  lines.join("\n")
}

const refusals: List<Text> = [
  "bad_frame", "bad_value", "not_saved", "unknown_cycle", "unknown_order", "conflict", "busy",
  "too_many_faults", "jammed", "no_power", "too_many_reservations", "notes_held",
]

// Lists the flags that are set, and has a digit for each slot's level, as in "stacker levels 2100".
fn describe_sensors(edit fields: Cursor) -> Text {
  var text = ""
  for flag in ["off", "jammed", "stacker", "shutter"] {
    if fields.u8() == 1 { text.add("{flag} ") }
  }

  text.add("levels ")
  for _ in 0..4 { text.add("{fields.u8()}") }
  has_order = fields.u8() == 1
  id = fields.be64()
  if has_order { text.add(" order {id}") }
  armed = fields.u8()
  if armed > 0 { text.add(" armed {armed}") }
  text
}

const places: List<Text> = [
  "cassette", "stacker", "shutter", "customer", "reject_bin", "retract_bin", "uncertain",
]

pub data SlotCounters { denomination: Int, loaded: Int, notes_in: Map<Text, Int> }

fn read_slots(edit fields: Cursor) -> List<SlotCounters> {
  List.filled_by(4, _ => SlotCounters {
    denomination: fields.be32(),
    loaded: fields.be16(),
    notes_in: Map.of(places, place => (place, Int(fields.be16()))),
  })
}

// The numbers in a COUNTERS reply.
pub fn slots_of(reply: [u8]) -> List<SlotCounters> {
  var frames = cursor.new(reply)
  (code, payload) = read_frame(edit frames)
  if code != 0xA1 { panic("expected the counters, and got {describe(reply)}") }
  var fields = cursor.new(payload)
  _cycle = fields.be32()
  read_slots(edit fields)
}

// Leaves out the empty slots and places, as in "cycle 1; 50x10: cassette 8 stacker 2".
fn describe_counters(edit fields: Cursor) -> Text {
  var text = "cycle {fields.be32()}"
  for slot in read_slots(edit fields) {
    if slot.loaded > 0 { text.add("; {slot.denomination}x{slot.loaded}:") }
    for place, count in slot.notes_in {
      if count > 0 { text.add(" {place} {count}") }
    }
  }

  text
}

const fates: List<Text> = [
  "stacked", "presented", "taken", "canceled", "retracted", "uncollected", "unpayable", "ran_out",
  "jammed", "power_lost", "uncertain", "reserved", "expired", "broken",
]

// As in "order 7 for 120 stacked 50x2 20x1". The cycle is left out if it's 1.
fn describe_order(edit fields: Cursor) -> Text {
  var text = "order {fields.be64()} for {fields.be32()} {fates[fields.u8() - 1]}"
  cycle = fields.be32()
  for _ in 0..4 {
    denomination = fields.be32()
    notes = fields.be16()
    if notes > 0 { text.add(" {denomination}x{notes}") }
  }

  if cycle == 1 { text } else { "{text} in cycle {cycle}" }
}

// As in "free 1 5 0 0; ids 7 9".
fn describe_reservations(edit fields: Cursor) -> Text {
  var text = "free"
  for _ in 0..4 { text.add(" {fields.be16()}") }
  text.add("; ids")
  for _ in 0..fields.u8() { text.add(" {fields.be64()}") }
  text
}
