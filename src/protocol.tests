import /test/wire
import ./client { from_hex }
import ./faults { Injection }
import ./money { Amount, NoteCount, NotesBySlot, Slot }
import ./requests { Request }
import ./state { State }

// Runs one frame, and returns the reply's, which is empty if a power loss struck.
pub fn exchange(edit state: State, request: [u8], now: Moment = Moment.epoch()) -> List<u8> {
  header = parse_header(request[..header_size]) else panic("a bad header")
  reply: Reply? = match parse_request(header, request[header_size..]) {
    :command(command) => state.run(command, now) catch refusal { :refused(refusal) }
    :query(query) => state.answer(query)
  }

  encode_reply(reply else return [])
}

test "the example in PROTOCOL.md" {
  var state = State()
  _ = exchange(edit state, wire.load([(50, 100), (20, 100)]))
  expect exchange(edit state, from_hex("BD 02 000C 0000000000000007 00000078"))
    == from_hex("BD A2 0029 0000000000000007 00000078 01 00000001")
      + from_hex("00000032 0002 00000014 0001 00000000 0000 00000000 0000")
}

test "the bytes of a PURGE, and of its repeat" {
  var state = State()
  _ = exchange(edit state, wire.load([(50, 100), (20, 100)]))
  for _ in 0..2 {
    expect exchange(edit state, from_hex("BD 07 0003  01 0031"))
      == from_hex("BD A1 0054 00000001")
        + from_hex("00000032 0064  0031 0000 0000 0000 0033 0000 0000")
        + from_hex("00000014 0064  0064 0000 0000 0000 0000 0000 0000")
        + from_hex("00000000 0000  0000 0000 0000 0000 0000 0000 0000")
        + from_hex("00000000 0000  0000 0000 0000 0000 0000 0000 0000")
  }
}

test "the bytes of a RESERVE and a GET_RESERVATIONS" {
  var state = State()
  _ = exchange(edit state, wire.load([(50, 3), (20, 5)]))
  expect exchange(edit state, from_hex("BD 06 0010 0000000000000001 00000064 00000000"))
    == from_hex("BD A2 0029 0000000000000001 00000064 0C 00000001")
      + from_hex("00000032 0002 00000014 0000 00000000 0000 00000000 0000")
  expect exchange(edit state, from_hex("BD 23 0000"))
    == from_hex("BD A3 0011 0001 0005 0000 0000 01 0000000000000001")
}

test "the bytes of RESERVATIONS, with large numbers" {
  var state = State()
  _ = exchange(edit state, wire.load([(0, 0), (5, 0x0102), (20, 0), (0xF1E2_D3C4, 0xFEDC)]))
  _ = exchange(edit state, wire.reserve(0xF0E1_D2C3_B4A5_9687, 0xF1E2_D3C4))
  _ = exchange(edit state, wire.reserve(0, 5))
  expect exchange(edit state, wire.reservations())
    == from_hex("BD A3 0019  0000 0101 0000 FEDB  02 F0E1D2C3B4A59687 0000000000000000")
}

test "an unpayable RESERVE lists the denominations with no notes, as an unpayable COUNT does" {
  var state = State()
  _ = exchange(edit state, wire.load([(50, 3), (20, 5)]))
  expect exchange(edit state, each(wire.count(1, 30), wire.reserve(1, 30)))
    == from_hex("BD A2 0029 0000000000000001 0000001E 07 00000001")
      + from_hex("00000032 0000 00000014 0000 00000000 0000 00000000 0000")
}

test "each request is read as it was sent, over the whole range of its fields" (
  id: u64,
  amount: Amount,
  timeout_ms: u32,
  cycle: u32,
  notes: NotesBySlot,
  injection: Injection,
  slot: Slot,
  level: NoteCount,
) {
  time_limit: Duration? = if timeout_ms > 0 { Duration.from_ms(timeout_ms) } else { none }
  requests: List<Request> = [
    :command(:load(notes)),
    :command(:purge(slot, level)),
    :command(:count(id, amount)),
    :command(:reserve(id, amount, time_limit)),
    :command(:present(id, time_limit)),
    :command(:inject(injection)),
    :query(:counters(if cycle > 0 { cycle } else { none })),
  ]

  for request in requests {
    sent = client.frame_for(request)
    header = parse_header(sent[..header_size]) else panic("a bad header")
    expect parse_request(header, sent[header_size..]) == request
  }
}

// The client's words leave out empty slots, and the generated runs only use small numbers.
test "the bytes of COUNTERS and SENSORS, with large numbers and an empty cassette" {
  var state = State()
  _ = exchange(edit state, wire.load([(0, 0), (0xF1E2_D3C4, 0xFEDC), (20, 0), (5, 49)]))
  _ = exchange(edit state, wire.count(0xF0E1_D2C3_B4A5_9687, 0xF1E2_D3C4 + 10))
  expect exchange(edit state, wire.counters())
    == from_hex("BD A1 0054 00000001")
      + from_hex("00000000 0000  0000 0000 0000 0000 0000 0000 0000")
      + from_hex("F1E2D3C4 FEDC  FEDB 0001 0000 0000 0000 0000 0000")
      + from_hex("00000014 0000  0000 0000 0000 0000 0000 0000 0000")
      + from_hex("00000005 0031  002F 0002 0000 0000 0000 0000 0000")
  expect exchange(edit state, wire.inject("jam"))
    == from_hex("BD A0 0012  00 00 01 00  00 02 00 01  01 F0E1D2C3B4A59687  01")
}

test "any payload is either refused or run" (frames: List<(RequestKind, [u8; 24])>) {
  var state = State()
  for (kind, bytes) in frames {
    reply = exchange(edit state, frame(kind.code, bytes[..kind.payload_size])) catch _ { continue }
    expect reply.is_empty() or reply.be16(2) == u16(reply.size - header_size)
  }
}
