import ./client { from_hex }
import ./state { State }

// Runs one frame, and returns the reply's.
fn exchange(edit state: State, request: [u8]) -> List<u8> {
  header = parse_header(request[..header_size]) else panic("a bad header")
  reply = match parse_request(header, request[header_size..]) {
    :command(command) => state.run(command, Moment.epoch()) else return []
    :query(query) => state.answer(query)
  }

  encode_reply(reply)
}

test "the example in PROTOCOL.md" {
  var state = State()
  _ = exchange(edit state, client.load([(50, 100), (20, 100)]))
  expect exchange(edit state, from_hex("BD 02 000C 0000000000000007 00000078"))
    == from_hex("BD A2 0029 0000000000000007 00000078 01 00000001")
      + from_hex("00000032 0002 00000014 0001 00000000 0000 00000000 0000")
}

test "any payload is either refused or run" (frames: List<(RequestKind, [u8; 24])>) {
  var state = State()
  for (kind, bytes) in frames {
    reply = exchange(edit state, frame(kind.code, bytes[..kind.payload_size])) catch _ { continue }
    expect reply.is_empty() or reply.be16(2) == u16(reply.size - header_size)
  }
}
