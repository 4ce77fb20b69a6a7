// Bad and split frames, and slow or silent connections.
import server/scenarios { wait, write_bytes }
import /test/wire { counters, load }
import ../client { from_hex, send }
import ../main { with_server }

with scenarios

test "a bad header closes the connection, and the frames after it aren't run" {
  with_server(() => {
    header = each("00 21 0004", "BD 7F 0000", "BD 21 0003", "BD 21 FFFF")
    reply = write_bytes("stranger", from_hex(header) + load([(50, 1)]), 1s)
    expect reply.bytes() == from_hex("BD EE 0001 01")
    expect reply.is_closed()
    expect send(counters()) == "cycle 0"
  })
}

test "a frame may arrive a byte at a time" {
  with_server(() => {
    request = counters()
    for byte in request[..request.size - 1] { expect send([byte]) == "" }
    expect send(request.last_items(1)) == "cycle 0"
  })
}

test "a connection that begins as HTTP does is closed with no reply" {
  with_server(() => {
    reply = write_bytes("browser", concat(["POST / HTTP/1.1\r\n\r\n", load([(50, 1)])]), 1s)
    expect reply.bytes() == "" and reply.is_closed()
    expect send(counters()) == "cycle 0"
  })
}

fn is_open(connection: Str) -> Bool { not write_bytes(connection, [], 100ms).is_closed() }

test "a frame has 30 seconds to arrive, however it's split" {
  with_server(() => {
    request = counters()
    expect send(request[..1]) == ""
    wait(25s)
    expect send(request[1..each(2, 4, 7)]) == ""
    expect is_open("host")
    wait(6s)
    expect not is_open("host")
  })
}

test "a connection may be silent for an hour" {
  with_server(() => {
    _ = send(each([], counters()))
    wait(59m)
    expect is_open("host")
    wait(4m)
    expect not is_open("host")
  })
}
