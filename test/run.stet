// Runs the built server on real sockets, with many clients and the largest sizes. It starts in an
// empty folder, with the program's path in PROGRAM and a free port in PORT.
import exec
import net
import settings
import tasks

const client_count = 50
const orders_per_client = 4

// Where an ORDER reply has the fate, and the fates that matter here.
const fate_offset = 16
const stacked: u8 = 1
const taken: u8 = 3
const reserved: u8 = 12

fn main() {
  port = settings.port("PORT") else panic("PORT isn't set")
  first = start_server(port)
  operator = net.connect("127.0.0.1", port)
  check_largest_purge(operator)
  check_largest_order(operator)
  check_most_reservations(operator)
  check_most_restarts(operator)

  load(operator, [10, 20, 50, 100])
  withdraw_at_once(port)
  expect_paid(operator, client_count * orders_per_client * 180)

  // After a kill, every order is repeated, and none is paid again.
  _ = exec.stop(first, :kill, 10s)
  second = start_server(port)
  withdraw_at_once(port)
  expect_paid(net.connect("127.0.0.1", port), client_count * orders_per_client * 180)
  if exec.stop(second, :term, 10s) is not :exited(0) { panic("the server didn't stop cleanly") }
}

fn start_server(port: net.Port) -> exec.Child {
  program = Env.get("PROGRAM") else panic("PROGRAM isn't set")
  command = exec.any_program(program, ["--listen", "127.0.0.1:{port}"])
  :started(server) = exec.start(command, exec.Start { output: :pipe, error: :inherit })
    else panic("the server didn't start")
  if Exec.stream(server, :output)?.next() is none { panic("the server didn't start") }
  server
}

// Sends one request, and returns the whole frame of its reply.
fn call(server: net.Conn, code: u8, payload: [u8]) -> List<u8> {
  server.add(concat([[0xBD, code], u16(payload.size).be_bytes(), payload]))
  var reply = List<u8>()
  while reply.be16(2) is not some(size) or reply.size < 4 + size {
    reply.extend(server.next() else panic("the server closed the connection"))
  }

  reply
}

// Loads four full cassettes.
fn load(server: net.Conn, denominations: [u32]) {
  payload = denominations.flat_map(each => concat([each.be_bytes(), [0xFF, 0xFF]]))
  if call(server, 0x01, payload)[1] != 0xA1 { panic("the load was refused") }
}

fn count(server: net.Conn, id: u64, amount: u32) -> List<u8> {
  call(server, 0x02, concat([id.be_bytes(), amount.be_bytes()]))
}

// The largest amount, in the largest bundle, through as many doubles as can be armed.
fn check_largest_order(server: net.Conn) {
  load(server, [85_899_344, 85_899_345, 85_899_346, 85_899_347])
  for _ in 0..255 { _ = call(server, 0x11, [1, 1, 0, 0]) }
  id = u64.max_value()
  if count(server, id, u32.max_value())[fate_offset] != stacked { panic("it wasn't stacked") }
  _ = call(server, 0x04, id.be_bytes())
}

// Purges every slot to 0, and returns how many notes are then in the reject bin.
fn purge_all(server: net.Conn) -> Int {
  var rejected = 0
  for slot in 0..4 {
    counters = call(server, 0x07, [u8(slot + 1), 0, 0])[8 + 20 * slot..]
    rejected += counters.be16(14) else panic("the purge was refused")
  }

  rejected
}

fn check_largest_purge(server: net.Conn) {
  load(server, [u32.max_value(); 4])
  if purge_all(server) != 4 * 0xFFFF { panic("the cassettes weren't emptied") }
}

// As many of the largest orders as can be reserved, through a load that gives each a new mix, and a
// purge of all the other notes.
fn check_most_reservations(server: net.Conn) {
  ids = List.filled_by(255, index => u64.max_value() - 1 - u64(index))
  for id in ids {
    reply = call(server, 0x06, concat([id.be_bytes(), [0xFF; 8]]))
    if reply[fate_offset] != reserved { panic("it wasn't reserved") }
  }

  load(server, [85_899_347, 85_899_346, 85_899_345, 85_899_344])
  if purge_all(server) != 4 * 0xFFFF - 255 * 50 { panic("the wrong notes were purged") }
  listed = call(server, 0x23, [])[12..]
  if listed != concat([[255], ids.flat_map(id => copy id.be_bytes()[..])]) {
    panic("the list is wrong")
  }

  for id in ids {
    if count(server, id, u32.max_value())[fate_offset] != stacked { panic("it wasn't stacked") }
    _ = call(server, 0x04, id.be_bytes())
  }
}

// Each of 255 doubles runs the count out and costs one more reservation its mix. The small notes
// make the search for a new mix as long as it can be.
fn check_most_restarts(server: net.Conn) {
  small = [1, 2, 3].flat_map(value => concat([u32(value).be_bytes(), [0xFF, 0xFF]]))
  _ = call(server, 0x01, concat([small, u32(1000).be_bytes(), u16(2 * 255 + 1).be_bytes()]))
  id: u64 = 1 << 32
  for other in 1..=255 {
    _ = call(server, 0x06, concat([(id + u64(other)).be_bytes(), u32(2000).be_bytes(), [0; 4]]))
    _ = call(server, 0x11, [1, 1, 0, 0])
  }

  if count(server, id, 1000)[fate_offset] != stacked { panic("it didn't get the last note") }
  if call(server, 0x23, [])[12] != 0 { panic("a reservation wasn't broken") }
  _ = call(server, 0x04, id.be_bytes())
}

// Every order is sent by two clients, and all the clients compete for the stacker.
fn withdraw_at_once(port: net.Port) {
  _ = tasks.map_index(2 * client_count, client => {
    server = net.connect("127.0.0.1", port)
    for turn in 0..orders_per_client {
      withdraw(server, u64(client / 2 * orders_per_client + turn))
    }
  })
}

fn withdraw(server: net.Conn, id: u64) {
  while count(server, id, 180) == [0xBD, 0xEE, 0, 1, 7] { _ = tasks.sleep(10ms) }  // It's busy.
  _ = call(server, 0x03, concat([id.be_bytes(), [0, 0, 0, 0]]))
  if call(server, 0x10, id.be_bytes())[fate_offset] != taken { panic("order {id} wasn't taken") }
}

fn expect_paid(server: net.Conn, expected: Int) {
  var paid = 0
  for slot in call(server, 0x21, [0, 0, 0, 0])[8..].chunks(20) {
    denomination = slot.be32(0) else panic("the counters are cut short")
    notes_taken = slot.be16(12) else panic("the counters are cut short")
    paid += Int(denomination) * notes_taken
  }

  if paid != expected { panic("{paid} was paid, and not {expected}") }
}
