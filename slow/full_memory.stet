// Other orders fill the built server's memory. No more can then be reserved, but those that were
// can still be paid, be canceled or expire, even after a burst of callers or a restart with less
// memory. It takes about four minutes, so the gate doesn't run it:
//
//     stet build && PROGRAM=tmp/main PORT=7400 stet run slow/full_memory.stet
import exec
import io
import net
import settings
import tasks

const client_count = 50
const data_folder = "tmp/full_memory"

// The folder is filled under the first, and then opened under each of the others.
const memory_limit = "64M"
const later_limits: List<Setting> = ["56M", "54M", "52M", "40M", memory_limit]

// One of these orders is canceled under each of the later limits.
const spare_ids: List<u64> = [5, 6, 7, 8, 9]

const lifetime = 3m  // It should outlast the first burst.

// Where an ORDER reply has the fate, and the fates that matter here.
const fate_offset = 16
const stacked: u8 = 1
const presented: u8 = 2
const taken: u8 = 3
const canceled: u8 = 4
const reserved: u8 = 12
const expired: u8 = 13

const not_saved: List<u8> = [0xBD, 0xEE, 0, 1, 3]

fn main() {
  port = settings.port("PORT") else panic("PORT isn't set")
  io.remove_tree(data_folder)
  child = start_server(port, memory_limit) else panic("the server didn't start")
  server = net.connect("127.0.0.1", port)

  // With one cassette there are few mixes to try, so the memory fills quickly.
  _ = call(server, 0x01, concat([[0, 0, 0, 50, 0, 100], [0; 18]]))
  for id in spare_ids + [1, 2] { expect_fate(reserve(server, id), reserved) }
  expect_fate(reserve(server, 4, lifetime), reserved)
  deadline = Clock.now() + lifetime

  // The connections stay open for now, since closing them would free some memory.
  var fillers = List.filled_by(client_count, _ => net.connect("127.0.0.1", port))
  _ = tasks.map_index(client_count, client => fill(fillers[client], client))
  if reserve(server, 3) != not_saved { panic("an order was reserved with no room") }
  fillers.clear()
  _ = tasks.sleep(2s)
  fill(server, client_count)
  burst(port, 100)

  expect_fate(reserve(server, 1), reserved)
  expect_fate(retract(server, 2), canceled)

  // A purge adds nothing to the history, so it needs no room.
  left = call(server, 0x07, [1, 0, 0]).be16(14)
  if left != u16(2 + spare_ids.size) { panic("the purge didn't leave just the held notes") }
  expect_fate(count(server, 1, 50), stacked)
  expect_fate(call(server, 0x03, concat([u64(1).be_bytes(), [0; 4]])), presented)

  _ = tasks.sleep(deadline - Clock.now())
  expect_fate(call(net.connect("127.0.0.1", port), 0x22, u64(4).be_bytes()), expired)
  expect_fate(call(server, 0x10, u64(1).be_bytes()), taken)
  _ = exec.stop(child, :term, 10s)

  for at, limit in later_limits { check_restart(port, limit, spare_ids[at]) }
  io.remove_tree(data_folder)
}

// A server that starts can still cancel an order after a burst.
fn check_restart(port: net.Port, limit: Setting, id: u64) {
  child = start_server(port, limit) else {
    if limit == memory_limit { panic("the folder didn't open under the limit that it had") }
    return
  }

  burst(port, if limit == memory_limit { 100 } else { 60 })
  expect_fate(retract(net.connect("127.0.0.1", port), id), canceled)
  _ = exec.stop(child, :term, 10s)
}

// Returns none if the server refuses to start, and says that it needs more memory.
fn start_server(port: net.Port, memory: Setting) -> exec.Child? {
  program = Env.get("PROGRAM") else panic("PROGRAM isn't set")
  command = exec.any_program(program, ["--listen", "127.0.0.1:{port}", "--data", data_folder])
  limit = exec.EnvVar { name: "STET_MEMORY", value: memory }
  :started(server) = exec.start(command, exec.Start {
    output: :pipe,
    error: :pipe,
    settings: [limit],
  }) else panic("the server didn't start")

  if Exec.stream(server, :output)?.next() is not none { return server }

  errors = Exec.stream(server, :error) else panic("the server has no log")
  var log = List<u8>()
  while errors.next() is some(more) { log.extend(more) }
  if not log.contains("needs more memory") { panic("the server didn't say why it can't start") }
  none
}

fn fill(server: net.Conn, client: Int) {
  var id = u64(client + 1) << 32
  while count(server, id, 1) != not_saved { id += 1 }
}

// Many callers ask for the sensors and leave. The server may turn away all but the first ones.
fn burst(port: net.Port, answered: Int) {
  var callers = List.filled_by(400, _ => net.connect("127.0.0.1", port))
  for at, caller in callers {
    reply = {
      caller.add([0xBD, 0x20, 0, 0])
      caller.next()
    } catch _ {
      none
    }

    if at < answered and reply?.get(1) != 0xA0 { panic("caller {at} wasn't answered") }
  }

  callers.clear()
  _ = tasks.sleep(2s)
}

// Sends one request, and returns the whole frame of its reply.
fn call(server: net.Conn, code: u8, payload: [u8]) -> List<u8> {
  server.add(concat([[0xBD, code], u16(payload.size).be_bytes(), payload]))
  var reply = List<u8>()
  while reply.be16(2) is not some(size) or reply.size < 4 + size {
    reply.extend(server.next() else panic("the server closed the connection"))
  }

  reply
}

fn count(server: net.Conn, id: u64, amount: u32) -> List<u8> {
  call(server, 0x02, concat([id.be_bytes(), amount.be_bytes()]))
}

// Reserves one note of 50.
fn reserve(server: net.Conn, id: u64, life: Duration = 0s) -> List<u8> {
  call(server, 0x06, concat([id.be_bytes(), [0, 0, 0, 50], u32(life.ms()).be_bytes()]))
}

fn retract(server: net.Conn, id: u64) -> List<u8> { call(server, 0x04, id.be_bytes()) }

fn expect_fate(reply: [u8], fate: u8) {
  if reply.get(fate_offset) != fate { panic("expected fate {fate}, and got {reply}") }
}
