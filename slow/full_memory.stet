// Other orders fill the built server's memory. No more can then be reserved, but those that were
// can still be counted or canceled. It can take over a minute, so the gate doesn't run it:
//
//     stet build && PROGRAM=tmp/main PORT=7400 stet run slow/full_memory.stet
import exec
import io
import net
import settings
import tasks

const client_count = 50
const data_folder = "tmp/full_memory"

// The runtime asks for a limit of at least eight times the program's size.
const memory_limit = "42M"

// Where an ORDER reply has the fate, and the fates that matter here.
const fate_offset = 16
const stacked: u8 = 1
const canceled: u8 = 4
const reserved: u8 = 12

const not_saved: List<u8> = [0xBD, 0xEE, 0, 1, 3]

fn main() {
  port = settings.port("PORT") else panic("PORT isn't set")
  io.remove_tree(data_folder)
  child = start_server(port)
  server = net.connect("127.0.0.1", port)

  // With one cassette there are few mixes to try, so the memory fills quickly.
  _ = call(server, 0x01, concat([[0, 0, 0, 50, 0, 10], [0; 18]]))
  expect_fate(reserve(server, 1), reserved)
  expect_fate(reserve(server, 2), reserved)

  // The connections stay open, since closing them would free some memory.
  fillers = List.filled_by(client_count, _ => net.connect("127.0.0.1", port))
  _ = tasks.map_index(client_count, client => {
    var id = u64(client + 1) << 32
    while count(fillers[client], id, 1) != not_saved { id += 1 }
  })

  if reserve(server, 3) != not_saved { panic("an order was reserved with no room") }
  expect_fate(reserve(server, 1), reserved)
  expect_fate(call(server, 0x04, u64(2).be_bytes()), canceled)

  // A purge adds nothing to the history, so it needs no room.
  if call(server, 0x07, [1, 0, 0]).be16(14) != 1 { panic("the purge didn't leave one held note") }
  expect_fate(count(server, 1, 50), stacked)
  _ = exec.stop(child, :kill, 10s)
  io.remove_tree(data_folder)
}

fn start_server(port: net.Port) -> exec.Child {
  program = Env.get("PROGRAM") else panic("PROGRAM isn't set")
  command = exec.any_program(program, ["--listen", "127.0.0.1:{port}", "--data", data_folder])
  limit = exec.EnvVar { name: "STET_MEMORY", value: memory_limit }
  :started(server) = exec.start(command, exec.Start { output: :pipe, settings: [limit] })
    else panic("the server didn't start")
  if Exec.stream(server, :output)?.next() is none { panic("the server didn't start") }
  server
}

// Sends one request, and returns the whole frame of its reply.
fn call(server: net.Conn, code: u8, payload: [u8]) -> List<u8> {
  server.add(concat([[0xBD, code], u16(payload.size).be_bytes(), payload]))
  var reply = List<u8>()
  while reply.be16(2) is not some(size) or reply.size < 4 + size {
    reply.extend(server.next() else panic("the server closed the connection"))
  }

  reply
}

fn count(server: net.Conn, id: u64, amount: u32) -> List<u8> {
  call(server, 0x02, concat([id.be_bytes(), amount.be_bytes()]))
}

// Reserves one note of 50, with no lifetime.
fn reserve(server: net.Conn, id: u64) -> List<u8> {
  call(server, 0x06, concat([id.be_bytes(), [0, 0, 0, 50], [0, 0, 0, 0]]))
}

fn expect_fate(reply: [u8], fate: u8) {
  if reply.get(fate_offset) != fate { panic("expected fate {fate}, and got {reply}") }
}
