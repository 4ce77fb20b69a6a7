// Other orders fill the built server's memory. No more can then be reserved, but those that were
// can still be paid, be canceled or expire, even after a burst of callers or a restart with less
// memory. It takes about four minutes, so the gate doesn't run it:
//
//     stet build && PROGRAM=tmp/main PORT=7400 stet run slow/full_memory.stet
import exec
import io
import net
import settings
import tasks
import /test/built_server { NotStarted, call, connect, expect_fate, send, start_server }
import /test/wire {
  count, load, order, present, purge, reserve, retract, sensors, slots_of, take_bundle,
}

const client_count = 50
const data_folder = "tmp/full_memory"

// The folder is filled under the first, and then opened under each of the others.
const memory_limit = "64M"
const later_limits: List<Setting> = ["56M", "54M", "52M", "40M", memory_limit]

// One of these orders is canceled under each of the later limits.
const spare_ids: List<u64> = [5, 6, 7, 8, 9]

const lifetime = 3m  // It should outlast the first burst.

const not_saved = "refused: not_saved"

fn main() {
  port = settings.port("PORT") else panic("PORT isn't set")
  io.remove_tree(data_folder)
  child = start_server(port, data_folder, memory_limit, log_to: :pipe)
  server = connect(port)

  // With one cassette there are few mixes to try, so the memory fills quickly.
  _ = send(server, load([(50, 100)]))
  for id in spare_ids + [1, 2] { expect_fate(server, reserve(id, 50), "reserved") }
  expect_fate(server, reserve(4, 50, u32(lifetime.ms())), "reserved")
  deadline = Clock.now() + lifetime

  // The connections stay open for now, since closing them would free some memory.
  var fillers = List.filled_by(client_count, _ => connect(port))
  _ = tasks.map_index(client_count, client => fill(fillers[client], client))
  if send(server, reserve(3, 50)) != not_saved { panic("an order was reserved with no room") }
  fillers.clear()
  _ = tasks.sleep(2s)
  fill(server, client_count)
  burst(port, 100)

  expect_fate(server, reserve(1, 50), "reserved")
  expect_fate(server, retract(2), "canceled")

  // A purge adds nothing to the history, so it needs no room.
  left = slots_of(call(server, purge(1, 0)))[0].notes_in["cassette"]
  if left != 2 + spare_ids.size { panic("the purge didn't leave just the held notes") }
  expect_fate(server, count(1, 50), "stacked")
  expect_fate(server, present(1), "presented")

  _ = tasks.sleep(deadline - Clock.now())
  expect_fate(connect(port), order(4), "expired")
  expect_fate(server, take_bundle(1), "taken")
  _ = exec.stop(child, :term, 10s)

  for at, limit in later_limits { check_restart(port, limit, spare_ids[at]) }
  io.remove_tree(data_folder)
}

// A server that starts can still cancel an order after a burst. One that doesn't says why.
fn check_restart(port: net.Port, limit: Setting, id: u64) {
  child = start_server(port, data_folder, limit, log_to: :pipe) catch NotStarted { log } {
    if not log.contains("needs more memory") { panic("the server didn't say why it can't start") }
    if limit == memory_limit { panic("the folder didn't open under the limit that it had") }
    return
  }

  burst(port, if limit == memory_limit { 100 } else { 60 })
  expect_fate(connect(port), retract(id), "canceled")
  _ = exec.stop(child, :term, 10s)
}

fn fill(server: net.Conn, client: Int) {
  var id = u64(client + 1) << 32
  while send(server, count(id, 1)) != not_saved { id += 1 }
}

// Many callers ask for the sensors and leave. The server may turn away all but the first ones.
fn burst(port: net.Port, answered: Int) {
  var callers = List.filled_by(400, _ => connect(port))
  for at, caller in callers {
    reply = send(caller, sensors()) catch _ { "turned away" }
    if at < answered and not reply.contains("levels") { panic("caller {at} wasn't answered") }
  }

  callers.clear()
  _ = tasks.sleep(2s)
}
