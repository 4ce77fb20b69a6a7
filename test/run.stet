// Runs the built server on real sockets, with many clients and the largest sizes. It starts in an
// empty folder, with the program's path in PROGRAM and a free port in PORT.
import exec
import net
import settings
import tasks
import ./built_server { call, connect, expect_fate, send, start_server }
import ./wire {
  count, counters, inject, load, present, purge, reservations, reserve, retract, slots_of,
  take_bundle,
}

const client_count = 50
const orders_per_client = 4

const full_cassette: u16 = 0xFFFF
const largest_amount = u32.max_value()
const longest_lifetime_ms = u32.max_value()

fn main() {
  port = settings.port("PORT") else panic("PORT isn't set")
  first = start_server(port)
  operator = connect(port)
  check_largest_purge(operator)
  check_largest_order(operator)
  check_most_reservations(operator)
  check_most_restarts(operator)

  load_full(operator, [10, 20, 50, 100])
  withdraw_at_once(port)
  expect_paid(operator, client_count * orders_per_client * 180)

  // After a kill, every order is repeated, and none is paid again.
  _ = exec.stop(first, :kill, 10s)
  second = start_server(port)
  withdraw_at_once(port)
  expect_paid(connect(port), client_count * orders_per_client * 180)
  if exec.stop(second, :term, 10s) is not :exited(0) { panic("the server didn't stop cleanly") }
}

fn load_full(server: net.Conn, denominations: [u32]) {
  reply = send(server, load(denominations.map(each => (each, full_cassette))))
  if not reply.starts_with("cycle") { panic("the load was refused") }
}

// The largest amount, in the largest bundle, through as many doubles as can be armed.
fn check_largest_order(server: net.Conn) {
  load_full(server, [85_899_344, 85_899_345, 85_899_346, 85_899_347])
  for _ in 0..255 { _ = send(server, inject("double")) }
  id = u64.max_value()
  expect_fate(server, count(id, largest_amount), "stacked")
  _ = send(server, retract(id))
}

// Purges every slot to 0, and returns how many notes are then in the reject bin.
fn purge_all(server: net.Conn) -> Int {
  var rejected = 0
  for slot in 0..4 {
    rejected += slots_of(call(server, purge(u8(slot + 1), 0)))[slot].notes_in["reject_bin"]
  }

  rejected
}

fn check_largest_purge(server: net.Conn) {
  load_full(server, [u32.max_value(); 4])
  if purge_all(server) != 4 * Int(full_cassette) { panic("the cassettes weren't emptied") }
}

// As many of the largest orders as can be reserved, through a load that gives each a new mix, and a
// purge of all the other notes.
fn check_most_reservations(server: net.Conn) {
  ids = List.filled_by(255, index => u64.max_value() - 1 - u64(index))
  for id in ids {
    expect_fate(server, reserve(id, largest_amount, longest_lifetime_ms), "reserved")
  }

  load_full(server, [85_899_347, 85_899_346, 85_899_345, 85_899_344])
  if purge_all(server) != 4 * Int(full_cassette) - 255 * 50 { panic("the wrong notes were purged") }
  listed = ids.map(id => "{id}").join(" ")
  if not send(server, reservations()).ends_with("; ids {listed}") { panic("the list is wrong") }

  for id in ids {
    expect_fate(server, count(id, largest_amount), "stacked")
    _ = send(server, retract(id))
  }
}

// Each of 255 doubles runs the count out and costs one more reservation its mix. The small notes
// make the search for a new mix as long as it can be.
fn check_most_restarts(server: net.Conn) {
  small = [1, 2, 3].map(value => (u32(value), full_cassette))
  _ = send(server, load(small + [(1000, 2 * 255 + 1)]))
  id: u64 = 1 << 32
  for other in 1..=255 {
    _ = send(server, reserve(id + u64(other), 2000))
    _ = send(server, inject("double"))
  }

  expect_fate(server, count(id, 1000), "stacked")
  if not send(server, reservations()).ends_with("; ids") { panic("a reservation wasn't broken") }
  _ = send(server, retract(id))
}

// Every order is sent by two clients, and all the clients compete for the stacker.
fn withdraw_at_once(port: net.Port) {
  _ = tasks.map_index(2 * client_count, client => {
    server = connect(port)
    for turn in 0..orders_per_client {
      withdraw(server, u64(client / 2 * orders_per_client + turn))
    }
  })
}

fn withdraw(server: net.Conn, id: u64) {
  while send(server, count(id, 180)) == "refused: busy" { _ = tasks.sleep(10ms) }
  _ = send(server, present(id))
  expect_fate(server, take_bundle(id), "taken")
}

fn expect_paid(server: net.Conn, expected: Int) {
  slots = slots_of(call(server, counters()))
  paid = slots.sum(slot => slot.denomination * slot.notes_in["customer"])
  if paid != expected { panic("{paid} was paid, and not {expected}") }
}
