// Bundles that aren't collected, and reservations that expire.
import server/scenarios {
  kill, move_clock, power_loss, send_sigterm, set_disk_fault, start, wait, write_bytes,
}
import /test/wire {
  count, counters, cut_power, inject, load, order, present, reservations, reserve, restore_power,
  retract, sensors, take_bundle,
}
import ../client { send }
import ../main { with_loaded_machine, with_server }

with scenarios

// ## Uncollected bundles

test "a bundle is retracted at its deadline, which a repeat doesn't extend" {
  with_loaded_machine(() => {
    _ = send(count(1, 50) + present(1, 30_000))
    wait(29s)
    expect send(present(1, 30_000)) == "order 1 for 50 presented 50x1"
    wait(1s)
    expect send(each(order(1), take_bundle(1))) == "order 1 for 50 uncollected 50x1"
    expect send(counters()) == "cycle 1; 50x10: cassette 9 retract_bin 1; 20x10: cassette 10"
  })
}

test "a request finds an overdue bundle retracted, even if it comes before the timer does" {
  with_loaded_machine(() => {
    _ = send(count(1, 50) + present(1, 30_000))
    move_clock(30s)
    expect send(each(order(1), take_bundle(1))) == "order 1 for 50 uncollected 50x1"
  })
}

test "a timeout that a full disk holds up is saved once there's room" {
  with_loaded_machine(() => {
    _ = send(count(1, 50) + present(1, 1000))
    set_disk_fault(:full)
    wait(5s)
    expect send(take_bundle(1) + order(1)) == "refused: not_saved\nrefused: not_saved"
    set_disk_fault(:ok)
    wait(10s)
    move_clock(-1h)
    expect send(take_bundle(1)) == "order 1 for 50 uncollected 50x1"
  })
}

test "an uncollected bundle doesn't hold up the next order" {
  with_loaded_machine(() => {
    _ = send(count(1, 50) + present(1, 1000))
    wait(1s)
    expect send(count(2, 20)) == "order 2 for 20 stacked 20x1"
  })
}

test "a refused command doesn't undo the retraction that came before it" {
  with_loaded_machine(() => {
    _ = send(count(1, 50) + present(1, 1000))
    wait(1s)
    expect send(count(1, 20)) == "refused: conflict"
    move_clock(-1h)
    expect send(order(1)) == "order 1 for 50 uncollected 50x1"
  })
}

test "a bundle with no timeout waits, whatever the one before it had" {
  with_loaded_machine(() => {
    _ = send(count(1, 50) + present(1, 5000) + take_bundle(1) + count(2, 20))
    wait(10s)
    _ = send(present(2))
    wait(10s)
    expect send(order(2)) == "order 2 for 20 presented 20x1"
    expect send(order(1)) == "order 1 for 50 taken 50x1"
  })
}

test "a deadline holds while the PRESENT that set it is still being saved" {
  with_loaded_machine(() => {
    _ = send(count(1, 50))
    set_disk_fault(:slow(5s))
    expect send(present(1, 1000)) == ""
    wait(2s)
    expect send(take_bundle(1), "customer") == ""
    wait(60s)
    expect send([], "customer") == "order 1 for 50 uncollected 50x1"
    expect send(counters(), "operator")
      == "cycle 1; 50x10: cassette 9 retract_bin 1; 20x10: cassette 10"
  })
}

test "a timeout that begins just after the clock was set back isn't longer for it" {
  with_loaded_machine(() => {
    _ = send(count(1, 50))
    move_clock(-50s)
    _ = send(present(1, 5000))
    wait(20s)
    expect send(take_bundle(1)) == "order 1 for 50 uncollected 50x1"
  })
}

test "setting the clock back doesn't revive a bundle that timed out while nobody was asking" {
  with_loaded_machine(() => {
    _ = send(count(1, 50) + present(1, 5000))
    wait(5m)
    move_clock(-1h)
    expect send(take_bundle(1)) == "order 1 for 50 uncollected 50x1"
  })
}

// The clock stays 5 seconds clear of the deadline, so the time that requests take never decides it.
test "however the clock is set, a bundle is uncollected just if it has ever passed the deadline" {
  with_loaded_machine(() => {
    _ = send(count(1, 50))
    move_clock(each(0s, -50s))
    timeout = each(5s, 25s, 45s)
    _ = send(present(1, u32(timeout.ms())))

    var clock = 0s, has_passed = false
    for _ in 0..2 {
      step = each(-1h, -30s, 0s, 20s)
      move_clock(step)
      wait(20s)
      clock += step + 20s
      has_passed = has_passed or clock >= timeout
    }

    if each(false, true) {
      power_loss()
      start([])
    }

    fate = if has_passed { "uncollected" } else { "taken" }
    expect send(take_bundle(1), "customer") == "order 1 for 50 {fate} 50x1"
  })
}

test "a deadline outlives the server" {
  with_loaded_machine(() => {
    _ = send(count(1, 50) + present(1, 30_000))
    power_loss()
    start([])
    expect send(order(1), "after") == "order 1 for 50 presented 50x1"
    wait(30s)
    expect send(order(1), "after") == "order 1 for 50 uncollected 50x1"
  })
}

// ## Reservations that expire

test "a lifetime runs on with the power off and the server stopped, and a repeat doesn't extend it" {
  with_server(() => {
    _ = send(load([(50, 2)]))
    expect send(reserve(1, 50, 500) + reserve(2, 50) + reserve(1, 50)).lines() == [
      "order 1 for 50 reserved 50x1",
      "order 2 for 50 reserved 50x1",
      "order 1 for 50 reserved 50x1",
    ]
    _ = send(cut_power())
    expect send(reserve(3, 50)) == "refused: no_power"
    send_sigterm()
    wait(1s)
    start([])
    expect send(order(1), "after") == "order 1 for 50 expired 50x1"
    expect send(reservations(), "after") == "free 1 0 0 0; ids 2"

    _ = send(restore_power(), "after")
    expect send(count(1, 50), "after") == "order 1 for 50 expired 50x1"
    expect send(counters(), "after") == "cycle 1; 50x2: cassette 2"
    expect send(count(2, 50), "after") == "order 2 for 50 stacked 50x1"
  })
}

test "a request finds an overdue reservation expired, even if it comes before the timer does" {
  with_loaded_machine(() => {
    _ = send(reserve(1, 500, 30_000))
    wait(29s)
    expect send(order(1)) == "order 1 for 500 reserved 50x10"
    move_clock(1s)
    (request, reply) = each(
      (order(1), "order 1 for 500 expired 50x10"),
      (count(1, 500), "order 1 for 500 expired 50x10"),
      (retract(1), "order 1 for 500 expired 50x10"),
      (reservations(), "free 10 10 0 0; ids"),
      (count(2, 500), "order 2 for 500 stacked 50x10"),
    )
    expect send(request) == reply
  })
}

test "setting the clock back doesn't revive a reservation that expired while nobody was asking" {
  with_loaded_machine(() => {
    _ = send(reserve(1, 50, 5000) + each([], cut_power()))
    wait(7s)
    move_clock(-1h)
    expect send(count(1, 50)) == "order 1 for 50 expired 50x1"
  })
}

test "a refused command doesn't undo the expiry that came before it" {
  with_loaded_machine(() => {
    _ = send(reserve(1, 50, 30_000))
    move_clock(30s)
    expect send(count(1, 20)) == "refused: conflict"
    move_clock(-1h)
    expect send(order(1)) == "order 1 for 50 expired 50x1"
  })
}

test "a lifetime no longer matters once the order is counted, but a new mix doesn't change it" {
  with_loaded_machine(() => {
    _ = send(reserve(1, 100, 30_000) + reserve(2, 100, 30_000))
    wait(20s)
    _ = send(load([(20, 10)]) + count(1, 100))
    wait(10s)
    expect send(order(1)) == "order 1 for 100 stacked 20x5 in cycle 2"
    expect send(order(2)) == "order 2 for 100 expired 20x5 in cycle 2"
  })
}

test "a bundle and a reservation can time out together, and only the bundle makes a motion" {
  with_loaded_machine(() => {
    _ = send(reserve(1, 100, 30_000) + count(2, 20) + present(2, 30_000))
    _ = send(inject("jam", "retract", skip: 1))
    move_clock(30s)
    expect send(order(1) + order(2))
      == "order 1 for 100 expired 50x2\norder 2 for 20 uncollected 20x1"
    expect send(sensors()) == "levels 1100 armed 1"
  })
}

test "a command gets its turn while other callers' reservations keep expiring" {
  with_loaded_machine(() => {
    set_disk_fault(:slow(each(7ms, 30ms, 200ms)))
    gap = each(1ms, 10ms)
    for phone in 1..=each(1, 3, 8) {
      requests = List.filled_by(1000, turn => reserve(u64(1000 * phone + turn), 20, 1)).join([])
      _ = write_bytes("phone-{phone}", requests, gap)
    }

    reply = write_bytes("host", count(1, 50), 2s)
    expect wire.describe(reply.bytes()) == "order 1 for 50 stacked 50x1"
  })
}

test "deadlines that passed while the server was down take effect before a first LOAD" {
  with_server(() => {
    _ = send(load([(50, 10)]) + reserve(1, 100, 500) + count(2, 50) + present(2, 500))
    kill()
    wait(1s)
    start([])
    expect send(load([(20, 5)]), "after") == "cycle 2; 20x5: cassette 5"
    expect send(order(1), "after") == "order 1 for 100 expired 50x2"
    expect send(order(2), "after") == "order 2 for 50 uncollected 50x1"
    expect send(reservations(), "after") == "free 5 0 0 0; ids"
    expect send(counters(1), "after") == "cycle 1; 50x10: cassette 9 retract_bin 1"
  })
}
