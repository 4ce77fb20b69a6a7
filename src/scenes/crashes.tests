// The server's own failures: crashes, bad disks and shutdowns.
import server/scenarios { checkpoint, kill, power_loss, send_sigterm, set_disk_fault, start, wait }
import /test/wire {
  clear_jam, count, counters, cut_power, inject, load, order, present, purge, reservations, reserve,
  restore_power, retract, sensors, take_bundle,
}
import ../client { send }
import ../main { with_loaded_machine, with_server }

with scenarios

test "a confirmed load survives the server's crash" {
  with_server(() => {
    _ = send(load([(50, 10)]))
    power_loss()
    start([])
    expect send(counters(), "after") == "cycle 1; 50x10: cassette 10"
  })
}

// This runs many times, with a crash, a power loss or a bad disk at each of the server's writes.
test "whatever fails in the server, a withdrawal that's sent again is paid once" {
  with_loaded_machine(() => {
    _ = send(inject("double"))
    steps = [count(1, 100), present(1), take_bundle(1)]
    replies = simulate(() => steps.map(step => send(step)))

    // What the host was told is never taken back.
    fate = send(order(1), "after")
    if replies[0].contains("stacked") { expect fate.starts_with("order 1 for 100") }
    if replies[1].contains("presented") { expect not fate.contains("stacked") }
    if replies[2].contains("taken") { expect fate.contains("taken") }

    for step in steps { _ = send(step, "after") }
    expect send(order(1), "after") == "order 1 for 100 taken 50x2"
    expect send(counters(), "after")
      == "cycle 1; 50x10: cassette 6 customer 2 reject_bin 2; 20x10: cassette 10"
  })
}

test "whatever fails in the server, a reserved order that's sent again is paid once" {
  with_loaded_machine(() => {
    steps = [reserve(1, 100), count(1, 100), present(1), take_bundle(1)]
    replies = simulate(() => steps.map(step => send(step)))

    fate = send(order(1), "after")
    if replies[0].contains("reserved") { expect fate.ends_with("50x2") }
    if replies[1].contains("stacked") { expect not fate.contains("reserved") }

    for step in steps { _ = send(step, "after") }
    expect send(order(1) + reservations(), "after")
      == "order 1 for 100 taken 50x2\nfree 8 10 0 0; ids"
    expect send(counters(), "after") == "cycle 1; 50x10: cassette 8 customer 2; 20x10: cassette 10"
  })
}

test "whatever fails in the server, a purge is saved whole or not at all, and can be sent again" {
  with_loaded_machine(() => {
    untouched = send(counters())
    purged = "cycle 1; 50x10: cassette 3 reject_bin 7; 20x10: cassette 10"
    reply = simulate(() => send(purge(1, 3)))

    saved = send(counters(), "after")
    expect saved == purged or (saved == untouched and reply != purged)
    expect send(purge(1, 3), "after") == purged
  })
}

test "a repeat isn't answered until the order that it repeats is on disk" {
  with_loaded_machine(() => {
    set_disk_fault(:slow(5s))
    expect send(count(1, 100)) == ""
    expect send(count(1, 100), "impatient") == ""
    wait(20s)
    expect send([], "impatient") == "order 1 for 100 stacked 50x2"
  })
}

test "a refusal isn't sent until the order that causes it is on disk" {
  with_loaded_machine(() => {
    set_disk_fault(:slow(5s))
    expect send(count(1, 100)) == ""
    (request, reason) = each((count(1, 50), "conflict"), (count(2, 50), "busy"))
    expect send(request, "impatient") == ""
    wait(20s)
    expect send([], "impatient") == "refused: {reason}"
  })
}

test "old orders, armed faults and a stopped machine survive the server's crash" {
  with_loaded_machine(() => {
    _ = send(count(1, 50) + present(1) + take_bundle(1) + inject("jam") + count(2, 20))
    _ = send(inject("double") + cut_power())
    power_loss()
    start([])
    expect send(sensors(), "after") == "off jammed levels 1100 armed 1"
    _ = send(restore_power() + clear_jam(), "after")
    expect send(count(1, 50), "after") == "order 1 for 50 taken 50x1"
  })
}

test "a command that can't be saved isn't confirmed" {
  with_server(() => {
    set_disk_fault(:full)
    expect send(load([(50, 10)])) == "refused: not_saved"
    expect send(counters()) == "cycle 0"
  })
}

test "a refusal needs no room on the disk, but isn't trusted after a sync has failed" {
  with_loaded_machine(() => {
    _ = send(count(1, 50))
    is_full = each(true, false)
    set_disk_fault(if is_full { :full } else { :error })
    expect send(count(2, 50) + present(1)) == "refused: busy\nrefused: not_saved"
    expect send(count(2, 50)) == if is_full { "refused: busy" } else { "refused: not_saved" }
  })
}

test "a command that a shutdown cuts short is refused as not saved, though it may have been" {
  with_loaded_machine(() => {
    set_disk_fault(:slow(1500ms))
    _ = send(count(1, 50) + present(1) + take_bundle(1))
    send_sigterm()
    expect send([])
      == "order 1 for 50 stacked 50x1\norder 1 for 50 presented 50x1\nrefused: not_saved"
    set_disk_fault(:ok)
    start([])
    expect send(order(1), "after") == "order 1 for 50 taken 50x1"
    expect send(counters(), "after") == "cycle 1; 50x10: cassette 9 customer 1; 20x10: cassette 10"
  })
}

test "a shutdown doesn't wait for an idle client" {
  with_server(() => {
    expect send(counters()) == "cycle 0"
    since = checkpoint()
    send_sigterm()
    expect since.exit_codes() == [0]
    elapsed_ms = checkpoint().at - since.at
    expect elapsed_ms < 1000
  })
}

test "a canceled reservation survives a kill, both before and after the next order" {
  with_server(() => {
    _ = send(load([(50, 10)]) + reserve(1, 100) + retract(1) + load([(20, 10)]))
    for connection in ["after", "later"] {
      kill()
      start([])
      expect send(count(1, 60), connection) == "refused: conflict"
      expect send(count(1, 100), connection) == "order 1 for 100 canceled 50x2"
      expect send(count(2, 20), connection) == "order 2 for 20 stacked 20x1 in cycle 2"
    }
  })
}
