// What still works once the memory is full. A simulated shortage is 79% of the limit, which is past
// the first two steps in memory.stet. slow/full_memory.stet fills a real memory.
import runtime
import server/scenarios { move_clock, power_loss, start, wait }
import /test/wire {
  count, counters, cut_power, inject, load, order, present, purge, reservations, reserve,
  restore_power, retract, sensors, take_bundle,
}
import ../client { send }
import ../main { with_loaded_machine, with_server }

with scenarios

test "with a full memory, reserved orders are still counted, canceled and expired" {
  with_server(() => {
    _ = send(load([(50, 1000)]) + reserve(1, 50) + reserve(2, 50) + reserve(3, 50, 180_000))
    _ = send(count(4, 1))
    runtime.simulate_memory_shortage(true)
    expect send(count(5, 1)) == "refused: not_saved"

    expect send(count(1, 50)) == "order 1 for 50 stacked 50x1"
    expect send(retract(2)) == "order 2 for 50 canceled 50x1"
    wait(3m)
    expect send(order(3)) == "order 3 for 50 expired 50x1"
    for connection in ["host", "newcomer"] {
      expect send(sensors(), connection) == "stacker levels 2000 order 1"
    }

    expect send(purge(1, 500)) == "refused: busy"
  })
}

test "with a full memory, the end of a lifetime doesn't strand a presented bundle" {
  with_server(() => {
    _ = send(load([(50, 1000)]) + reserve(1, 50) + reserve(3, 50, 180_000))
    _ = send(count(1, 50) + present(1))
    runtime.simulate_memory_shortage(true)
    wait(3m)
    expect send(take_bundle(1)) == "order 1 for 50 taken 50x1"
  })
}

test "255 reserved orders can end with a full memory, and none is forgotten afterward" {
  with_server(() => {
    _ = send(load([(10, 300)]))
    for id in 0..255 {
      expect send(reserve(u64(id), 10, 60_000)) == "order {id} for 10 reserved 10x1"
    }

    runtime.simulate_memory_shortage(true)
    _ = send(count(0, 10) + present(0) + take_bundle(0) + count(1, 10) + retract(1))
    move_clock(1m)
    expect send(reservations()) == "free 298 0 0 0; ids"

    power_loss()
    runtime.simulate_memory_shortage(false)
    start([])
    _ = send(each([], count(300, 10), reserve(300, 10)), "after")
    expect send(count(0, 10), "after") == "order 0 for 10 taken 10x1"
    expect send(count(254, 10), "after") == "order 254 for 10 expired 10x1"
  })
}

test "a full memory is a new RESERVE's first refusal, and a new COUNT's or a LOAD's last" {
  with_server(() => {
    _ = send(load([(50, 10)]) + reserve(1, 50) + reserve(2, 100))
    runtime.simulate_memory_shortage(true)
    expect send(reserve(1, 50)) == "order 1 for 50 reserved 50x1"
    expect send(reserve(1, 100)) == "refused: conflict"
    expect send(count(1, 50)) == "order 1 for 50 stacked 50x1"

    newcomers = count(3, 50) + load([(20, 10)]) + reserve(3, 50)
    expect send(newcomers) == "refused: busy\nrefused: busy\nrefused: not_saved"
    _ = send(cut_power())
    expect send(newcomers) == "refused: no_power\nrefused: no_power\nrefused: not_saved"
    _ = send(restore_power() + inject("jam"))
    expect send(newcomers) == "refused: not_saved\nrefused: not_saved\nrefused: not_saved"

    expect send(order(3)) == "refused: unknown_order"
    expect send(sensors()) == "levels 1000 armed 1"
    expect send(order(2)) == "order 2 for 100 reserved 50x2"
    expect send(counters()) == "cycle 1; 50x10: cassette 9 reject_bin 1"
  })
}

test "a machine's first COUNT adds nothing to the history, so a full memory lets it through" {
  with_loaded_machine(() => {
    runtime.simulate_memory_shortage(true)
    expect send(count(1, 50)) == "order 1 for 50 stacked 50x1"
    _ = send(retract(1))
    expect send(count(2, 50)) == "refused: not_saved"
  })
}
