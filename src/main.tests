// Scenes run the real main on a simulated network, disk and clock. These cover a plain withdrawal,
// and scenes/ has a file for each other subject.
import tasks
import server/scenarios
import /test/wire { count, counters, load, order, present, retract, sensors, take_bundle }
import ./client { send }

with scenarios

pub fn with_server(scenario: fn()) {
  scenarios.run(main, settings: ["--listen", "127.0.0.1:8090"], scenario)
}

// Starts with ten 50s and ten 20s.
pub fn with_loaded_machine(scenario: fn()) {
  with_server(() => {
    _ = send(load([(50, 10), (20, 10)]), "operator")
    scenario()
  })
}

// ## Loading

test "each load begins a cycle, and earlier cycles keep their counters" {
  with_server(() => {
    expect send(counters()) == "cycle 0"
    expect send(load([(50, 10), (20, 5)])) == "cycle 1; 50x10: cassette 10; 20x5: cassette 5"
    expect send(load([(10, 7)])) == "cycle 2; 10x7: cassette 7"
    expect send(counters(1)) == "cycle 1; 50x10: cassette 10; 20x5: cassette 5"
    expect send(counters()) == "cycle 2; 10x7: cassette 7"
    expect send(counters(3)) == "refused: unknown_cycle"
  })
}

test "notes without a denomination are refused, and the connection goes on" {
  with_server(() => {
    expect send(load([(50, 1), (0, 1)]) + counters()) == "refused: bad_value\ncycle 0"
  })
}

// ## Counting

test "an order is counted into the stacker once, however often it's sent" {
  with_loaded_machine(() => {
    for request in [count(7, 120), count(7, 120), order(7)] {
      expect send(request) == "order 7 for 120 stacked 50x2 20x1"
    }

    expect send(count(7, 100)) == "refused: conflict"
    expect send(counters()) == "cycle 1; 50x10: cassette 8 stacker 2; 20x10: cassette 9 stacker 1"
  })
}

test "while a bundle is in the machine, other orders and loads are refused and not recorded" {
  with_loaded_machine(() => {
    _ = send(count(1, 50))
    expect send(count(2, 50)) == "refused: busy"
    expect send(order(2)) == "refused: unknown_order"
    expect send(load([])) == "refused: busy"
  })
}

test "an unpayable order moves nothing, and stays unpayable after a load" {
  with_loaded_machine(() => {
    expect send(count(1, 30)) == "order 1 for 30 unpayable"
    expect send(counters()) == "cycle 1; 50x10: cassette 10; 20x10: cassette 10"
    _ = send(load([(10, 5)]))
    expect send(count(2, 30)) == "order 2 for 30 stacked 10x3 in cycle 2"
    expect send(count(1, 30)) == "order 1 for 30 unpayable"
  })
}

test "an amount of 0 is refused" {
  with_loaded_machine(() => { expect send(count(1, 0)) == "refused: bad_value" })
}

test "of several orders at once, one gets the stacker" {
  with_loaded_machine(() => {
    replies = simulate(only: [], () => tasks.map_index(3, i => send(count(u64(i), 50), "host-{i}")))
    expect replies.count(reply => reply.ends_with("stacked 50x1")) == 1
    expect replies.count(reply => reply == "refused: busy") == 2
  })
}

// ## Presenting and retracting

test "a withdrawal, as the sensors and counters see it" {
  with_loaded_machine(() => {
    expect send(sensors()) == "levels 1100"
    _ = send(count(7, 70))
    expect send(sensors()) == "stacker levels 1100 order 7"
    expect send(present(7)) == "order 7 for 70 presented 50x1 20x1"
    expect send(sensors()) == "shutter levels 1100 order 7"
    expect send(take_bundle(7)) == "order 7 for 70 taken 50x1 20x1"
    expect send(sensors()) == "levels 1100"
    expect send(counters()) == "cycle 1; 50x10: cassette 9 customer 1; 20x10: cassette 9 customer 1"
  })
}

test "a cassette is low when it can't fill a bundle" {
  with_server(() => {
    _ = send(load([(5, 50), (10, 49), (20, 1), (50, 0)]))
    expect send(sensors()) == "levels 2110"
  })
}

test "a bundle that was never presented goes to the reject bin" {
  with_loaded_machine(() => {
    _ = send(count(1, 50))
    expect send(take_bundle(1)) == "order 1 for 50 stacked 50x1"
    expect send(retract(1)) == "order 1 for 50 canceled 50x1"
    expect send(present(1)) == "order 1 for 50 canceled 50x1"
    expect send(counters()) == "cycle 1; 50x10: cassette 9 reject_bin 1; 20x10: cassette 10"
  })
}

test "a bundle that was presented goes to the retract bin" {
  with_loaded_machine(() => {
    _ = send(count(1, 50) + present(1))
    expect send(retract(1)) == "order 1 for 50 retracted 50x1"
    expect send(take_bundle(1)) == "order 1 for 50 retracted 50x1"
    expect send(counters()) == "cycle 1; 50x10: cassette 9 retract_bin 1; 20x10: cassette 10"
  })
}

test "a late repeat of one order doesn't move the next one's bundle" {
  with_loaded_machine(() => {
    _ = send(count(1, 50) + present(1) + take_bundle(1) + count(2, 20))
    for repeat in [count(1, 50), present(1), take_bundle(1), retract(1)] {
      expect send(repeat) == "order 1 for 50 taken 50x1"
    }

    expect send(present(3)) == "refused: unknown_order"
    expect send(order(2)) == "order 2 for 20 stacked 20x1"
  })
}

test "an order that several hosts send at once is paid once" {
  with_loaded_machine(() => {
    withdrawal = count(1, 50) + present(1) + take_bundle(1)
    _ = simulate(only: [], () => tasks.map_index(3, i => send(withdrawal, "host-{i}")))
    expect send(counters()) == "cycle 1; 50x10: cassette 9 customer 1; 20x10: cassette 10"
  })
}

test "when the customer and a retraction race, both are told the same fate" {
  with_loaded_machine(() => {
    _ = send(count(1, 50) + present(1))
    (customer, host) = simulate(
      only: [],
      () => tasks.all(() => send(take_bundle(1), "customer"), () => send(retract(1))),
    )
    expect customer == host
    place = if host == "order 1 for 50 taken 50x1" { "customer" } else { "retract_bin" }
    expect send(counters()) == "cycle 1; 50x10: cassette 9 {place} 1; 20x10: cassette 10"
  })
}
