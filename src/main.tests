// These tests run the real main on a simulated network, disk and clock.
import tasks
import server/scenarios { move_clock, power_loss, start, wait, write_bytes }
import ./client {
  clear_jam, count, counters, cut_power, disarm, from_hex, inject, load, order, present, purge,
  reservations, reserve, restore_power, retract, send, sensors, take_bundle,
}

with scenarios

pub fn with_server(scenario: fn()) {
  scenarios.run(main, settings: ["--listen", "127.0.0.1:8090"], scenario)
}

// Starts with ten 50s and ten 20s.
pub fn with_loaded_machine(scenario: fn()) {
  with_server(() => {
    _ = send(load([(50, 10), (20, 10)]), "operator")
    scenario()
  })
}

// ## Loading

test "each load begins a cycle, and earlier cycles keep their counters" {
  with_server(() => {
    expect send(counters()) == "cycle 0"
    expect send(load([(50, 10), (20, 5)])) == "cycle 1; 50x10: cassette 10; 20x5: cassette 5"
    expect send(load([(10, 7)])) == "cycle 2; 10x7: cassette 7"
    expect send(counters(1)) == "cycle 1; 50x10: cassette 10; 20x5: cassette 5"
    expect send(counters()) == "cycle 2; 10x7: cassette 7"
    expect send(counters(3)) == "refused: unknown_cycle"
  })
}

test "notes without a denomination are refused, and the connection goes on" {
  with_server(() => {
    expect send(load([(50, 1), (0, 1)]) + counters()) == "refused: bad_value\ncycle 0"
  })
}

// ## Counting

test "an order is counted into the stacker once, however often it's sent" {
  with_loaded_machine(() => {
    for request in [count(7, 120), count(7, 120), order(7)] {
      expect send(request) == "order 7 for 120 stacked 50x2 20x1"
    }

    expect send(count(7, 100)) == "refused: conflict"
    expect send(counters()) == "cycle 1; 50x10: cassette 8 stacker 2; 20x10: cassette 9 stacker 1"
  })
}

test "while a bundle is in the machine, other orders and loads are refused and not recorded" {
  with_loaded_machine(() => {
    _ = send(count(1, 50))
    expect send(count(2, 50)) == "refused: busy"
    expect send(order(2)) == "refused: unknown_order"
    expect send(load([])) == "refused: busy"
  })
}

test "an unpayable order moves nothing, and stays unpayable after a load" {
  with_loaded_machine(() => {
    expect send(count(1, 30)) == "order 1 for 30 unpayable"
    expect send(counters()) == "cycle 1; 50x10: cassette 10; 20x10: cassette 10"
    _ = send(load([(10, 5)]))
    expect send(count(2, 30)) == "order 2 for 30 stacked 10x3 in cycle 2"
    expect send(count(1, 30)) == "order 1 for 30 unpayable"
  })
}

test "an amount of 0 is refused" {
  with_loaded_machine(() => { expect send(count(1, 0)) == "refused: bad_value" })
}

test "of several orders at once, one gets the stacker" {
  with_loaded_machine(() => {
    replies = simulate(only: [], () => tasks.map_index(3, i => send(count(u64(i), 50), "host-{i}")))
    expect replies.count(reply => reply.ends_with("stacked 50x1")) == 1
    expect replies.count(reply => reply == "refused: busy") == 2
  })
}

// ## Presenting and retracting

test "a withdrawal, as the sensors and counters see it" {
  with_loaded_machine(() => {
    expect send(sensors()) == "levels 1100"
    _ = send(count(7, 70))
    expect send(sensors()) == "stacker levels 1100 order 7"
    expect send(present(7)) == "order 7 for 70 presented 50x1 20x1"
    expect send(sensors()) == "shutter levels 1100 order 7"
    expect send(take_bundle(7)) == "order 7 for 70 taken 50x1 20x1"
    expect send(sensors()) == "levels 1100"
    expect send(counters()) == "cycle 1; 50x10: cassette 9 customer 1; 20x10: cassette 9 customer 1"
  })
}

test "a cassette is low when it can't fill a bundle" {
  with_server(() => {
    _ = send(load([(5, 50), (10, 49), (20, 1), (50, 0)]))
    expect send(sensors()) == "levels 2110"
  })
}

test "a bundle that was never presented goes to the reject bin" {
  with_loaded_machine(() => {
    _ = send(count(1, 50))
    expect send(take_bundle(1)) == "order 1 for 50 stacked 50x1"
    expect send(retract(1)) == "order 1 for 50 canceled 50x1"
    expect send(present(1)) == "order 1 for 50 canceled 50x1"
    expect send(counters()) == "cycle 1; 50x10: cassette 9 reject_bin 1; 20x10: cassette 10"
  })
}

test "a bundle that was presented goes to the retract bin" {
  with_loaded_machine(() => {
    _ = send(count(1, 50) + present(1))
    expect send(retract(1)) == "order 1 for 50 retracted 50x1"
    expect send(take_bundle(1)) == "order 1 for 50 retracted 50x1"
    expect send(counters()) == "cycle 1; 50x10: cassette 9 retract_bin 1; 20x10: cassette 10"
  })
}

test "a late repeat of one order doesn't move the next one's bundle" {
  with_loaded_machine(() => {
    _ = send(count(1, 50) + present(1) + take_bundle(1) + count(2, 20))
    for repeat in [count(1, 50), present(1), take_bundle(1), retract(1)] {
      expect send(repeat) == "order 1 for 50 taken 50x1"
    }

    expect send(present(3)) == "refused: unknown_order"
    expect send(order(2)) == "order 2 for 20 stacked 20x1"
  })
}

test "an order that several hosts send at once is paid once" {
  with_loaded_machine(() => {
    withdrawal = count(1, 50) + present(1) + take_bundle(1)
    _ = simulate(only: [], () => tasks.map_index(3, i => send(withdrawal, "host-{i}")))
    expect send(counters()) == "cycle 1; 50x10: cassette 9 customer 1; 20x10: cassette 10"
  })
}

test "when the customer and a retraction race, both are told the same fate" {
  with_loaded_machine(() => {
    _ = send(count(1, 50) + present(1))
    (customer, host) = simulate(
      only: [],
      () => tasks.all(() => send(take_bundle(1), "customer"), () => send(retract(1))),
    )
    expect customer == host
    place = if host == "order 1 for 50 taken 50x1" { "customer" } else { "retract_bin" }
    expect send(counters()) == "cycle 1; 50x10: cassette 9 {place} 1; 20x10: cassette 10"
  })
}

// ## Doubles, and cassettes that run out

test "a double is discarded, and the note is picked again" {
  with_loaded_machine(() => {
    expect send(inject("double", skip: 1)) == "levels 1100 armed 1"
    expect send(count(1, 100)) == "order 1 for 100 stacked 50x2"
    expect send(counters())
      == "cycle 1; 50x10: cassette 6 stacker 2 reject_bin 2; 20x10: cassette 10"
  })
}

test "a cassette's last note can't be a double" {
  with_server(() => {
    _ = send(load([(50, 1)]) + inject("double"))
    expect send(count(1, 50)) == "order 1 for 50 stacked 50x1"
    expect send(sensors()) == "stacker levels 0000 order 1"
  })
}

test "when a cassette runs out, the rest of the bundle comes from the others" {
  with_server(() => {
    _ = send(load([(50, 3), (10, 9)]) + inject("double", skip: 1))
    expect send(count(1, 100)) == "order 1 for 100 stacked 50x1 10x5"
  })
}

test "when the stacked notes can't be made up to the amount, it starts again" {
  with_server(() => {
    _ = send(load([(50, 3), (20, 5)]) + inject("double", skip: 1))
    expect send(count(1, 100)) == "order 1 for 100 stacked 20x5"
    expect send(counters()) == "cycle 1; 50x3: reject_bin 3; 20x5: stacker 5"
  })
}

test "it starts again if the rest of the amount wouldn't fit in the bundle" {
  with_server(() => {
    _ = send(load([(1, 1000), (60, 1), (2, 50)]) + inject("runs_dry", skip: 40))
    expect send(count(1, 100)) == "order 1 for 100 stacked 1x40 60x1"
    expect send(counters())
      == "cycle 1; 1x1000: cassette 960 stacker 40; 60x1: stacker 1; 2x50: reject_bin 40 uncertain 10"
  })
}

test "when no mix is left, the order fails and the stacker is cleared" {
  with_server(() => {
    _ = send(load([(50, 3), (20, 4)]) + inject("double", skip: 1))
    expect send(count(1, 100)) == "order 1 for 100 ran_out"
    expect send(counters()) == "cycle 1; 50x3: reject_bin 3; 20x4: cassette 4"
    expect send(count(2, 80)) == "order 2 for 80 stacked 20x4"
  })
}

test "the notes that are missing from a dry cassette are uncertain" {
  with_loaded_machine(() => {
    _ = send(inject("runs_dry"))
    expect send(count(1, 100)) == "order 1 for 100 stacked 20x5"
    expect send(counters()) == "cycle 1; 50x10: uncertain 10; 20x10: cassette 5 stacker 5"
  })
}

// ## Jams

test "a jam while counting ends the order, and stops the machine until it's cleared" {
  with_loaded_machine(() => {
    _ = send(inject("jam", skip: 2))
    expect send(count(1, 200)) == "order 1 for 200 jammed 50x2"
    expect send(sensors()) == "jammed stacker levels 1100"
    expect send(present(1)) == "order 1 for 200 jammed 50x2"
    expect send(count(2, 50) + load([])) == "refused: jammed\nrefused: jammed"

    expect send(clear_jam()) == "levels 1100"
    expect send(count(1, 200) + present(1))
      == "order 1 for 200 jammed 50x2\norder 1 for 200 jammed 50x2"
    expect send(counters())
      == "cycle 1; 50x10: cassette 7 reject_bin 2 uncertain 1; 20x10: cassette 10"
    expect send(count(2, 20)) == "order 2 for 20 stacked 20x1"
  })
}

test "a jam on the way to or from the shutter leaves the bundle uncertain" {
  with_loaded_machine(() => {
    _ = send(inject("jam", each("present", "retract")) + count(1, 100) + present(1))
    expect send(retract(1)) == "order 1 for 100 uncertain 50x2"
    expect send(sensors()) == "jammed levels 1100"
    _ = send(clear_jam() + take_bundle(1))
    expect send(counters()) == "cycle 1; 50x10: cassette 8 uncertain 2; 20x10: cassette 10"
  })
}

test "a jam can strike the retraction of an uncollected bundle" {
  with_loaded_machine(() => {
    _ = send(inject("jam", "retract") + count(1, 100) + present(1, 1000))
    wait(1s)
    expect send(count(2, 20) + order(1)) == "refused: jammed\norder 1 for 100 uncertain 50x2"
  })
}

test "a jam while canceling leaves the bundle inside" {
  with_loaded_machine(() => {
    _ = send(inject("jam", "retract") + count(1, 100))
    expect send(retract(1)) == "order 1 for 100 jammed 50x2"
    _ = send(clear_jam())
    expect send(counters()) == "cycle 1; 50x10: cassette 8 reject_bin 2; 20x10: cassette 10"
  })
}

test "clearing a jam that isn't there leaves a stacked bundle alone" {
  with_loaded_machine(() => {
    _ = send(count(1, 100))
    expect send(clear_jam()) == "stacker levels 1100 order 1"
  })
}

// ## Power losses

test "a power loss while counting drops the caller, who can ask what happened" {
  with_loaded_machine(() => {
    _ = send(inject("power_loss", skip: 1))
    reply = write_bytes("dropped", count(1, 100) + restore_power(), 1s)
    expect reply.bytes() == "" and reply.is_closed()

    expect send(sensors()) == "off stacker levels 1100"
    expect send(count(1, 100)) == "order 1 for 100 power_lost 50x1"
    expect send(count(2, 50) + load([])) == "refused: no_power\nrefused: no_power"
    expect send(restore_power()) == "levels 1100"
    expect send(counters())
      == "cycle 1; 50x10: cassette 8 reject_bin 1 uncertain 1; 20x10: cassette 10"
  })
}

test "an order that may have been paid as the power failed isn't paid again" {
  with_loaded_machine(() => {
    _ = send(inject("power_loss", "present"))
    expect send(count(1, 100) + present(1), "dropped") == "order 1 for 100 stacked 50x2"
    _ = send(restore_power())
    for repeat in [count(1, 100), present(1), take_bundle(1)] {
      expect send(repeat) == "order 1 for 100 uncertain 50x2"
    }

    expect send(counters()) == "cycle 1; 50x10: cassette 8 uncertain 2; 20x10: cassette 10"
  })
}

test "a power loss while canceling leaves the bundle inside" {
  with_loaded_machine(() => {
    _ = send(inject("power_loss", "retract") + count(1, 100))
    expect send(retract(1), "dropped") == ""
    expect send(order(1)) == "order 1 for 100 power_lost 50x2"
    expect send(sensors()) == "off stacker levels 1100"
  })
}

test "cutting the power ends a stacked order, and leaves a presented one uncertain" {
  with_loaded_machine(() => {
    _ = send(count(1, 50))
    expect send(cut_power()) == "off stacker levels 1100"
    _ = send(restore_power() + count(2, 20) + present(2))
    expect send(cut_power()) == "off levels 1100"
    expect send(order(1)) == "order 1 for 50 power_lost 50x1"
    expect send(order(2)) == "order 2 for 20 uncertain 20x1"
    expect send(counters())
      == "cycle 1; 50x10: cassette 9 reject_bin 1; 20x10: cassette 9 uncertain 1"
  })
}

test "a jam and a power loss each have to be put right, in either order" {
  with_loaded_machine(() => {
    _ = send(inject("jam", skip: 1) + count(1, 100) + cut_power())
    expect send(restore_power()) == "jammed stacker levels 1100"
    _ = send(cut_power())
    expect send(clear_jam()) == "off stacker levels 1100"
    expect send(restore_power()) == "levels 1100"
  })
}

test "a power loss at a timeout doesn't drop whoever asks next" {
  with_loaded_machine(() => {
    _ = send(inject("power_loss", "retract") + count(1, 100) + present(1, 1000))
    wait(1s)
    expect send(take_bundle(1)) == "order 1 for 100 uncertain 50x2"
    expect send(sensors()) == "off levels 1100"
  })
}

test "the power is either on or off" {
  with_server(() => {
    expect send(from_hex("BD 13 0001 02")) == "refused: bad_value"
  })
}

// ## Injecting

test "a fault's countdown carries across orders, and faults that are due together take turns" {
  with_loaded_machine(() => {
    _ = send(inject("double", skip: 1) + inject("runs_dry", skip: 1) + count(1, 20) + retract(1))
    expect send(count(2, 50)) == "order 2 for 50 ran_out"
    expect send(counters())
      == "cycle 1; 50x10: reject_bin 2 uncertain 8; 20x10: cassette 9 reject_bin 1"
  })
}

test "255 faults can be armed, and then disarmed" {
  with_loaded_machine(() => {
    for _ in 0..255 { _ = send(inject("double")) }
    expect send(inject("double") + sensors()) == "refused: too_many_faults\nlevels 1100 armed 255"
    expect send(disarm()) == "levels 1100"
  })
}

test "an unknown or impossible fault is refused" {
  with_server(() => {
    fields = each("00 01", "05 01", "01 00", "01 04", "01 02", "02 03")
    expect send(from_hex("BD 11 0004 {fields} 0000")) == "refused: bad_value"
  })
}

// ## Purging

test "a purge makes a cassette low, and a repeat moves nothing" {
  with_server(() => {
    _ = send(load([(50, 100), (20, 100)]))
    for _ in 0..2 {
      expect send(purge(1, 49))
        == "cycle 1; 50x100: cassette 49 reject_bin 51; 20x100: cassette 100"
      expect send(sensors()) == "levels 1200"
    }
  })
}

test "a later mix spares the notes that a purge made scarce" {
  with_server(() => {
    _ = send(load([(50, 100), (20, 100)]))
    expect send(count(1, 100)) == "order 1 for 100 stacked 50x2"
    _ = send(present(1) + take_bundle(1))
    expect send(purge(1, 2))
      == "cycle 1; 50x100: cassette 2 customer 2 reject_bin 96; 20x100: cassette 100"
    expect send(count(2, 100)) == "order 2 for 100 stacked 20x5"
  })
}

test "one purge empties the fullest cassette" {
  with_server(() => {
    _ = send(load([(50, 10), (20, 65535)]))
    expect send(purge(2, 0)) == "cycle 1; 50x10: cassette 10; 20x65535: reject_bin 65535"
    expect send(sensors()) == "levels 1000"
    expect send(count(1, 40)) == "order 1 for 40 unpayable"
    expect send(count(2, 100)) == "order 2 for 100 stacked 50x2"
  })
}

test "a purge moves nothing from a slot that's low enough, unused or not yet loaded" {
  with_server(() => {
    expect write_bytes("host", purge(1, 0), 1s).bytes() == concat([from_hex("BD A1 0054"), [0; 84]])
    _ = send(load([(50, 10)]))
    for request in [purge(1, 10), purge(1, 65535), purge(4, 0)] {
      expect send(request) == "cycle 1; 50x10: cassette 10"
    }
  })
}

test "a slot that doesn't exist is refused as that, even with the power off" {
  with_server(() => {
    _ = send(load([(50, 10)]) + each([], cut_power()))
    expect send(purge(each(0, 5, 255), 0) + counters())
      == "refused: bad_value\ncycle 1; 50x10: cassette 10"
  })
}

test "a busy or stopped machine refuses a purge, even one that would move nothing" {
  with_server(() => {
    purges = purge(1, 0) + purge(4, 0)
    _ = send(load([(50, 10)]))
    for step in [count(1, 50), present(1)] {
      _ = send(step)
      expect send(purges) == "refused: busy\nrefused: busy"
    }

    _ = send(take_bundle(1) + inject("jam"))
    expect send(count(2, 50)) == "order 2 for 50 jammed"
    expect send(purges) == "refused: jammed\nrefused: jammed"
    _ = send(cut_power())
    expect send(purges) == "refused: no_power\nrefused: no_power"
    _ = send(restore_power() + clear_jam())
    expect send(purge(1, 0)) == "cycle 1; 50x10: customer 1 reject_bin 8 uncertain 1"
  })
}

test "a purge meets no fault, and uses up none of its skip" {
  with_server(() => {
    (skip, bundle) = each((1, " 50x1"), (0, ""))
    _ = send(load([(50, 10)]) + inject("jam", skip: u16(skip)))
    expect send(purge(1, 5)) == "cycle 1; 50x10: cassette 5 reject_bin 5"
    expect send(sensors()) == "levels 1000 armed 1"
    expect send(count(1, 100)) == "order 1 for 100 jammed{bundle}"
  })
}

test "a purge survives the server's crash, and stays in its cycle's counters" {
  with_server(() => {
    _ = send(load([(50, 10), (50, 10)]) + purge(2, 3))
    power_loss()
    start([])
    purged = "cycle 1; 50x10: cassette 10; 50x10: cassette 3 reject_bin 7"
    expect send(counters(), "after") == purged
    _ = send(load([(20, 5)]), "after")
    expect send(counters(1), "after") == purged
  })
}

test "a purge stops at the held notes, so their order still gets them" {
  with_loaded_machine(() => {
    expect send(reserve(1, 100)) == "order 1 for 100 reserved 50x2"

    // They count toward the level, like any others in the cassette.
    expect send(purge(1, 3)) == "cycle 1; 50x10: cassette 3 reject_bin 7; 20x10: cassette 10"
    expect send(purge(1, 0)) == "cycle 1; 50x10: cassette 2 reject_bin 8; 20x10: cassette 10"
    expect send(reservations()) == "free 0 10 0 0; ids 1"
    expect send(purge(2, 0)) == "cycle 1; 50x10: cassette 2 reject_bin 8; 20x10: reject_bin 10"
    expect send(count(1, 100)) == "order 1 for 100 stacked 50x2"
  })
}

test "a repeated purge moves nothing until held notes are freed" {
  with_server(() => {
    _ = send(load([(50, 10)]) + reserve(1, 100))
    for _ in 0..2 {
      expect send(purge(1, 0)) == "cycle 1; 50x10: cassette 2 reject_bin 8"
    }

    _ = send(retract(1))
    expect send(purge(1, 0)) == "cycle 1; 50x10: reject_bin 10"
  })
}

test "a purge takes a reservation's notes once it's canceled or overdue" {
  with_loaded_machine(() => {
    _ = send(reserve(1, 100, 30_000) + purge(1, 0))
    if each(true, false) { _ = send(retract(1)) } else { move_clock(30s) }
    expect send(purge(1, 0)) == "cycle 1; 50x10: reject_bin 10; 20x10: cassette 10"
  })
}

test "an overdue bundle doesn't hold up a purge" {
  with_loaded_machine(() => {
    _ = send(count(1, 50) + present(1, 30_000))
    move_clock(30s)
    expect send(purge(1, 0)) == "cycle 1; 50x10: reject_bin 9 retract_bin 1; 20x10: cassette 10"
  })
}

test "when a purge and a reservation race, the order gets its notes or was never promised them" {
  with_server(() => {
    _ = send(load([(50, 10)]), "operator")
    (purged, reserved) = simulate(
      only: [],
      () => tasks.all(() => send(purge(1, 0), "operator"), () => send(reserve(1, 100))),
    )
    if reserved == "order 1 for 100 reserved 50x2" {
      expect purged == "cycle 1; 50x10: cassette 2 reject_bin 8"
      expect send(count(1, 100)) == "order 1 for 100 stacked 50x2"
    } else {
      expect purged == "cycle 1; 50x10: reject_bin 10"
      expect reserved == "order 1 for 100 unpayable"
    }
  })
}
