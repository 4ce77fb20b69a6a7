// What each injected fault does, and how the machine recovers.
import server/scenarios { wait, write_bytes }
import /test/wire {
  clear_jam, count, counters, cut_power, disarm, inject, load, order, present, restore_power,
  retract, sensors, take_bundle,
}
import ../client { from_hex, send }
import ../main { with_loaded_machine, with_server }

with scenarios

// ## Doubles, and cassettes that run out

test "a double is discarded, and the note is picked again" {
  with_loaded_machine(() => {
    expect send(inject("double", skip: 1)) == "levels 1100 armed 1"
    expect send(count(1, 100)) == "order 1 for 100 stacked 50x2"
    expect send(counters())
      == "cycle 1; 50x10: cassette 6 stacker 2 reject_bin 2; 20x10: cassette 10"
  })
}

test "a cassette's last note can't be a double" {
  with_server(() => {
    _ = send(load([(50, 1)]) + inject("double"))
    expect send(count(1, 50)) == "order 1 for 50 stacked 50x1"
    expect send(sensors()) == "stacker levels 0000 order 1"
  })
}

test "when a cassette runs out, the rest of the bundle comes from the others" {
  with_server(() => {
    _ = send(load([(50, 3), (10, 9)]) + inject("double", skip: 1))
    expect send(count(1, 100)) == "order 1 for 100 stacked 50x1 10x5"
  })
}

test "when the stacked notes can't be made up to the amount, it starts again" {
  with_server(() => {
    _ = send(load([(50, 3), (20, 5)]) + inject("double", skip: 1))
    expect send(count(1, 100)) == "order 1 for 100 stacked 20x5"
    expect send(counters()) == "cycle 1; 50x3: reject_bin 3; 20x5: stacker 5"
  })
}

test "it starts again if the rest of the amount wouldn't fit in the bundle" {
  with_server(() => {
    _ = send(load([(1, 1000), (60, 1), (2, 50)]) + inject("runs_dry", skip: 40))
    expect send(count(1, 100)) == "order 1 for 100 stacked 1x40 60x1"
    expect send(counters())
      == "cycle 1; 1x1000: cassette 960 stacker 40; 60x1: stacker 1; 2x50: reject_bin 40 uncertain 10"
  })
}

test "when no mix is left, the order fails and the stacker is cleared" {
  with_server(() => {
    _ = send(load([(50, 3), (20, 4)]) + inject("double", skip: 1))
    expect send(count(1, 100)) == "order 1 for 100 ran_out"
    expect send(counters()) == "cycle 1; 50x3: reject_bin 3; 20x4: cassette 4"
    expect send(count(2, 80)) == "order 2 for 80 stacked 20x4"
  })
}

test "the notes that are missing from a dry cassette are uncertain" {
  with_loaded_machine(() => {
    _ = send(inject("runs_dry"))
    expect send(count(1, 100)) == "order 1 for 100 stacked 20x5"
    expect send(counters()) == "cycle 1; 50x10: uncertain 10; 20x10: cassette 5 stacker 5"
  })
}

// ## Jams

test "a jam while counting ends the order, and stops the machine until it's cleared" {
  with_loaded_machine(() => {
    _ = send(inject("jam", skip: 2))
    expect send(count(1, 200)) == "order 1 for 200 jammed 50x2"
    expect send(sensors()) == "jammed stacker levels 1100"
    expect send(present(1)) == "order 1 for 200 jammed 50x2"
    expect send(count(2, 50) + load([])) == "refused: jammed\nrefused: jammed"

    expect send(clear_jam()) == "levels 1100"
    expect send(count(1, 200) + present(1))
      == "order 1 for 200 jammed 50x2\norder 1 for 200 jammed 50x2"
    expect send(counters())
      == "cycle 1; 50x10: cassette 7 reject_bin 2 uncertain 1; 20x10: cassette 10"
    expect send(count(2, 20)) == "order 2 for 20 stacked 20x1"
  })
}

test "a jam on the way to or from the shutter leaves the bundle uncertain" {
  with_loaded_machine(() => {
    _ = send(inject("jam", each("present", "retract")) + count(1, 100) + present(1))
    expect send(retract(1)) == "order 1 for 100 uncertain 50x2"
    expect send(sensors()) == "jammed levels 1100"
    _ = send(clear_jam() + take_bundle(1))
    expect send(counters()) == "cycle 1; 50x10: cassette 8 uncertain 2; 20x10: cassette 10"
  })
}

test "a jam can strike the retraction of an uncollected bundle" {
  with_loaded_machine(() => {
    _ = send(inject("jam", "retract") + count(1, 100) + present(1, 1000))
    wait(1s)
    expect send(count(2, 20) + order(1)) == "refused: jammed\norder 1 for 100 uncertain 50x2"
  })
}

test "a jam while canceling leaves the bundle inside" {
  with_loaded_machine(() => {
    _ = send(inject("jam", "retract") + count(1, 100))
    expect send(retract(1)) == "order 1 for 100 jammed 50x2"
    _ = send(clear_jam())
    expect send(counters()) == "cycle 1; 50x10: cassette 8 reject_bin 2; 20x10: cassette 10"
  })
}

test "clearing a jam that isn't there leaves a stacked bundle alone" {
  with_loaded_machine(() => {
    _ = send(count(1, 100))
    expect send(clear_jam()) == "stacker levels 1100 order 1"
  })
}

// ## Power losses

test "a power loss while counting drops the caller, who can ask what happened" {
  with_loaded_machine(() => {
    _ = send(inject("power_loss", skip: 1))
    reply = write_bytes("dropped", count(1, 100) + restore_power(), 1s)
    expect reply.bytes() == "" and reply.is_closed()

    expect send(sensors()) == "off stacker levels 1100"
    expect send(count(1, 100)) == "order 1 for 100 power_lost 50x1"
    expect send(count(2, 50) + load([])) == "refused: no_power\nrefused: no_power"
    expect send(restore_power()) == "levels 1100"
    expect send(counters())
      == "cycle 1; 50x10: cassette 8 reject_bin 1 uncertain 1; 20x10: cassette 10"
  })
}

test "an order that may have been paid as the power failed isn't paid again" {
  with_loaded_machine(() => {
    _ = send(inject("power_loss", "present"))
    expect send(count(1, 100) + present(1), "dropped") == "order 1 for 100 stacked 50x2"
    _ = send(restore_power())
    for repeat in [count(1, 100), present(1), take_bundle(1)] {
      expect send(repeat) == "order 1 for 100 uncertain 50x2"
    }

    expect send(counters()) == "cycle 1; 50x10: cassette 8 uncertain 2; 20x10: cassette 10"
  })
}

test "a power loss while canceling leaves the bundle inside" {
  with_loaded_machine(() => {
    _ = send(inject("power_loss", "retract") + count(1, 100))
    expect send(retract(1), "dropped") == ""
    expect send(order(1)) == "order 1 for 100 power_lost 50x2"
    expect send(sensors()) == "off stacker levels 1100"
  })
}

test "cutting the power ends a stacked order, and leaves a presented one uncertain" {
  with_loaded_machine(() => {
    _ = send(count(1, 50))
    expect send(cut_power()) == "off stacker levels 1100"
    _ = send(restore_power() + count(2, 20) + present(2))
    expect send(cut_power()) == "off levels 1100"
    expect send(order(1)) == "order 1 for 50 power_lost 50x1"
    expect send(order(2)) == "order 2 for 20 uncertain 20x1"
    expect send(counters())
      == "cycle 1; 50x10: cassette 9 reject_bin 1; 20x10: cassette 9 uncertain 1"
  })
}

test "a jam and a power loss each have to be put right, in either order" {
  with_loaded_machine(() => {
    _ = send(inject("jam", skip: 1) + count(1, 100) + cut_power())
    expect send(restore_power()) == "jammed stacker levels 1100"
    _ = send(cut_power())
    expect send(clear_jam()) == "off stacker levels 1100"
    expect send(restore_power()) == "levels 1100"
  })
}

test "a power loss at a timeout doesn't drop whoever asks next" {
  with_loaded_machine(() => {
    _ = send(inject("power_loss", "retract") + count(1, 100) + present(1, 1000))
    wait(1s)
    expect send(take_bundle(1)) == "order 1 for 100 uncertain 50x2"
    expect send(sensors()) == "off levels 1100"
  })
}

test "the power is either on or off" {
  with_server(() => {
    expect send(from_hex("BD 13 0001 02")) == "refused: bad_value"
  })
}

// ## Injecting

test "a fault's countdown carries across orders, and faults that are due together take turns" {
  with_loaded_machine(() => {
    _ = send(inject("double", skip: 1) + inject("runs_dry", skip: 1) + count(1, 20) + retract(1))
    expect send(count(2, 50)) == "order 2 for 50 ran_out"
    expect send(counters())
      == "cycle 1; 50x10: reject_bin 2 uncertain 8; 20x10: cassette 9 reject_bin 1"
  })
}

test "255 faults can be armed, and then disarmed" {
  with_loaded_machine(() => {
    for _ in 0..255 { _ = send(inject("double")) }
    expect send(inject("double") + sensors()) == "refused: too_many_faults\nlevels 1100 armed 255"
    expect send(disarm()) == "levels 1100"
  })
}

test "an unknown or impossible fault is refused" {
  with_server(() => {
    fields = each("00 01", "05 01", "01 00", "01 04", "01 02", "02 03")
    expect send(from_hex("BD 11 0004 {fields} 0000")) == "refused: bad_value"
  })
}
