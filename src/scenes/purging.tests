// Running a cassette down.
import tasks
import server/scenarios { move_clock, power_loss, start, write_bytes }
import /test/wire {
  clear_jam, count, counters, cut_power, inject, load, present, purge, reservations, reserve,
  restore_power, retract, sensors, take_bundle,
}
import ../client { from_hex, send }
import ../main { with_loaded_machine, with_server }

with scenarios

test "a purge makes a cassette low, and a repeat moves nothing" {
  with_server(() => {
    _ = send(load([(50, 100), (20, 100)]))
    for _ in 0..2 {
      expect send(purge(1, 49))
        == "cycle 1; 50x100: cassette 49 reject_bin 51; 20x100: cassette 100"
      expect send(sensors()) == "levels 1200"
    }
  })
}

test "a later mix spares the notes that a purge made scarce" {
  with_server(() => {
    _ = send(load([(50, 100), (20, 100)]))
    expect send(count(1, 100)) == "order 1 for 100 stacked 50x2"
    _ = send(present(1) + take_bundle(1))
    expect send(purge(1, 2))
      == "cycle 1; 50x100: cassette 2 customer 2 reject_bin 96; 20x100: cassette 100"
    expect send(count(2, 100)) == "order 2 for 100 stacked 20x5"
  })
}

test "one purge empties the fullest cassette" {
  with_server(() => {
    _ = send(load([(50, 10), (20, 65535)]))
    expect send(purge(2, 0)) == "cycle 1; 50x10: cassette 10; 20x65535: reject_bin 65535"
    expect send(sensors()) == "levels 1000"
    expect send(count(1, 40)) == "order 1 for 40 unpayable"
    expect send(count(2, 100)) == "order 2 for 100 stacked 50x2"
  })
}

test "a purge moves nothing from a slot that's low enough, unused or not yet loaded" {
  with_server(() => {
    expect write_bytes("host", purge(1, 0), 1s).bytes() == concat([from_hex("BD A1 0054"), [0; 84]])
    _ = send(load([(50, 10)]))
    for request in [purge(1, 10), purge(1, 65535), purge(4, 0)] {
      expect send(request) == "cycle 1; 50x10: cassette 10"
    }
  })
}

test "a slot that doesn't exist is refused as that, even with the power off" {
  with_server(() => {
    _ = send(load([(50, 10)]) + each([], cut_power()))
    expect send(purge(each(0, 5, 255), 0) + counters())
      == "refused: bad_value\ncycle 1; 50x10: cassette 10"
  })
}

test "a busy or stopped machine refuses a purge, even one that would move nothing" {
  with_server(() => {
    purges = purge(1, 0) + purge(4, 0)
    _ = send(load([(50, 10)]))
    for step in [count(1, 50), present(1)] {
      _ = send(step)
      expect send(purges) == "refused: busy\nrefused: busy"
    }

    _ = send(take_bundle(1) + inject("jam"))
    expect send(count(2, 50)) == "order 2 for 50 jammed"
    expect send(purges) == "refused: jammed\nrefused: jammed"
    _ = send(cut_power())
    expect send(purges) == "refused: no_power\nrefused: no_power"
    _ = send(restore_power() + clear_jam())
    expect send(purge(1, 0)) == "cycle 1; 50x10: customer 1 reject_bin 8 uncertain 1"
  })
}

test "a purge meets no fault, and uses up none of its skip" {
  with_server(() => {
    (skip, bundle) = each((1, " 50x1"), (0, ""))
    _ = send(load([(50, 10)]) + inject("jam", skip: u16(skip)))
    expect send(purge(1, 5)) == "cycle 1; 50x10: cassette 5 reject_bin 5"
    expect send(sensors()) == "levels 1000 armed 1"
    expect send(count(1, 100)) == "order 1 for 100 jammed{bundle}"
  })
}

test "a purge survives the server's crash, and stays in its cycle's counters" {
  with_server(() => {
    _ = send(load([(50, 10), (50, 10)]) + purge(2, 3))
    power_loss()
    start([])
    purged = "cycle 1; 50x10: cassette 10; 50x10: cassette 3 reject_bin 7"
    expect send(counters(), "after") == purged
    _ = send(load([(20, 5)]), "after")
    expect send(counters(1), "after") == purged
  })
}

test "a purge stops at the held notes, so their order still gets them" {
  with_loaded_machine(() => {
    expect send(reserve(1, 100)) == "order 1 for 100 reserved 50x2"

    // They count toward the level, like any others in the cassette.
    expect send(purge(1, 3)) == "cycle 1; 50x10: cassette 3 reject_bin 7; 20x10: cassette 10"
    expect send(purge(1, 0)) == "cycle 1; 50x10: cassette 2 reject_bin 8; 20x10: cassette 10"
    expect send(reservations()) == "free 0 10 0 0; ids 1"
    expect send(purge(2, 0)) == "cycle 1; 50x10: cassette 2 reject_bin 8; 20x10: reject_bin 10"
    expect send(count(1, 100)) == "order 1 for 100 stacked 50x2"
  })
}

test "a repeated purge moves nothing until held notes are freed" {
  with_server(() => {
    _ = send(load([(50, 10)]) + reserve(1, 100))
    for _ in 0..2 {
      expect send(purge(1, 0)) == "cycle 1; 50x10: cassette 2 reject_bin 8"
    }

    _ = send(retract(1))
    expect send(purge(1, 0)) == "cycle 1; 50x10: reject_bin 10"
  })
}

test "a purge takes a reservation's notes once it's canceled or overdue" {
  with_loaded_machine(() => {
    _ = send(reserve(1, 100, 30_000) + purge(1, 0))
    if each(true, false) { _ = send(retract(1)) } else { move_clock(30s) }
    expect send(purge(1, 0)) == "cycle 1; 50x10: reject_bin 10; 20x10: cassette 10"
  })
}

test "an overdue bundle doesn't hold up a purge" {
  with_loaded_machine(() => {
    _ = send(count(1, 50) + present(1, 30_000))
    move_clock(30s)
    expect send(purge(1, 0)) == "cycle 1; 50x10: reject_bin 9 retract_bin 1; 20x10: cassette 10"
  })
}

test "when a purge and a reservation race, the order gets its notes or was never promised them" {
  with_server(() => {
    _ = send(load([(50, 10)]), "operator")
    (purged, reserved) = simulate(
      only: [],
      () => tasks.all(() => send(purge(1, 0), "operator"), () => send(reserve(1, 100))),
    )
    if reserved == "order 1 for 100 reserved 50x2" {
      expect purged == "cycle 1; 50x10: cassette 2 reject_bin 8"
      expect send(count(1, 100)) == "order 1 for 100 stacked 50x2"
    } else {
      expect purged == "cycle 1; 50x10: reject_bin 10"
      expect reserved == "order 1 for 100 unpayable"
    }
  })
}

test "a repeated purge takes the held notes that a jam left unpicked" {
  with_server(() => {
    _ = send(load([(50, 10)]) + reserve(1, 150))
    expect send(purge(1, 0)) == "cycle 1; 50x10: cassette 3 reject_bin 7"
    _ = send(inject("jam", skip: 1))
    expect send(count(1, 150)) == "order 1 for 150 jammed 50x1"
    _ = send(clear_jam())
    expect send(purge(1, 0)) == "cycle 1; 50x10: reject_bin 9 uncertain 1"
  })
}
