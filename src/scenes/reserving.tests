// Holding notes for an order, and who keeps them when there are too few.
import tasks
import server/scenarios { power_loss, start, write_bytes }
import /test/wire {
  clear_jam, count, counters, cut_power, inject, load, order, present, reservations, reserve,
  restore_power, retract, sensors, take_bundle,
}
import ../client { send }
import ../main { with_loaded_machine, with_server }

with scenarios

// ## Reserving

test "a reservation holds notes in their cassette, while other orders are served" {
  with_server(() => {
    _ = send(load([(50, 3), (20, 5)]))
    expect send(reserve(1, 100)) == "order 1 for 100 reserved 50x2"
    expect send(reservations()) == "free 1 5 0 0; ids 1"
    expect send(counters()) == "cycle 1; 50x3: cassette 3; 20x5: cassette 5"

    expect send(count(2, 100)) == "order 2 for 100 stacked 20x5"
    expect send(reserve(3, 50)) == "order 3 for 50 reserved 50x1"
    expect send(reserve(4, 30)) == "order 4 for 30 unpayable"
    expect send(count(1, 100)) == "refused: busy"
    _ = send(present(2))
    expect send(take_bundle(2)) == "order 2 for 100 taken 20x5"
    expect send(order(4)) == "order 4 for 30 unpayable"

    expect send(count(1, 50)) == "refused: conflict"
    expect send(count(1, 100)) == "order 1 for 100 stacked 50x2"
    _ = send(present(1) + take_bundle(1))
    for repeat in [reserve(1, 100), count(1, 100)] {
      expect send(repeat) == "order 1 for 100 taken 50x2"
    }

    expect send(counters()) == "cycle 1; 50x3: cassette 1 customer 2; 20x5: customer 5"
    expect send(reserve(1, 50)) == "refused: conflict"
  })
}

test "an order that needs held notes is refused and not recorded, but it isn't unpayable" {
  with_server(() => {
    _ = send(load([(50, 2)]) + reserve(1, 100))
    expect send(count(2, 50) + reserve(2, 50)) == "refused: notes_held\nrefused: notes_held"
    expect send(order(2)) == "refused: unknown_order"
    expect send(count(3, 150)) == "order 3 for 150 unpayable"
    for request in [present(1), take_bundle(1)] {
      expect send(request) == "order 1 for 100 reserved 50x2"
    }

    // Canceling it is no motion, so no fault strikes.
    _ = send(inject("jam", "retract"))
    expect send(retract(1)) == "order 1 for 100 canceled 50x2"
    expect send(sensors()) == "levels 1000 armed 1"
    expect send(count(2, 50)) == "order 2 for 50 stacked 50x1"
  })
}

test "a reserved order is counted with its own mix, even if another is now cheaper" {
  with_server(() => {
    _ = send(load([(50, 10), (20, 20)]))
    expect send(reserve(1, 100)) == "order 1 for 100 reserved 50x2"
    expect send(reserve(2, 100)) == "order 2 for 100 reserved 50x2"
    expect send(reserve(3, 100)) == "order 3 for 100 reserved 20x5"
    _ = send(retract(1) + retract(2))
    expect send(count(3, 100)) == "order 3 for 100 stacked 20x5"
  })
}

test "on a stopped machine, a reservation outlasts a refused COUNT, and can be canceled" {
  with_loaded_machine(() => {
    _ = send(reserve(1, 100) + reserve(2, 20))
    (stop, reason) = each((inject("jam") + count(3, 50), "jammed"), (cut_power(), "no_power"))
    _ = send(stop)
    expect send(count(1, 100)) == "refused: {reason}"
    expect send(retract(2)) == "order 2 for 20 canceled 20x1"
    _ = send(clear_jam() + restore_power())
    expect send(count(1, 100)) == "order 1 for 100 stacked 50x2"
  })
}

test "canceling a reservation leaves another order's bundle at the shutter" {
  with_loaded_machine(() => {
    _ = send(reserve(1, 100) + count(2, 20) + present(2))
    expect send(retract(1)) == "order 1 for 100 canceled 50x2"
    expect send(take_bundle(2)) == "order 2 for 20 taken 20x1"
  })
}

test "when hosts race to collect and cancel a reservation, its notes are paid once or not at all" {
  with_loaded_machine(() => {
    _ = send(reserve(1, 50))
    withdrawal = reserve(1, 50) + count(1, 50) + present(1) + take_bundle(1)
    requests = [withdrawal, withdrawal, retract(1)]
    replies = simulate(only: [], () => tasks.map_index(3, i => send(requests[i], "host-{i}")))
    outcome = send(order(1))
    expect replies.all(reply => reply.ends_with(outcome))
    expect send(counters()).contains("customer 1") == outcome.contains("taken")
    expect send(counters()).contains("50x10: cassette 9 ") or outcome.contains("canceled")
  })
}

test "a RETRACT that overtakes its order doesn't stop it" {
  with_loaded_machine(() => {
    expect send(retract(1)) == "refused: unknown_order"
    _ = send(count(1, 100) + present(1), "late")
    expect send(take_bundle(1)) == "order 1 for 100 taken 50x2"
  })
}

test "RESERVE and then RETRACT calls off an order that hasn't arrived" {
  with_server(() => {
    _ = send(load([(50, 10)]))
    expect send(retract(1)) == "refused: unknown_order"
    expect send(reserve(1, 100)) == "order 1 for 100 reserved 50x2"
    expect send(retract(1)) == "order 1 for 100 canceled 50x2"
    for request in [count(1, 100), present(1), take_bundle(1)] {
      expect send(request, "late") == "order 1 for 100 canceled 50x2"
    }

    expect send(counters()) == "cycle 1; 50x10: cassette 10"
  })
}

test "a refused RESERVE and then RETRACT doesn't call off an order, until both are sent again" {
  with_server(() => {
    _ = send(load([(50, 10)]) + cut_power())
    call_off = reserve(1, 100) + retract(1)
    expect send(call_off) == "refused: no_power\nrefused: unknown_order"
    _ = send(restore_power())
    expect send(count(1, 100), "late") == "order 1 for 100 stacked 50x2"
    expect send(call_off) == "order 1 for 100 stacked 50x2\norder 1 for 100 canceled 50x2"
    expect send(counters()) == "cycle 1; 50x10: cassette 8 reject_bin 2"
  })
}

test "255 orders can be reserved" {
  with_server(() => {
    _ = send(load([(10, 300)]))
    for id in 1..=255 { _ = send(reserve(u64(id), 10)) }
    expect send(reserve(256, 10)) == "refused: too_many_reservations"
    expect send(reserve(255, 10)) == "order 255 for 10 reserved 10x1"

    // That comes before notes_held and being unpayable, and after no_power.
    expect send(reserve(256, 460)) == "refused: too_many_reservations"
    expect send(reserve(256, 5)) == "refused: too_many_reservations"
    _ = send(cut_power())
    expect send(reserve(256, 10)) == "refused: no_power"

    _ = send(restore_power() + retract(7))
    expect send(reserve(256, 10)) == "order 256 for 10 reserved 10x1"
    var ids = ""
    for id in 1..=256 {
      if id != 7 { ids.add(" {id}") }
    }

    expect send(reservations()) == "free 45 0 0 0; ids{ids}"
  })
}

test "notes_held comes after the other refusals" {
  with_server(() => {
    _ = send(load([(50, 2), (20, 1)]) + reserve(1, 100) + count(2, 20))
    expect send(count(3, 50) + reserve(3, 50)) == "refused: busy\nrefused: notes_held"
    _ = send(inject("jam", "present") + present(2))
    expect send(count(3, 50) + reserve(3, 50)) == "refused: jammed\nrefused: jammed"
    _ = send(cut_power())
    expect send(count(3, 50) + reserve(3, 50)) == "refused: no_power\nrefused: no_power"
    expect send(reserve(1, 100)) == "order 1 for 100 reserved 50x2"
  })
}

test "a reservation of 0 is refused" {
  with_loaded_machine(() => { expect send(reserve(1, 0)) == "refused: bad_value" })
}

test "of several orders at once for the last notes, one gets them" {
  with_server(() => {
    _ = send(load([(50, 2)]), "operator")
    replies =
      simulate(only: [], () => tasks.map_index(3, i => send(reserve(u64(i), 100), "host-{i}")))
    expect replies.count(reply => reply.ends_with("reserved 50x2")) == 1
    expect replies.count(reply => reply == "refused: notes_held") == 2
  })
}

test "reservations keep their notes and their ages through the server's crash" {
  with_loaded_machine(() => {
    _ = send(reserve(9, 50) + reserve(2, 20) + reserve(5, 70))
    power_loss()
    start([])
    expect send(reservations(), "after") == "free 8 8 0 0; ids 9 2 5"
  })
}

// ## Reservations, through faults and loads

test "when a double uses up held notes, the older order keeps its mix and the other gets a new one" {
  with_server(() => {
    _ = send(load([(50, 5), (20, 5)]))
    expect send(reserve(1, 100) + reserve(2, 100))
      == "order 1 for 100 reserved 50x2\norder 2 for 100 reserved 50x2"
    _ = send(inject("double"))
    expect send(count(3, 50)) == "order 3 for 50 stacked 50x1"
    expect send(counters()) == "cycle 1; 50x5: cassette 2 stacker 1 reject_bin 2; 20x5: cassette 5"
    expect send(order(1) + order(2))
      == "order 1 for 100 reserved 50x2\norder 2 for 100 reserved 20x5"
    expect send(reservations()) == "free 0 0 0 0; ids 1 2"
  })
}

test "a reserved order replans from the free notes, and a dry cassette breaks another" {
  with_server(() => {
    _ = send(load([(50, 10), (20, 7)]) + reserve(1, 100) + reserve(2, 100) + reserve(3, 40))
    _ = send(inject("runs_dry"))
    expect send(count(2, 100)) == "order 2 for 100 stacked 20x5"
    expect send(order(1) + order(3)) == "order 1 for 100 broken 50x2\norder 3 for 40 reserved 20x2"
    expect send(reservations()) == "free 0 0 0 0; ids 3"
  })
}

test "a younger order keeps its mix before an older one looks for a new one" {
  with_server(() => {
    _ = send(load([(50, 3), (20, 5)]) + reserve(1, 100) + reserve(2, 20))
    _ = send(inject("double"))
    expect send(count(3, 50)) == "order 3 for 50 stacked 50x1"
    expect send(order(1) + order(2)) == "order 1 for 100 broken 50x2\norder 2 for 20 reserved 20x1"
    expect send(reservations()) == "free 0 4 0 0; ids 2"
  })
}

test "a count that stops the machine still leaves every reservation with its notes, or broken" {
  with_server(() => {
    _ = send(load([(50, 3), (10, 7)]) + reserve(1, 100) + reserve(2, 20))
    (fault, fate) = each(("jam", "jammed"), ("power_loss", "power_lost"))
    _ = send(inject("double") + inject(fault) + count(3, 50), "dropped")
    expect send(order(3)) == "order 3 for 50 {fate}"
    expect send(order(1)) == "order 1 for 100 broken 50x2"
    expect send(reservations()) == "free 1 4 0 0; ids 2"
  })
}

test "a load gives the new notes to the oldest reservations, and breaks those that it can't pay" {
  with_loaded_machine(() => {
    _ = send(reserve(1, 100) + reserve(2, 50) + reserve(3, 40))
    expect send(load([(20, 7)])) == "cycle 2; 20x7: cassette 7"
    expect send(order(1)) == "order 1 for 100 reserved 20x5 in cycle 2"
    expect send(order(2)) == "order 2 for 50 broken 50x1"
    expect send(order(3)) == "order 3 for 40 reserved 20x2 in cycle 2"
    expect send(reservations()) == "free 0 0 0 0; ids 1 3"

    // Broken is final.
    _ = send(load([(50, 10), (20, 10)]))
    expect send(each(count(2, 50), reserve(2, 50), retract(2))) == "order 2 for 50 broken 50x1"
    expect send(count(3, 40)) == "order 3 for 40 stacked 20x2 in cycle 3"
  })
}

test "a load chooses the cheapest mix, even if the new cassettes have the old one" {
  with_loaded_machine(() => {
    expect send(reserve(1, 100)) == "order 1 for 100 reserved 50x2"
    _ = send(load([(50, 10), (20, 100)]))
    expect send(order(1)) == "order 1 for 100 reserved 20x5 in cycle 2"
  })
}

// ## Notes that a reservation gives up during a count

test "a count starts again on a note that a reservation can no longer use" {
  with_server(() => {
    _ = send(load([(50, 3)]) + reserve(1, 100) + each([], reserve(2, 50)) + inject("double"))
    expect send(count(2, 50)) == "order 2 for 50 stacked 50x1"
    expect send(order(1)) == "order 1 for 100 broken 50x2"
    expect send(counters()) == "cycle 1; 50x3: stacker 1 reject_bin 2"
  })
}

test "a count that starts again meets faults as usual" {
  with_server(() => {
    _ = send(load([(50, 3)]) + reserve(1, 100) + inject("double") + inject("jam"))
    expect send(count(2, 50)) == "order 2 for 50 jammed"
    expect send(order(1)) == "order 1 for 100 broken 50x2"
    expect send(counters()) == "cycle 1; 50x3: reject_bin 2 uncertain 1"
  })
}

test "a power loss after a count has started again still breaks the reservation" {
  with_server(() => {
    _ = send(load([(50, 3)]) + reserve(1, 100) + reserve(2, 50))
    _ = send(inject("double") + inject("power_loss"))
    reply = write_bytes("dropped", count(2, 50), 1s)
    expect reply.bytes() == "" and reply.is_closed()
    expect send(order(2) + order(1)) == "order 2 for 50 power_lost\norder 1 for 100 broken 50x2"
    expect send(counters()) == "cycle 1; 50x3: reject_bin 2 uncertain 1"
  })
}

test "a count runs out sooner than take a note that a reservation can still use" {
  with_server(() => {
    _ = send(load([(50, 3)]) + reserve(1, 50) + inject("double"))
    expect send(count(2, 50)) == "order 2 for 50 ran_out"
    expect send(order(1)) == "order 1 for 50 reserved 50x1"
  })
}

test "a count gets the notes that a reservation leaves for a new mix" {
  with_server(() => {
    _ = send(load([(50, 1), (20, 4), (10, 1)]))
    expect send(reserve(1, 60)) == "order 1 for 60 reserved 20x3"
    _ = send(inject("double"))
    expect send(count(2, 20)) == "order 2 for 20 stacked 20x1"
    expect send(order(1) + reservations())
      == "order 1 for 60 reserved 50x1 10x1\nfree 0 1 0 0; ids 1"
    _ = send(present(2) + take_bundle(2))
    expect send(count(1, 60)) == "order 1 for 60 stacked 50x1 10x1"
  })
}

test "a reservation that's left with no mix is tried again, and only broken when the count ends" {
  with_server(() => {
    _ = send(load([(20, 6)]) + reserve(1, 60) + reserve(2, 40))
    _ = send(inject("double") + inject("double"))
    expect send(count(3, 20)) == "order 3 for 20 ran_out"
    expect send(order(1) + order(2)) == "order 1 for 60 broken 20x3\norder 2 for 40 reserved 20x2"
    expect send(counters()) == "cycle 1; 20x6: cassette 2 reject_bin 4"
    expect send(reservations() + sensors()) == "free 0 0 0 0; ids 2\nlevels 1000"
  })
}

test "a broken order shows the mix that it last held, even one that it got during that count" {
  with_server(() => {
    _ = send(load([(40, 1), (20, 4)]))
    expect send(reserve(1, 60)) == "order 1 for 60 reserved 20x3"
    _ = send(inject("double") + inject("double"))
    expect send(count(2, 20) + order(1))
      == "order 2 for 20 ran_out\norder 1 for 60 broken 40x1 20x1"
  })
}
