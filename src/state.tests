// Compares the State with the model, on generated runs.
import random
import ./cassette { Place }
import /test/wire
import ./client
import ./faults { Fault, Injection }
import ./model { Model }
import ./money { Notes }
import ./protocol
import ./requests { Request }
import ./steps {
  SmallLoad, Step, Withdrawal, command_for, crowded_count, phone_orders, purged_phone_orders,
  steps_for, tick,
}

// The State beside the model. Each request and reply goes through the protocol's bytes.
type Pair { state: State = State(), model: Model = Model(), now: Moment = Moment.epoch() }

fn Pair.expect_same_reply(edit self, request: Request) {
  reply = protocol.exchange(edit @state, client.frame_for(request), @now)
  expect wire.describe(reply) == @model.respond(request)
}

fn Pair.run(edit self, command: Command) {
  @expect_same_reply(:command(command))
  @compare()
}

fn Pair.wait(edit self) {
  @now += tick
  @model.wait(tick)
  @compare()
}

fn Pair.compare(edit self) {
  @state.expire(@now)
  @state.retract_if_overdue(@now)
  for query in @model.all_queries() { @expect_same_reply(:query(query)) }

  // A full memory doesn't stop these from growing, so they have to be bounded.
  expect @state.unfiled_orders.size + @state.machine.reservations.size <= 255

  // The client's words don't say which slot is which.
  for slot, cassette in @state.machine.cassettes {
    for place in Place.all {
      expect cassette.count_in(place) == @model.count_in(slot, place)
    }
  }
}

fn Pair.take_step(edit self, step: Step) {
  if step is :tick { @wait() }
  if command_for(step) is some(command) { @run(command) }
}

fn expect_agreement(steps: [Step]) {
  var pair = Pair {}
  for step in steps { pair.take_step(step) }
}

test "any steps agree with the model" (first: SmallLoad, steps: List<Step>) {
  expect_agreement([Step.load(first)] + steps)
}

test "the model and the machine both refuse a 256th fault" {
  expect_agreement(List.filled(256, Step.inject(:power_loss, :retract, 0)))
}

test "withdrawals with faults agree with the model" (first: SmallLoad, plans: [Withdrawal; 6]) {
  expect_agreement([Step.load(first)] + steps_for(plans))
}

// ## Reservations

test "phone orders with faults agree with the model" (seed: u64) {
  expect_agreement(phone_orders(seed))
}

test "those runs often give a reservation a new mix or end it, in each way that can happen" {
  var seen = Map<Text, Int>()
  for seed in 0..100 {
    var pair = Pair {}
    for step in phone_orders(u64(seed)) {
      before = copy pair.state.machine.reservations
      pair.take_step(step)
      cause = if step is :load(_) { " by a load" } else { "" }
      for id, reservation in before {
        order = pair.state.order(id) else panic("an order was forgotten")
        if order != reservation.as_order(id, :reserved) {
          seen.increment("{order.fate.name}{cause}")
        }
      }
    }
  }

  for outcome in [
    "reserved", "broken", "reserved by a load", "broken by a load", "stacked", "ran_out", "jammed",
    "power_lost", "canceled", "expired",
  ] {
    expect (seen.get(outcome) else 0) >= 5
  }
}

test "counts that compete with reservations agree with the model" (seeds: [u64; 4]) {
  for seed in seeds { expect_agreement(crowded_count(seed)) }
}

test "those counts often start again, and a reservation with no mix sometimes finds one later" {
  var restarts = 0, revivals = 0
  for seed in 0..500 {
    var pair = Pair {}
    for step in crowded_count(u64(seed)) { pair.take_step(step) }
    restarts += pair.model.restarts
    revivals += pair.model.revivals
  }

  expect restarts >= 50 and revivals >= 5
}

test "the model and the machine both refuse a 256th reservation" {
  var pair = Pair {}
  pair.run(:load([Notes { denomination: 1, count: 65 }; 4]))
  for id in 1..=256 { pair.expect_same_reply(:command(:reserve(u64(id), 1, none))) }
  pair.compare()
}

test "a fault that's armed but doesn't strike costs a reserved order nothing" (seed: u64) {
  var state = State()
  far_off = Injection { fault: :runs_dry, motion: :pick, skip: 0xFFFF }
  for step in phone_orders(seed).filter(step => step is not :inject(_, _, _) | :disarm) {
    command = command_for(step) else continue
    _ = state.run(:inject(far_off), Moment.epoch())
    before = copy state.machine.reservations
    _ = state.run(command, Moment.epoch()) catch _ { continue }
    for id, reservation in before {
      if command is :load(_) or command == :retract(id) { continue }
      fate: Fate = if command == :count(id, reservation.amount) { :stacked } else { :reserved }
      expect state.order(id) == reservation.as_order(id, fate)
    }
  }
}

// ## Purges

test "purges among phone orders agree with the model" (seed: u64) {
  expect_agreement(purged_phone_orders(seed))
}

test "those purges often end in each way that they can" {
  var seen = Map<Text, Int>()
  for seed in 0..100 {
    var state = State()
    for command in purged_phone_orders(u64(seed)).filter_map(command_for) {
      before = state.machine.cassettes
      reply = state.run(command, Moment.epoch()) catch refusal { :refused(refusal) }
      :purge(slot, level) = command else continue
      left = state.machine.cassettes[slot].count_in(:cassette)
      seen.increment(match reply {
        some(:refused(reason)) => reason.name
        _ if left == before[slot].count_in(:cassette) => "moved nothing"
        _ if left > level => "stopped at held notes"
        else => "reached the level"
      })
    }
  }

  for outcome in [
    "reached the level",
    "stopped at held notes",
    "moved nothing",
    "no_power",
    "jammed",
    "busy",
  ] {
    expect (seen.get(outcome) else 0) >= 5
  }
}

// ## Full bundles

// Loads up to 120 notes a cassette, and withdraws bundles of nearly 50 while cassettes fail partway
// through them. Returns how often the limit on a bundle changed a new plan.
fn withdraw_full_bundles(seed: u64) -> Int {
  var rng = random.new(seed), pair = Pair {}
  var notes = [Notes {}; 4]
  for edit each in notes {
    each = Notes { denomination: 1 + rng.below(6), count: rng.below(121) }
  }

  pair.run(:load(notes))

  for id in 1..=3 {
    for fault in [Fault.double, :runs_dry] {
      pair.run(:inject(Injection { fault, motion: :pick, skip: u16(rng.below(45)) }))
    }

    amount = (40 + rng.below(11)) * notes[rng.below(4)].denomination + rng.below(3)
    for command in [
      Command.count(u64(id), amount),
      :present(u64(id), none),
      :take_bundle(u64(id)),
    ] {
      pair.run(command)
    }
  }

  pair.model.cramped_replans
}

test "full bundles with faults agree with the model" (seed: u64) { _ = withdraw_full_bundles(seed) }

test "those runs often meet the 50-note limit while replanning" {
  var cramped_runs = 0
  for seed in 0..40 {
    if withdraw_full_bundles(u64(seed)) > 0 { cramped_runs += 1 }
  }

  expect cramped_runs >= 10
}
