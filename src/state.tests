// Compares the State with the model, on generated runs.
import random
import ./cassette { Place }
import ./client
import ./faults { Fault, Injection, Motion }
import ./model { Model }
import ./money { Notes, by_slot }
import ./protocol
import ./requests { Request }

// Small ranges make orders repeat, and cassettes run out.
type Small = Int where 1 <= it <= 6
type Skip = Int where 0 <= it <= 3
type SmallAmount = Int where 1 <= it <= 20
type SmallLoad = [(Small, Small); 4]

type Step =
  | load(SmallLoad)
  | count(id: Small, amount: SmallAmount)
  | present(id: Small, ticks: Small?)
  | take_bundle(Small)
  | retract(Small)
  | tick  // A second passes.
  | inject(fault: Fault, motion: Motion, skip: Skip)
  | disarm
  | cut_power
  | restore_power
  | clear_jam

fn command_for(step: Step) -> Command? {
  match step {
    :load(cassettes) =>
      :load(by_slot(slot => Notes { denomination: cassettes[slot].0, count: cassettes[slot].1 }))
    :count(id, amount) => :count(u64(id), amount)
    :present(id, ticks) => :present(u64(id), ticks.map(count => 1s * count))
    :take_bundle(id) => :take_bundle(u64(id))
    :retract(id) => :retract(u64(id))
    :tick => none
    :inject(fault, motion, skip) => {
      if not faults.can_strike(fault, motion) { return none }
      :inject(Injection { fault, motion, skip: u16(skip) })
    }
    :disarm => :disarm
    :cut_power => :cut_power
    :restore_power => :restore_power
    :clear_jam => :clear_jam
  }
}

// The State beside the model. Each request and reply goes through the protocol's bytes.
type Pair { state: State = State(), model: Model = Model(), now: Moment = Moment.epoch() }

fn Pair.exchange(edit self, request: Request) -> Text {
  frame = client.frame_for(request)
  header = protocol.parse_header(frame[..protocol.header_size]) else panic("a bad header")
  reply: Reply? = match protocol.parse_request(header, frame[protocol.header_size..]) {
    :query(query) => @state.answer(query)
    :command(command) => @state.run(command, @now) catch refusal { :refused(refusal) }
  }

  client.describe(protocol.encode_reply(reply else return ""))
}

fn Pair.run(edit self, command: Command) {
  expect @exchange(:command(command)) == @model.respond(:command(command))
  @compare()
}

fn Pair.tick(edit self) {
  @now += 1s
  @model.wait(1s)
  @compare()
}

fn Pair.compare(edit self) {
  @state.retract_if_overdue(@now)
  for query in @model.all_queries() {
    expect @exchange(:query(query)) == @model.respond(:query(query))
  }

  // The client's words don't say which slot is which.
  for slot, cassette in @state.machine.cassettes {
    for place in Place.all {
      expect cassette.count_in(place) == @model.count_in(slot, place)
    }
  }
}

fn expect_agreement(steps: [Step]) {
  var pair = Pair {}
  for step in steps {
    if step is :tick { pair.tick() }
    if command_for(step) is some(command) { pair.run(command) }
  }
}

test "any steps agree with the model" (first: SmallLoad, steps: List<Step>) {
  expect_agreement([Step.load(first)] + steps)
}

test "the model and the machine both refuse a 256th fault" {
  expect_agreement(List.filled(256, Step.inject(:power_loss, :retract, 0)))
}

// Random steps seldom get far into one withdrawal, so this test lays out six.
data Withdrawal {
  amount: SmallAmount,
  faults: [(Fault, Motion, Skip); 2],
  is_presented: Bool,
  ticks: Small?,
  interruption: Step,
  is_taken: Bool,
}

test "withdrawals with faults agree with the model" (first: SmallLoad, plans: [Withdrawal; 6]) {
  var steps: List<Step> = [:load(first)]
  for index, plan in plans {
    id = index + 1
    for (fault, motion, skip) in plan.faults { steps.push(:inject(fault, motion, skip)) }
    steps.push(:count(id, plan.amount))
    if plan.is_presented { steps.push(:present(id, plan.ticks)) }
    steps.append([:tick, plan.interruption])
    steps.push(if plan.is_taken { :take_bundle(id) } else { :retract(id) })
    steps.append([:clear_jam, :restore_power])
  }

  expect_agreement(steps)
}

// ## Full bundles

// Loads up to 120 notes a cassette, and withdraws bundles of nearly 50 while cassettes fail partway
// through them. Returns how often the limit on a bundle changed a new plan.
fn withdraw_full_bundles(seed: u64) -> Int {
  var rng = random.new(seed), pair = Pair {}
  var notes = [Notes {}; 4]
  for edit each in notes {
    each = Notes { denomination: 1 + rng.below(6), count: rng.below(121) }
  }

  pair.run(:load(notes))

  for id in 1..=3 {
    for fault in [Fault.double, :runs_dry] {
      pair.run(:inject(Injection { fault, motion: :pick, skip: u16(rng.below(45)) }))
    }

    amount = (40 + rng.below(11)) * notes[rng.below(4)].denomination + rng.below(3)
    for command in [
      Command.count(u64(id), amount),
      :present(u64(id), none),
      :take_bundle(u64(id)),
    ] {
      pair.run(command)
    }
  }

  pair.model.cramped_replans
}

test "full bundles with faults agree with the model" (seed: u64) { _ = withdraw_full_bundles(seed) }

test "those runs often meet the 50-note limit while replanning" {
  var cramped_runs = 0
  for seed in 0..40 {
    if withdraw_full_bundles(u64(seed)) > 0 { cramped_runs += 1 }
  }

  expect cramped_runs >= 10
}
