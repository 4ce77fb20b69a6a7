// What generated runs are made of.
import random
import ./faults { Fault, Injection, Motion }
import ./money { Notes, Slot, by_slot }
import ./requests { Command }

// How long a tick takes. It's far longer than all the requests of a run on a simulated network.
pub const tick = 1h

// Small ranges make orders repeat, and cassettes run out.
pub type Small = Int where 1 <= it <= 6
pub type Skip = Int where 0 <= it <= 3
pub type SmallAmount = Int where 1 <= it <= 20
pub type SmallLevel = Int where 0 <= it <= 7
pub type SmallLoad = [(Small, Small); 4]

pub type Step =
  | load(SmallLoad)
  | purge(slot: Slot, level: SmallLevel)
  | count(id: Small, amount: SmallAmount)
  | reserve(id: Small, amount: SmallAmount, ticks: Small?)
  | present(id: Small, ticks: Small?)
  | take_bundle(Small)
  | retract(Small)
  | tick
  | inject(fault: Fault, motion: Motion, skip: Skip)
  | disarm
  | cut_power
  | restore_power
  | clear_jam

pub fn command_for(step: Step) -> Command? {
  match step {
    :load(cassettes) =>
      :load(by_slot(slot => Notes { denomination: cassettes[slot].0, count: cassettes[slot].1 }))
    :purge(slot, level) => :purge(slot, level)
    :count(id, amount) => :count(u64(id), amount)
    :reserve(id, amount, ticks) => :reserve(u64(id), amount, ticks.map(count => tick * count))
    :present(id, ticks) => :present(u64(id), ticks.map(count => tick * count))
    :take_bundle(id) => :take_bundle(u64(id))
    :retract(id) => :retract(u64(id))
    :tick => none
    :inject(fault, motion, skip) => {
      if not faults.can_strike(fault, motion) { return none }
      :inject(Injection { fault, motion, skip: u16(skip) })
    }
    :disarm => :disarm
    :cut_power => :cut_power
    :restore_power => :restore_power
    :clear_jam => :clear_jam
  }
}

// Random steps seldom get far into one withdrawal, so this lays one out.
pub data Withdrawal {
  amount: SmallAmount,
  faults: [(Fault, Motion, Skip); 2],
  is_presented: Bool,
  ticks: Small?,
  interruption: Step,
  is_taken: Bool,
}

pub fn steps_for(plans: [Withdrawal; 6]) -> List<Step> {
  var steps = List<Step>()
  for index, plan in plans {
    id = index + 1
    for (fault, motion, skip) in plan.faults { steps.push(:inject(fault, motion, skip)) }
    steps.push(:count(id, plan.amount))
    if plan.is_presented { steps.push(:present(id, plan.ticks)) }
    steps.append([:tick, plan.interruption])
    steps.push(if plan.is_taken { :take_bundle(id) } else { :retract(id) })
    steps.append([:clear_jam, :restore_power])
  }

  steps
}

// Random steps seldom have several reservations compete for the same notes either. This reserves
// most of a small load, and then counts, cancels and reloads, with faults among the picks.
pub fn phone_orders(seed: u64) -> List<Step> {
  var rng = random.new(seed)
  var steps: List<Step> = [random_load(edit rng)]
  amounts = List.filled_by(6, _ => 1 + rng.below(20))
  for turn in 0..12 {
    id = 1 + rng.below(6)
    amount = amounts[id - 1]
    if turn < 5 or rng.below(4) == 0 {
      steps.push(:reserve(id, amount, if rng.below(3) == 0 { 1 + rng.below(3) } else { none }))
      continue
    }

    for _ in 0..rng.below(4) {
      fault = [Fault.double, :double, :runs_dry, :runs_dry, :jam, :power_loss][rng.below(6)]
      steps.push(:inject(fault, :pick, rng.below(3)))
    }

    other = 1 + rng.below(6)
    steps.append([:count(id, amount), :present(id, 1 + rng.below(2))])
    steps.push([Step.tick, :retract(other), :reserve(other, amounts[other - 1], 1)][rng.below(3)])
    steps.append([:take_bundle(id), :disarm, :clear_jam, :restore_power])
    if rng.below(4) == 0 { steps.push(random_load(edit rng)) }
  }

  steps
}

// The same runs with purges among their steps, to levels so low that held notes are in the way.
pub fn purged_phone_orders(seed: u64) -> List<Step> {
  var rng = random.new(~seed), steps = List<Step>()
  for step in phone_orders(seed) {
    steps.push(step)
    if rng.below(6) == 0 { steps.push(:purge(rng.below(4), rng.below(4))) }
  }

  steps
}

// The runs of `phone_orders` seldom make a count run out more than once. This reserves most of a
// small load, and then counts a small order through a run of doubles, with a few other faults.
pub fn crowded_count(seed: u64) -> List<Step> {
  var rng = random.new(seed)
  cassettes = random_cassettes(edit rng)
  var values = cassettes.flat_map(((value, count)) => List.filled(count, Int(value)))
  if rng.below(2) == 0 { rng.shuffle(edit values) } else { values.sort() }

  amount = values.remove(0)
  var steps: List<Step> = [:load(cassettes), :reserve(6, amount, none)]
  for id in 1..=5 {
    size = min(2 + rng.below(2), values.size)
    if size > 0 { steps.push(:reserve(id, values[..size].sum(), none)) }
    values.remove_range(0, size)
  }

  for _ in 0..1 + rng.below(5) {
    fault: Fault = if rng.below(4) == 0 { Fault.all[rng.below(4)] } else { :double }
    steps.push(:inject(fault, :pick, 0))
  }

  steps + [Step.count(6, amount)]
}

fn random_load(edit rng: random.Rng) -> Step { :load(random_cassettes(edit rng)) }

fn random_cassettes(edit rng: random.Rng) -> SmallLoad {
  var cassettes: SmallLoad = [(1, 1); 4]
  for edit each in cassettes { each = (1 + rng.below(6), 1 + rng.below(6)) }
  cassettes
}
