// What generated runs are made of.
import ./faults { Fault, Injection, Motion }
import ./money { Notes, by_slot }
import ./requests { Command }

// How long a tick takes. It's far longer than all the requests of a run on a simulated network.
pub const tick = 1h

// Small ranges make orders repeat, and cassettes run out.
pub type Small = Int where 1 <= it <= 6
pub type Skip = Int where 0 <= it <= 3
pub type SmallAmount = Int where 1 <= it <= 20
pub type SmallLoad = [(Small, Small); 4]

pub type Step =
  | load(SmallLoad)
  | count(id: Small, amount: SmallAmount)
  | reserve(id: Small, amount: SmallAmount, ticks: Small?)
  | present(id: Small, ticks: Small?)
  | take_bundle(Small)
  | retract(Small)
  | tick
  | inject(fault: Fault, motion: Motion, skip: Skip)
  | disarm
  | cut_power
  | restore_power
  | clear_jam

pub fn command_for(step: Step) -> Command? {
  match step {
    :load(cassettes) =>
      :load(by_slot(slot => Notes { denomination: cassettes[slot].0, count: cassettes[slot].1 }))
    :count(id, amount) => :count(u64(id), amount)
    :reserve(id, amount, ticks) => :reserve(u64(id), amount, ticks.map(count => tick * count))
    :present(id, ticks) => :present(u64(id), ticks.map(count => tick * count))
    :take_bundle(id) => :take_bundle(u64(id))
    :retract(id) => :retract(u64(id))
    :tick => none
    :inject(fault, motion, skip) => {
      if not faults.can_strike(fault, motion) { return none }
      :inject(Injection { fault, motion, skip: u16(skip) })
    }
    :disarm => :disarm
    :cut_power => :cut_power
    :restore_power => :restore_power
    :clear_jam => :clear_jam
  }
}

// Random steps seldom get far into one withdrawal, so this lays one out.
pub data Withdrawal {
  amount: SmallAmount,
  faults: [(Fault, Motion, Skip); 2],
  is_presented: Bool,
  ticks: Small?,
  interruption: Step,
  is_taken: Bool,
}

pub fn steps_for(plans: [Withdrawal; 6]) -> List<Step> {
  var steps = List<Step>()
  for index, plan in plans {
    id = index + 1
    for (fault, motion, skip) in plan.faults { steps.push(:inject(fault, motion, skip)) }
    steps.push(:count(id, plan.amount))
    if plan.is_presented { steps.push(:present(id, plan.ticks)) }
    steps.append([:tick, plan.interruption])
    steps.push(if plan.is_taken { :take_bundle(id) } else { :retract(id) })
    steps.append([:clear_jam, :restore_power])
  }

  steps
}
