// The faults that callers have injected, which wait for the motion that they're to strike.
import server/store
import ./refusal { Refusal }

const max_armed = 255

pub table Fault | code: u8 {
  double        | 1  // Two notes come out together.
  runs_dry      | 2  // The cassette turns out to be empty, whatever its counter says.
  jam           | 3
  power_loss    | 4
}

pub table Motion | code: u8 {
  pick           | 1
  present        | 2
  retract        | 3
}

// `skip` is how many motions of that kind have yet to pass before the fault is due.
pub data Injection { fault: Fault, motion: Motion, skip: u16 } where can_strike(fault, motion)

pub table can_strike(fault: Fault, motion: Motion) -> Bool {
  :double or :runs_dry | :pick => true
  :double or :runs_dry | _     => false
  :jam or :power_loss  | _     => true
}

pub type Faults { pub readonly armed: List<Injection> = [] } where armed.size <= max_armed

pub Faults is store.Row

pub fn Faults.new() -> Faults { Faults {} }

pub fn Faults.arm(edit self, injection: Injection) {
  if @armed.size == max_armed { fail Refusal.too_many_faults }
  @armed.push(injection)
}

// Counts one motion, and returns the fault that strikes it. If several are due, the oldest strikes,
// and the others wait for the following motions.
pub fn Faults.strike(edit self, motion: Motion) -> Fault? {
  claim if (old @armed).is_empty() { result is none and @armed.is_empty() }

  due = @armed.find_where(each => each.motion == motion and each.skip == 0)
  for edit each in @armed {
    if each.motion == motion and each.skip > 0 { each.skip -= 1 }
  }

  @armed.remove(try due).fault
}
