// Compares the State with a plain model, which is written from PROTOCOL.md and follows each note.
import ./cassette { Place }
import ./faults { Fault, Injection, Motion }
import ./mix
import ./money { Notes, by_slot }
import ./order { Fate }

// ## The model

data Note { slot: Int, value: Int, place: Place }
data ModelOrder { amount: Int, fate: Fate }
data Armed { fault: Fault, motion: Motion, due_at: Int }

type Model {
  notes: List<Note> = [],
  orders: Map<Int, ModelOrder> = Map(),
  armed: List<Armed> = [],
  motions: List<Motion> = [],  // All that have been made.
  is_jammed: Bool = false,
  is_off: Bool = false,
  ticks_left: Int? = none,
}

fn Model.count_in(self, slot: Int, place: Place) -> Int {
  @notes.count(note => note.slot == slot and note.place == place)
}

fn Model.move_one(edit self, slot: Int, to: Place) {
  at = @notes.find_where(note => note.slot == slot and note.place is :cassette) else panic("empty")
  @notes[at].place = to
}

fn Model.sweep(edit self, from: Place, to: Place) {
  for edit note in @notes {
    if note.place == from { note.place = to }
  }
}

fn Model.make(edit self, motion: Motion) -> Fault? {
  made = @motions.count(each => each == motion)
  @motions.push(motion)
  at = try @armed.find_where(each => each.motion == motion and each.due_at <= made)
  fault = @armed.remove(at).fault
  if fault is :jam { @is_jammed = true }
  if fault is :power_loss { @is_off = true }
  fault
}

// The slots to pick from, in order, so that the stacker has the amount. The choice of a mix has its
// own model in mix.tests, so this one borrows it.
fn Model.plan(self, amount: Int) -> List<Int>? {
  var supply: NotesBySlot = [Notes {}; 4]
  for note in @notes.filter(note => note.place is :cassette) {
    supply[note.slot] = Notes { denomination: note.value, count: supply[note.slot].count + 1 }
  }

  stacked = @notes.filter(note => note.place is :stacker)
  rest = amount - stacked.sum(note => note.value)
  counts = try mix.choose(supply, u32(rest), 50 - stacked.size)
  [0, 1, 2, 3].flat_map(slot => List.filled(counts[slot], slot))
}

fn Model.stack(edit self, amount: Int) -> Fate {
  var picks = @plan(amount) else return :unpayable
  while picks.first() is some(slot) {
    fault = @make(:pick)
    if @is_jammed or @is_off {
      @move_one(slot, :uncertain)
      return if @is_jammed { :jammed } else { :power_lost }
    }

    if fault is some(:runs_dry) {
      while @count_in(slot, :cassette) > 0 { @move_one(slot, :uncertain) }
    } else if fault is some(:double) and @count_in(slot, :cassette) > 1 {
      for _ in 0..2 { @move_one(slot, :reject_bin) }
    } else {
      @move_one(slot, :stacker)
      _ = picks.remove(0)
    }

    if picks.count(each => each == slot) > @count_in(slot, :cassette) {
      if @plan(amount) is none { @sweep(:stacker, :reject_bin) }
      picks = @plan(amount) else return :ran_out
    }
  }

  :stacked
}

fn Model.fate_of(self, id: Int) -> Fate? { @orders.get(id)?.fate }

fn Model.end(edit self, id: Int, fate: Fate) {
  edit known = @orders.get(id) else panic("no such order")
  known.fate = fate
}

fn Model.open_id(self) -> Int? {
  @orders.keys().first_where(id => @fate_of(id) is some(:stacked | :presented))
}

fn Model.is_idle(self) -> Bool { not @is_jammed and not @is_off and @open_id() is none }

fn Model.lose_bundle(edit self, id: Int) {
  for place in [Place.stacker, Place.shutter] { @sweep(place, :uncertain) }
  @end(id, :uncertain)
}

fn Model.retract_presented(edit self, id: Int, fate: Fate) {
  if @make(:retract) is not none { return @lose_bundle(id) }
  @sweep(:shutter, :retract_bin)
  @end(id, fate)
}

fn Model.step(edit self, step: Step) {
  match step {
    :load(cassettes) => if @is_idle() { @notes = notes_of(cassettes) }
    :count(id, amount) => if @is_idle() and not @orders.has(id) {
      fate = @stack(amount)
      @orders[id] = ModelOrder { amount, fate }
    }
    :present(id, ticks) => if @fate_of(id) is some(:stacked) {
      if @make(:present) is not none { return @lose_bundle(id) }
      @sweep(:stacker, :shutter)
      @end(id, :presented)
      @ticks_left = ticks.map(count => Int(count))
    }
    :take_bundle(id) => if @fate_of(id) is some(:presented) {
      @sweep(:shutter, :customer)
      @end(id, :taken)
    }
    :retract(id) => match @fate_of(id) {
      some(:presented) => @retract_presented(id, :retracted)
      some(:stacked) => @end(id, match @make(:retract) {
        none => :canceled
        some(:jam) => :jammed
        some(_) => :power_lost
      })
      else => {}
    }
    :tick => {
      @ticks_left = @ticks_left.map(left => left - 1)
      if @ticks_left is some(0) and @open_id() is some(id) and @fate_of(id) is some(:presented) {
        @retract_presented(id, :uncollected)
      }
    }
    :inject(fault, motion, skip) => if faults.can_strike(fault, motion) and @armed.size < 255 {
      @armed.push(Armed { fault, motion, due_at: @motions.count(each => each == motion) + skip })
    }
    :disarm => @armed.clear()
    :cut_power => {
      @is_off = true
      id = @open_id() else return
      if @fate_of(id) is some(:stacked) { @end(id, :power_lost) } else { @lose_bundle(id) }
    }
    :restore_power => @is_off = false
    :clear_jam => @is_jammed = false
  }

  if @is_idle() { @sweep(:stacker, :reject_bin) }
}

fn notes_of(cassettes: SmallLoad) -> List<Note> {
  [0, 1, 2, 3].flat_map(slot => {
    (value, count) = cassettes[slot]
    List.filled(count, Note { slot, value, place: :cassette })
  })
}

// ## The comparison

// Small ranges make orders repeat, and cassettes run out.
type Small = Int where 1 <= it <= 6
type Skip = Int where 0 <= it <= 3
type SmallAmount = Int where 1 <= it <= 20
type SmallLoad = [(Small, Small); 4]

type Step =
  | load(SmallLoad)
  | count(id: Small, amount: SmallAmount)
  | present(id: Small, ticks: Small?)
  | take_bundle(Small)
  | retract(Small)
  | tick  // A second passes.
  | inject(fault: Fault, motion: Motion, skip: Skip)
  | disarm
  | cut_power
  | restore_power
  | clear_jam

fn command_for(step: Step) -> Command? {
  match step {
    :load(cassettes) =>
      :load(by_slot(slot => Notes { denomination: cassettes[slot].0, count: cassettes[slot].1 }))
    :count(id, amount) => :count(u64(id), amount)
    :present(id, ticks) => :present(u64(id), ticks.map(count => 1s * count))
    :take_bundle(id) => :take_bundle(u64(id))
    :retract(id) => :retract(u64(id))
    :tick => none
    :inject(fault, motion, skip) => {
      if not faults.can_strike(fault, motion) { return none }
      :inject(Injection { fault, motion, skip: u16(skip) })
    }
    :disarm => :disarm
    :cut_power => :cut_power
    :restore_power => :restore_power
    :clear_jam => :clear_jam
  }
}

fn expect_agreement(steps: [Step]) {
  var state = State(), model = Model {}, now = Moment.epoch()
  for step in steps {
    model.step(step)
    if step is :tick { now += 1s }
    if command_for(step) is some(command) {
      _ = state.run(command, now) catch _ { none }
    }

    state.retract_if_overdue(now)

    machine = state.machine
    expect (machine.is_jammed, not machine.has_power) == (model.is_jammed, model.is_off)
    expect machine.faults.armed.size == model.armed.size
    for slot, cassette in machine.cassettes {
      expect cassette.loaded == model.notes.count(note => note.slot == slot)
      for place in Place.all {
        expect cassette.count_in(place) == model.count_in(slot, place)
      }
    }

    for id in 1..=6 {
      found = state.order(u64(id)).map(each => ModelOrder { amount: each.amount, fate: each.fate })
      expect found == model.orders.get(id)
    }
  }
}

test "any steps agree with the model" (first: SmallLoad, steps: List<Step>) {
  expect_agreement([Step.load(first)] + steps)
}

test "the model and the machine both refuse a 256th fault" {
  expect_agreement(List.filled(256, Step.inject(:power_loss, :retract, 0)))
}

// Random steps seldom get far into one withdrawal, so this test lays out six.
data Withdrawal {
  amount: SmallAmount,
  faults: [(Fault, Motion, Skip); 2],
  is_presented: Bool,
  ticks: Small?,
  interruption: Step,
  is_taken: Bool,
}

test "withdrawals with faults agree with the model" (first: SmallLoad, plans: [Withdrawal; 6]) {
  var steps: List<Step> = [:load(first)]
  for index, plan in plans {
    id = index + 1
    for (fault, motion, skip) in plan.faults { steps.push(:inject(fault, motion, skip)) }
    steps.push(:count(id, plan.amount))
    if plan.is_presented { steps.push(:present(id, plan.ticks)) }
    steps.append([:tick, plan.interruption])
    steps.push(if plan.is_taken { :take_bundle(id) } else { :retract(id) })
    steps.append([:clear_jam, :restore_power])
  }

  expect_agreement(steps)
}
