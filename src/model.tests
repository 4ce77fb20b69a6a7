// A plain model of the dispenser, which is written from PROTOCOL.md and follows each note. It
// replies in the words that the client uses for the server's replies.
import ./cassette { Place }
import ./faults { Fault, Motion }
import ./mix
import ./money { Notes, NotesBySlot }
import ./order { Fate, OrderId }
import ./requests { Command, Query, Request }

data Note { slot: Int, value: Int, place: Place }
data Order { amount: Int, fate: Fate, cycle: Int, bundle: List<Note>, life_left: Duration? = none }
data Armed { fault: Fault, motion: Motion, due_at: Int }

pub type Model {
  notes: List<Note> = [],
  earlier_cycles: List<List<Note>> = [],
  orders: Map<OrderId, Order> = Map(),
  mixless: List<OrderId> = [],  // Reserved orders that hold nothing, until a count or a load ends.
  armed: List<Armed> = [],
  motions: List<Motion> = [],  // All that have been made.
  is_jammed: Bool = false,
  is_off: Bool = false,
  time_left: Duration? = none,

  // How often the 50-note limit changed a plan while notes were in the stacker.
  pub readonly cramped_replans: Int = 0,

  // How often a count started again on notes that were given up, and how often a reservation that
  // had no mix found one.
  pub readonly restarts: Int = 0,
  pub readonly revivals: Int = 0,
}

pub fn Model.new() -> Model { Model {} }

// The reply is empty if a power loss strikes the request.
pub fn Model.respond(edit self, request: Request) -> Text {
  match request {
    :query(query) => @answer(query)
    :command(command) => {
      if @refusal(command) is some(reason) { return "refused: {reason}" }
      was_off = @is_off
      @obey(command)
      if @is_idle() { @sweep(:stacker, :reject_bin) }
      if @is_off and not was_off and command is not :cut_power { return "" }
      match command {
        :load(_) | :purge(_, _) => @answer(:counters(none))
        :count(id, _) | :reserve(id, _, _) | :present(id, _) | :take_bundle(id) | :retract(id) =>
          @answer(:order(id))
        else => @answer(:sensors)
      }
    }
  }
}

pub fn Model.wait(edit self, time: Duration) {
  for id in @reserved_ids() {
    life = @orders[id].life_left else continue
    @orders[id].life_left = life - time
    if life <= time { @end(id, :expired) }
  }

  left = @time_left else return
  @time_left = left - time
  if left <= time and @open_id() is some(id) and @fate_of(id) is some(:presented) {
    @retract_presented(id, :uncollected)
  }
}

// The sensors, the reservations, every cycle and the next one, and the orders that the tests use.
pub fn Model.all_queries(self) -> List<Query> {
  var queries: List<Query> = [:sensors, :reservations, :counters(none)]
  for cycle in 1..=@earlier_cycles.size + 1 { queries.push(:counters(u32(cycle))) }
  for id in 1..=6 { queries.push(:order(u64(id))) }
  queries
}

pub fn Model.knows(self, id: OrderId) -> Bool { @orders.has(id) }

// ## The mechanism

pub fn Model.count_in(self, slot: Int, place: Place) -> Int {
  @notes.count(note => note.slot == slot and note.place == place)
}

fn Model.move_one(edit self, slot: Int, to: Place) {
  at = @notes.find_where(note => note.slot == slot and note.place is :cassette) else panic("empty")
  @notes[at].place = to
}

fn Model.sweep(edit self, from: Place, to: Place) {
  for edit note in @notes {
    if note.place == from { note.place = to }
  }
}

fn Model.make(edit self, motion: Motion) -> Fault? {
  made = @motions.count(each => each == motion)
  @motions.push(motion)
  at = try @armed.find_where(each => each.motion == motion and each.due_at <= made)
  fault = @armed.remove(at).fault
  if fault is :jam { @is_jammed = true }
  if fault is :power_loss { @is_off = true }
  fault
}

// The slots to pick from, in order, so that the stacker has the amount. The choice of a mix has its
// own model in mix.tests, so this one borrows it.
fn Model.plan(edit self, amount: Int) -> List<Int>? {
  supply = supply_of(@free())
  stacked = @notes.filter(note => note.place is :stacker)
  rest = amount - stacked.sum(note => note.value)
  choice = mix.choose(supply, u32(rest), 50 - stacked.size)
  if not stacked.is_empty() and choice != mix.choose(supply, u32(rest), 50) {
    @cramped_replans += 1
  }

  counts = try choice
  [0, 1, 2, 3].flat_map(slot => List.filled(counts[slot], slot))
}

fn supply_of(notes: [Note]) -> NotesBySlot {
  var supply: NotesBySlot = [Notes {}; 4]
  for note in notes {
    supply[note.slot] = Notes { denomination: note.value, count: supply[note.slot].count + 1 }
  }

  supply
}

fn Model.stack(edit self, amount: Int, first_picks: List<Int>?) -> Fate {
  var picks = copy first_picks else return :unpayable
  while picks.first() is some(slot) {
    fault = @make(:pick)
    if @is_jammed or @is_off {
      @move_one(slot, :uncertain)
      return if @is_jammed { :jammed } else { :power_lost }
    }

    if fault is some(:runs_dry) {
      while @count_in(slot, :cassette) > 0 { @move_one(slot, :uncertain) }
    } else if fault is some(:double) and @count_in(slot, :cassette) > 1 {
      for _ in 0..2 { @move_one(slot, :reject_bin) }
    } else {
      @move_one(slot, :stacker)
      _ = picks.remove(0)
    }

    if picks.count(each => each == slot) > @free().count(note => note.slot == slot) {
      if @plan(amount) is none { @sweep(:stacker, :reject_bin) }
      if @plan(amount) is none {
        @review_holds()
        if @plan(amount) is not none { @restarts += 1 }
      }

      picks = @plan(amount) else return :ran_out
    }
  }

  :stacked
}

fn Model.fate_of(self, id: OrderId) -> Fate? { @orders.get(id)?.fate }

fn Model.end(edit self, id: OrderId, fate: Fate) {
  edit known = @orders.get(id) else panic("no such order")
  known.fate = fate
}

fn Model.open_id(self) -> OrderId? {
  @orders.keys().first_where(id => @fate_of(id) is some(:stacked | :presented))
}

fn Model.is_idle(self) -> Bool { not @is_jammed and not @is_off and @open_id() is none }

fn Model.lose_bundle(edit self, id: OrderId) {
  for place in [Place.stacker, Place.shutter] { @sweep(place, :uncertain) }
  @end(id, :uncertain)
}

fn Model.retract_presented(edit self, id: OrderId, fate: Fate) {
  if @make(:retract) is not none { return @lose_bundle(id) }
  @sweep(:shutter, :retract_bin)
  @end(id, fate)
}

fn Model.refusal(self, command: Command) -> Text? {
  match command {
    :count(id, amount) | :reserve(id, amount, _)
      if @orders.get(id) is some(known) and known.amount != amount => "conflict"
    :reserve(id, _, _) if @orders.has(id) => none
    :count(id, _) if @orders.has(id) and @fate_of(id) is not some(:reserved) => none
    :load(_) | :purge(_, _) | :count(_, _) | :reserve(_, _, _) if @is_off => "no_power"
    :load(_) | :purge(_, _) | :count(_, _) | :reserve(_, _, _) if @is_jammed => "jammed"
    :load(_) | :purge(_, _) | :count(_, _) if @open_id() is not none => "busy"
    :reserve(_, _, _) if @reserved_ids().size == 255 => "too_many_reservations"
    :count(id, amount) | :reserve(id, amount, _)
      if not @orders.has(id) and @needs_held_notes(amount) => "notes_held"
    :inject(_) if @armed.size == 255 => "too_many_faults"
    else => none
  }
}

fn Model.obey(edit self, command: Command) {
  match command {
    :load(cassettes) => {
      @earlier_cycles.push(replace(edit @notes, notes_of(cassettes)))
      @hold_anew(@reserved_ids(), @in_cassettes())
      @break_mixless()
    }
    :purge(slot, level) => {
      while @count_in(slot, :cassette) > level and @free().any(note => note.slot == slot) {
        @move_one(slot, :reject_bin)
      }
    }
    :count(id, amount) => if @fate_of(id) is none | some(:reserved) {
      var picks = @plan(amount)
      if @orders.has(id) {
        picks = @orders[id].bundle.map(note => note.slot)
        @end(id, :stacked)  // Its notes are free from here on.
      }

      fate = @stack(amount, picks)
      bundle = @notes.filter(note => note.place is :stacker)
      @orders[id] = Order { amount, fate, cycle: @earlier_cycles.size, bundle }
      @review_holds()
      @break_mixless()
    }
    :reserve(id, amount, life_left) => if not @orders.has(id) {
      bundle = cheapest(@free(), amount)
      fate: Fate = if bundle is none { :unpayable } else { :reserved }
      @orders[id] = Order {
        amount,
        fate,
        cycle: @earlier_cycles.size,
        bundle: bundle else [],
        life_left,
      }
    }
    :present(id, timeout) => if @fate_of(id) is some(:stacked) {
      if @make(:present) is not none { return @lose_bundle(id) }
      @sweep(:stacker, :shutter)
      @end(id, :presented)
      @time_left = timeout
    }
    :take_bundle(id) => if @fate_of(id) is some(:presented) {
      @sweep(:shutter, :customer)
      @end(id, :taken)
    }
    :retract(id) => match @fate_of(id) {
      some(:reserved) => @end(id, :canceled)
      some(:presented) => @retract_presented(id, :retracted)
      some(:stacked) => @end(id, match @make(:retract) {
        none => :canceled
        some(:jam) => :jammed
        some(_) => :power_lost
      })
      else => {}
    }
    :inject(injection) => {
      due_at = @motions.count(each => each == injection.motion) + injection.skip
      @armed.push(Armed { fault: injection.fault, motion: injection.motion, due_at })
    }
    :disarm => @armed.clear()
    :cut_power => {
      @is_off = true
      id = @open_id() else return
      if @fate_of(id) is some(:stacked) { @end(id, :power_lost) } else { @lose_bundle(id) }
    }
    :restore_power => @is_off = false
    :clear_jam => @is_jammed = false
  }
}

fn notes_of(cassettes: NotesBySlot) -> List<Note> {
  [0, 1, 2, 3].flat_map(slot => {
    note = Note { slot, value: cassettes[slot].denomination, place: :cassette }
    List.filled(cassettes[slot].count, note)
  })
}

// ## Reservations

// Oldest first, since that's the order in which their ids were recorded.
fn Model.reserved_ids(self) -> List<OrderId> {
  @orders.keys().filter(id => @fate_of(id) is some(:reserved))
}

fn Model.in_cassettes(self) -> List<Note> { @notes.filter(note => note.place is :cassette) }

fn Model.free(self) -> List<Note> {
  holders = @reserved_ids().filter(id => not @mixless.has(id))
  without(@in_cassettes(), holders.flat_map(id => @orders[id].bundle))
}

fn without(notes: [Note], unwanted: [Note]) -> List<Note> {
  var rest = copy notes
  for note in unwanted {
    if rest.find(note) is some(at) { _ = rest.remove(at) }
  }

  rest
}

fn cheapest(notes: [Note], amount: Int) -> List<Note>? {
  counts = try mix.choose(supply_of(notes), u32(amount), 50)
  [0, 1, 2, 3].flat_map(slot => copy notes.filter(note => note.slot == slot)[..counts[slot]])
}

fn Model.review_holds(edit self) {
  var left = @in_cassettes(), short = List<OrderId>()
  for id in @reserved_ids() {
    rest = without(left, @orders[id].bundle)
    keeps_mix = not @mixless.has(id) and rest.size == left.size - @orders[id].bundle.size
    if keeps_mix { left = rest } else { short.push(id) }
  }

  @hold_anew(short, left)
}

fn Model.hold_anew(edit self, ids: [OrderId], free: [Note]) {
  var left = copy free
  had_none = replace(edit @mixless, [])
  for id in ids {
    if cheapest(left, @orders[id].amount) is some(bundle) {
      if had_none.has(id) { @revivals += 1 }
      left = without(left, bundle)
      @orders[id].bundle = bundle
      @orders[id].cycle = @earlier_cycles.size
    } else {
      @mixless.push(id)
    }
  }
}

fn Model.break_mixless(edit self) {
  while @mixless.pop() is some(id) { @end(id, :broken) }
}

fn Model.needs_held_notes(self, amount: Int) -> Bool {
  cheapest(@free(), amount) is none and cheapest(@in_cassettes(), amount) is not none
}

// ## Queries

fn Model.answer(self, query: Query) -> Text {
  match query {
    :sensors => @describe_sensors()
    :reservations => @describe_reservations()
    :order(id) => describe_order(id, @orders.get(id) else return "refused: unknown_order")
    :counters(asked) => {
      cycles = @earlier_cycles + [@notes]
      cycle = asked else u32(cycles.size - 1)
      describe_counters(cycle, cycles.get(cycle) else return "refused: unknown_cycle")
    }
  }
}

fn Model.describe_sensors(self) -> Text {
  var text = ""
  if @is_off { text.add("off ") }
  if @is_jammed { text.add("jammed ") }
  if @notes.any(note => note.place is :stacker) { text.add("stacker ") }
  if @notes.any(note => note.place is :shutter) { text.add("shutter ") }
  text.add("levels ")
  for slot in 0..4 {
    text.add(match @count_in(slot, :cassette) {
      0 => "0"
      1..=49 => "1"
      else => "2"
    })
  }

  if @open_id() is some(id) { text.add(" order {id}") }
  if not @armed.is_empty() { text.add(" armed {@armed.size}") }
  text
}

fn Model.describe_reservations(self) -> Text {
  var text = "free"
  for notes in supply_of(@free()) { text.add(" {notes.count}") }
  text.add("; ids")
  for id in @reserved_ids() { text.add(" {id}") }
  text
}

fn describe_order(id: OrderId, order: Order) -> Text {
  var text = "order {id} for {order.amount} {order.fate.name}"
  for notes in order.bundle.chunks_by(note => note.slot) {
    text.add(" {notes[0].value}x{notes.size}")
  }

  if order.cycle == 1 { text } else { "{text} in cycle {order.cycle}" }
}

fn describe_counters(cycle: Int, loaded: [Note]) -> Text {
  var text = "cycle {cycle}"
  for notes in loaded.chunks_by(note => note.slot) {
    text.add("; {notes[0].value}x{notes.size}:")
    for place in Place.all {
      count = notes.count(note => note.place == place)
      if count > 0 { text.add(" {place.name} {count}") }
    }
  }

  text
}
