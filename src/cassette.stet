// Accounts for the notes that were loaded in one cassette. Other modules can't write the counts.
import server/store
import ./money { Denomination, NoteCount, Notes, NotesBySlot, by_slot, slot_count }

// The counts are saved and sent in this order.
pub type Place =
  | cassette
  | stacker      // Counted into a bundle, which is still inside the machine.
  | shutter      // Presented to the customer.
  | customer     // Taken by the customer.
  | reject_bin   // Discarded without ever being presented.
  | retract_bin  // Presented, and pulled back.
  | uncertain    // The machine lost track of it.

const place_count = 7

pub type Cassette {
  pub readonly denomination: Denomination,
  pub readonly loaded: NoteCount,
  counts: [NoteCount; place_count],
} where denomination > 0 or loaded == 0
  // Every note is in one known place, or is counted as uncertain.
  claim @counts.sum() == @loaded

pub Cassette is store.Row

pub fn Cassette.new(notes: Notes) -> Cassette {
  Cassette {
    denomination: notes.denomination,
    loaded: notes.count,
    counts: [notes.count, 0, 0, 0, 0, 0, 0],
  }
}

pub fn Cassette.count_in(self, place: Place) -> NoteCount { @counts[Int(place)] }

pub fn Cassette.move(edit self, count: NoteCount, from: Place, to: Place) {
  require count <= @count_in(from)

  @counts[Int(from)] -= count
  @counts[Int(to)] += count
}

// ## All the cassettes together

pub type Cassettes = [Cassette; slot_count]

pub fn notes_in(cassettes: Cassettes, place: Place) -> NotesBySlot {
  by_slot(slot => Notes {
    denomination: cassettes[slot].denomination,
    count: cassettes[slot].count_in(place),
  })
}

pub fn value_in(cassettes: Cassettes, place: Place) -> Int {
  claim result >= 0
  claim if is_clear(cassettes, place) { result == 0 }

  cassettes.sum(each => each.count_in(place) * each.denomination)
}

pub fn is_clear(cassettes: Cassettes, place: Place) -> Bool {
  cassettes.all(each => each.count_in(place) == 0)
}

pub fn move_all(edit cassettes: Cassettes, from: Place, to: Place) {
  require from != to
  claim all_moved(old cassettes, cassettes, from, to)
  claim is_clear(cassettes, from)
  claim value_in(cassettes, to) == value_in(old cassettes, to) + value_in(old cassettes, from)
  claim every other: Place {
    if other != from and other != to {
      notes_in(cassettes, other) == notes_in(old cassettes, other)
    }
  }

  for edit each in cassettes { each.move(each.count_in(from), from, to) }
}

// ## Terms for the claims

// They're the same cassettes. No note has gone back into one, or come back from the customer, from
// a bin or from being uncertain.
pub spec fn only_move_onward(before: Cassettes, after: Cassettes) -> Bool {
  every slot in 0..slot_count {
    (was, now) = (before[slot], after[slot])
    now.denomination == was.denomination
      and now.loaded == was.loaded
      and now.count_in(:cassette) <= was.count_in(:cassette)
      and now.count_in(:customer) >= was.count_in(:customer)
      and now.count_in(:reject_bin) >= was.count_in(:reject_bin)
      and now.count_in(:retract_bin) >= was.count_in(:retract_bin)
      and now.count_in(:uncertain) >= was.count_in(:uncertain)
  }
}

// All the notes that were in one place are in another, and nothing else has changed.
pub spec fn all_moved(before: Cassettes, after: Cassettes, from: Place, to: Place) -> Bool {
  every slot in 0..slot_count {
    (was, now) = (before[slot], after[slot])
    now.denomination == was.denomination
      and now.loaded == was.loaded
      and now.count_in(from) == 0
      and now.count_in(to) == was.count_in(to) + was.count_in(from)
      and every other: Place {
        other == from or other == to or now.count_in(other) == was.count_in(other)
      }
  }
}
