// Shares out the table's slots among the kinds of event, in proportion to their counts.

import ./events { Counts, Event, EventCount }

pub const table_bits = 12
pub const table_size = 1 << table_bits

pub type SlotCount = Int where 0 <= it <= table_size

// The normalised counts, in the order of Event's cases.
pub type Shares { pub readonly slots: [SlotCount; 3] }
  // They always fill the table exactly.
  claim @slots[0] + @slots[1] + @slots[2] == table_size

// Returns none unless the numbers fill the table exactly.
pub fn Shares.of(scatter: u16, absorb: u16, reflect: u16) -> Shares? {
  claim (result is not none) == (scatter + absorb + reflect == 4096)
  claim if result is some(shares) { shares.slots == [Int(scatter), Int(absorb), Int(reflect)] }

  if Int(scatter) + Int(absorb) + Int(reflect) != table_size { return none }
  Shares { slots: [Int(scatter), Int(absorb), Int(reflect)] }
}

// Returns the kind that has the whole table, if one does.
pub fn Shares.sole_event(self) -> Event? {
  claim every kind: Event { (result == kind) == (@slots[Int(kind)] == 4096) }

  Event.all[try @slots.find(table_size)]
}

// Returns the kind that has the most slots. A tie goes to the earlier kind.
pub fn Shares.commonest(self) -> Event {
  [scatters, absorbs, reflects] = @slots
  if scatters >= max(absorbs, reflects) {
    :scatter
  } else if absorbs >= reflects {
    :absorb
  } else {
    :reflect
  }
}

// Returns how many slots the other two kinds have.
pub fn Shares.rare_slots(self) -> Int { table_size - @slots[Int(@commonest())] }

// Rounds the shares of the two rarer kinds, and gives the rest to the commonest, which a slot more
// or less matters least to. If there are no events, that's scatter.
pub fn normalise(counts: Counts) -> Shares {
  spec all = counts[0] + counts[1] + counts[2]

  // A kind that occurs gets a slot, and no slot is wasted on one that doesn't.
  claim every kind in 0..3 {
    if all > 0 { (result.slots[kind] > 0) == (counts[kind] > 0) }
  }

  // Each share is within two slots of its exact proportion.
  claim every kind in 0..3 {
    -2 * all <= result.slots[kind] * all - counts[kind] * table_size <= 2 * all
  }

  claim never panics

  [scatters, absorbs, reflects] = counts
  total = scatters + absorbs + reflects
  scatter = rounded(scatters, total)
  absorb = rounded(absorbs, total)
  reflect = rounded(reflects, total)
  if scatters >= max(absorbs, reflects) {
    Shares { slots: [table_size - absorb - reflect, absorb, reflect] }
  } else if absorbs >= reflects {
    Shares { slots: [scatter, table_size - scatter - reflect, reflect] }
  } else {
    Shares { slots: [scatter, absorb, table_size - scatter - absorb] }
  }
}

// Returns the nearest whole number of slots, but never rounds an event that occurs down to none.
fn rounded(count: EventCount, total: Size) -> SlotCount {
  require count <= total
  claim (result > 0) == (count > 0)
  claim -total <= result * total - count * table_size <= total
  claim if 2 * count <= total { result <= table_size / 2 }

  if count == 0 { 0 } else { max(1, (count * table_size + total / 2) / total) }
}
