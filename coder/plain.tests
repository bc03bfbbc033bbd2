// The textbook coder, one bit at a time, for the fast one to be compared with. It shares no code or
// constants with it. Here a state is a number from 4096 to 8191.

import ./events { Event }

// Returns the kind of event in each slot.
fn spread(slots: [Int]) -> List<Int> {
  var dues = List<(F64, Int)>()
  for kind, share in slots {
    for rank in 0..share { dues.push(((F64(rank) + 0.5) / F64(share), kind)) }
  }

  dues.sort_by(due => due)
  dues.map(due => due.1)
}

pub fn encode(events: [Event], slots: [Int]) -> List<u8> {
  var states_of = [List<Int>(), List<Int>(), List<Int>()]
  for slot, kind in spread(slots) { states_of[kind].push(4096 + slot) }

  var states = [4096; 4], bits = List<Int>()  // The bits are collected last first.
  for i, event in reverse events {
    share = slots[Int(event)]
    var state = states[i % 4], shed = List<Int>()
    while state >= 2 * share {
      shed.push(state % 2)
      state /= 2
    }

    bits.append(shed.reversed())
    states[i % 4] = states_of[Int(event)][state - share]
  }

  for state in reverse states {
    for place in reverse 0..12 { bits.push((state >> place) % 2) }
  }

  bits.push(1)
  while bits.size % 8 != 0 { bits.push(0) }
  bits.reverse()
  var bytes = List.filled(bits.size / 8, u8(0))
  for i, bit in bits { bytes[i / 8] += u8(bit << (i % 8)) }
  bytes
}

// Returns none unless the bytes are a stream of exactly so many events.
pub fn decode(bytes: [u8], slots: [Int], size: Size) -> List<Event>? {
  var slot_of = List<(Int, Int)>(), dealt = [0; 3]
  for kind in spread(slots) {
    slot_of.push((kind, slots[kind] + dealt[kind]))
    dealt[kind] += 1
  }

  // The bits are taken from the end of this list.
  var bits = List.filled_by(8 * bytes.size, i => (Int(bytes[i / 8]) >> (i % 8)) % 2).reversed()
  if (try bytes.first()) == 0 { return none }
  while bits.pop() == 0 {}

  var states = [1; 4], events = List<Event>()
  for edit state in states { state = try refilled(state, edit bits) }
  for i in 0..size {
    (kind, start) = slot_of[states[i % 4] - 4096]
    events.push(Event.all[kind])
    states[i % 4] = try refilled(start, edit bits)
  }

  if bits.is_empty() and states == [4096; 4] { events } else { none }
}

// Shifts in as many bits as it takes to make a state. The lowest comes first.
fn refilled(start: Int, edit bits: List<Int>) -> Int? {
  var scale = 1, low = 0
  while start * scale < 4096 {
    low += scale * (try bits.pop())
    scale *= 2
  }

  start * scale + low
}
