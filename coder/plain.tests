// The textbook coder, one bit at a time, for the fast one to be compared with. It shares no code or
// constants with it. Here a state is a number from 4096 to 8191.

import ./events { Event }

// Returns the kind of event in each slot.
fn spread(slots: [Int]) -> List<Int> {
  var dues = List<(F64, Int)>()
  for kind, share in slots {
    for rank in 0..share { dues.push(((F64(rank) + 0.5) / F64(share), kind)) }
  }

  dues.sort_by(due => due)
  dues.map(due => due.1)
}

pub fn encode(events: [Event], slots: [Int]) -> List<u8> {
  var states_of = [List<Int>(), List<Int>(), List<Int>()]
  for slot, kind in spread(slots) { states_of[kind].push(4096 + slot) }

  var states = [4096; 4], bits = List<Int>()  // The bits are collected last first.
  for i, event in reverse events {
    share = slots[Int(event)]
    var state = states[i % 4], shed = List<Int>()
    while state >= 2 * share {
      shed.push(state % 2)
      state /= 2
    }

    bits.append(shed.reversed())
    states[i % 4] = states_of[Int(event)][state - share]
  }

  for state in reverse states {
    for place in reverse 0..12 { bits.push((state >> place) % 2) }
  }

  bits.push(1)
  while bits.size % 8 != 0 { bits.push(0) }
  bits.reverse()
  var bytes = List.filled(bits.size / 8, u8(0))
  for i, bit in bits { bytes[i / 8] += u8(bit << (i % 8)) }
  bytes
}
