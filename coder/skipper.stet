// Decodes a lopsided stream by going straight from one event that takes bits to the next.
//
// Only the commonest kind can take no bits, and in a thin fog nine events in ten take none. So each
// state has a *stop*, which is the first of its coming events that does take some, and a table says
// how far off that is. The four states' stops are made in the order of their events, since that's
// the order of their bits in the stream. All the events between are filled in beforehand.

import ./bit_stream { States, lanes, tile_events, word_at }
import ./events { Event }
import ./shares { table_size }
import ./tables { Decoding, State }

// From its lowest bit, a stop has 4 bits for its width, 12 for its base, 2 for its event, and then
// that event's place in the tile. So stops sort by their places.
type Stop = u32
const event_shift = 16
const absorb_bit = 1 << event_shift
const reflect_bit = 2 << event_shift
const place_shift = 18
const one_round = lanes << place_shift

// A state's stop, with its place counted from the state's last event. That's less than a tile away.
type Skip = u32 where one_round <= it < tile_events << place_shift

inline fn place_of(stop: Stop) -> Int { Int(stop >> place_shift) }

fn event_of(stop: Stop) -> Event {
  if (stop & reflect_bit) != 0 {
    :reflect
  } else if (stop & absorb_bit) != 0 {
    :absorb
  } else {
    :scatter
  }
}

pub type Skipper {
  common: Event,
  skips: [Skip; table_size],
  stop_events: [Event; table_size],

  // How many bits have been read, and the four stops in order. The last of `later` is a filler.
  pub readonly position: Int,
  next: Stop,
  later: [Stop; lanes],
}
  claim are_in_order(@next, @later)

const filler = u32.max_value()

spec fn are_in_order(next: Stop, later: [Stop; lanes]) -> Bool {
  next <= later[0] <= later[1] <= later[2] and later[3] == filler
}

// Each stop that's made is replaced by a later one, so this grows.
spec fn progress(next: Stop, later: [Stop; lanes]) -> Int {
  Int(next) + Int(later[0]) + Int(later[1]) + Int(later[2])
}

// A stop may be in the tile after this one.
pub type Tiles = [Event; 2 * tile_events]

pub fn Skipper.new(steps: Decoding, common: Event, position: Int, states: States) -> Skipper {
  var skips: [Skip; table_size] = [one_round; table_size], stop_events = [common; table_size]
  for state in 0..table_size {
    // A step that takes no bits leads to an earlier state, unless one kind has every slot.
    base = Int(steps.base[state])
    if steps.width[state] == 0 and base < state and Skip.of(skips[base] + one_round) is some(skip) {
      (skips[state], stop_events[state]) = (skip, stop_events[base])
    } else {
      event = steps.event[state]
      skips[state] =
        one_round + (u32(Int(event)) << event_shift) + (u32(base) << 4) + steps.width[state]
      stop_events[state] = event
    }
  }

  var stops = [u32(0); lanes]
  for lane, state in states { stops[lane] = first_stop(skips[state], lane) }
  stops.sort()
  [next, second, third, fourth] = stops
  Skipper { common, skips, stop_events, position, next, later: [second, third, fourth, filler] }
}

// Returns the stop of a state whose next event is at this place in the first round.
fn first_stop(skip: Skip, place: Int) -> Stop {
  require 0 <= place < lanes

  skip - one_round + (u32(place) << place_shift)
}

// Whether all four states are 0, which is a state that never skips.
pub fn Skipper.has_ended(self) -> Bool {
  [@next, @later[0], @later[1], @later[2]]
    == [0, 1, 2, 3].map(place => first_stop(@skips[0], place))
}

// Puts the next events at the start of tiles. Returns false if the stream runs out.
pub simd fn Skipper.read(edit self, padded: [u8], count: Int, edit tiles: Tiles) -> Bool {
  require 0 <= count <= tile_events

  // The stops that were found during the last tile haven't been put in this one yet.
  tiles[..count].fill(@common)
  for stop in [@next, @later[0], @later[1], @later[2]] { tiles[place_of(stop)] = event_of(stop) }

  var next = @next, later = copy @later, position = @position
  end = u32(count) << place_shift
  while next < end {
    invariant are_in_order(next, later)
    decreases lanes * Int(filler) - progress(next, later)

    // A word has enough bits for any four stops. They're written out, since a loop isn't unrolled.
    var word = word_at(padded, position) else return false
    @make_stop(edit next, edit later, edit word, edit position, edit tiles)
    if next >= end { break }
    @make_stop(edit next, edit later, edit word, edit position, edit tiles)
    if next >= end { break }
    @make_stop(edit next, edit later, edit word, edit position, edit tiles)
    if next >= end { break }
    @make_stop(edit next, edit later, edit word, edit position, edit tiles)
  }

  @position = position
  @next = next - end
  @later = [later[0] - end, later[1] - end, later[2] - end, filler]
  true
}

// Takes the next stop's bits, and puts its state's new stop in order among the other three.
inline fn Skipper.make_stop(
  self,
  edit next: Stop,
  edit later: [Stop; lanes],
  edit word: u64,
  edit position: Int,
  edit tiles: Tiles,
) {
  require next < tile_events << place_shift
  claim if are_in_order(old next, old later) {
    are_in_order(next, later) and progress(next, later) > progress(old next, old later)
  }

  width = Int(next & 15)
  state = Int((u64(next >> 4) | (word & ((u64(1) << width) - 1))) & (table_size - 1))
  word >>= width
  position += width
  stop = (next & ~u32((1 << place_shift) - 1)) + @skips[state]
  tiles[place_of(stop)] = @stop_events[state]

  // This has no branch, since the order is random. The later stops are one vector.
  next = min(stop, later[0])
  shifted = [later[1], later[2], later[3], later[3]]
  for k in 0..lanes { later[k] = max(later[k], min(stop, shifted[k])) }
}
